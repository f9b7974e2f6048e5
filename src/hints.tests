import ./samples { july }

fn gist(hint: Hint) -> (Side, Reason, Int) { (hint.about, hint.reason, hint.weight) }

test "the weather points at whoever it would trouble" {
  expect gist(of_weather(july, :rain)) == (:player, :threatened, 3)
  expect gist(of_weather(july, :heat)) == (:neighbor, :threatened, 1)
  expect gist(of_weather(july, :cold)) == (:player, :exposed, 2)
  expect gist(of_weather(july, :mud)) == (:neighbor, :uphill, 1)
  expect gist(of_weather(july, :fog)) == (:neighbor, :blind, 1)
  expect gist(of_weather(july, :fine)) == (:player, :basking, 2)
}

test "today's weather counts for more" {
  expect of_weather(Lane { ..july, sky: :heat }, :rain).weight == 1
  expect of_weather(Lane { ..july, sky: :mud }, :mud).weight == 3
  expect of_weather(Lane { ..july, sky: :fog }, :fog).weight == 3
}

test "each side's stock of hints" {
  expect available(july, :player).map(hint => (hint.about, hint.reason)) == [
    (:player, :exposed),
    (:neighbor, :skilled),
    (:player, :awkward),
    (:player, :threatened),
    (:neighbor, :near_gate),
    (:player, :busy),
  ]
  expect available(july, :neighbor).map(hint => (hint.about, hint.reason)) == [
    (:neighbor, :uphill),
    (:neighbor, :blind),
    (:player, :skilled),
    (:player, :near_gate),
    (:neighbor, :restless),
    (:neighbor, :threatened),
    (:neighbor, :busy),
  ]
}
