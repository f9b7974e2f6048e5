// Plays many years with stand-in players, to check that skill is what wins the game.
import random
import ./favors { Favor, Ledger }
import ./lane { Side, Weather }
import ./meeting { Meeting }
import ./remarks { Reading, Remark, Trouble }
import ./year { Year }

fn remarks_to_hand(ledger: Ledger) -> List<Reading> {
  var all: List<Remark> = [:hill, :cab, :reversing(:player, :hard), :reversing(:neighbor, :easy)]
  for weather in Weather.all { all.push(:weather(weather)) }
  for side in Side.all {
    all.extend([:load(side), :gate(side, none), :hurry(side), :leisure(side)])
  }

  for deed in ledger.tally(:player).owed { all.push(:favor(Favor { deed, by: :player })) }
  all.map(remark => Reading { remark })
}

// They come last, so that a careful player keeps them while a hint would do as well.
fn reassurances() -> List<Reading> {
  troubles: List<Trouble> = [:load, :gate, :hill, :cab, :time, :weather(:fog)]
  troubles.map(trouble => Reading { remark: :small_talk, trouble })
}

// Gives way on the free day, makes the strongest point first, and keeps favors until they're
// needed.
fn careful(talk: Meeting, ledger: Ledger) -> Reading {
  if talk.mind.lane.player.errand is none { return Reading { remark: :offer } }

  needs_favor = talk.mind.lead() <= -5 or (talk.remarks_left <= 2 and talk.mind.lead() <= 0)
  answers = reassurances().filter(reading => talk.mind.hear(reading, ledger) is :reassures(_))
  (remarks_to_hand(ledger) + answers)
      .filter(reading => needs_favor or reading.remark is not :favor(_))
      .max_by(reading => talk.mind.hear(reading, ledger).points())
    else Reading { remark: :silence }
}

// Returns how many of 200 years ended with 0, 1, 2 and 3 appointments kept.
fn results(choose: fn(Meeting, Ledger) -> Reading) -> List<Int> {
  var years = List.filled(4, 0)
  for seed in 0..200 {
    var game = Year.new(u32(seed))
    while not game.is_over() {
      while game.meeting.ending is none { game.exchange("…", choose(game.meeting, game.ledger)) }
      _ = game.close()
    }

    years[game.outcomes.count(outcome => outcome.errand is not none and outcome.is_through())] += 1
  }

  years
}

test "a careful player usually keeps most appointments, but not always all" {
  years = results(careful)
  expect years[2] + years[3] >= 150 and 60 <= years[3] <= 160
}

test "a player who says whatever comes to mind usually keeps none" {
  var rng = random.new(1)
  years =
    results((_, ledger) => rng.choice(remarks_to_hand(ledger)) else Reading { remark: :silence })
  expect years[0] > 100 and years[3] < 5
}
