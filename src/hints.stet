// The points that can be made about a lane, and how much each one counts.
import ./lane { Lane, Load, Side, Weather }

// The three questions that decide who backs up.
pub type Ground = hurry | reversing | debt

// Something that can be said of a farmer. Either it excuses him from backing up, or it's a reason
// why he should.
pub table Reason | ground: Ground | excuses: Bool {
  restless       | :hurry         | true  // His load won't wait.
  threatened     | :hurry         | true  // The weather will harm his load.
  exposed        | :hurry         | true  // He has no cab.
  busy           | :hurry         | true
  idle           | :hurry         | false
  basking        | :hurry         | false  // He's enjoying the day.
  awkward        | :reversing     | true
  nimble         | :reversing     | false
  far_gate       | :reversing     | true
  near_gate      | :reversing     | false
  uphill         | :reversing     | true
  blind          | :reversing     | true  // He has further to go in bad light.
  clumsy         | :reversing     | true
  skilled        | :reversing     | false
}

pub type Weight = Int where 1 <= it <= 3

// A hint carries the farmer's load, so that it can be put into words without the lane.
pub data Hint { about: Side, reason: Reason, load: Load, weight: Weight }

pub fn Hint.helps(self) -> Side {
  if @reason.excuses { @about } else { @about.other() }
}

// A hint about the farmer that it helps, which is the only kind that can be answered.
pub type Excuse = Hint where it.reason.excuses

// What the lane has to be like for a hint to be true of it.
pub spec fn is_true_of(hint: Hint, lane: Lane) -> Bool {
  (his, other) = if hint.about is :player {
    (lane.player, lane.neighbor)
  } else {
    (lane.neighbor, lane.player)
  }

  hint.load == his.load and match hint.reason {
    :restless => his.load.handling is :restless
    :awkward => his.load.handling is :awkward
    :nimble => his.load.handling is :nimble
    :threatened => his.load.fears is not none
    :exposed => lane.without_cab == hint.about
    :busy => his.errand is not none
    :idle => his.errand is none
    :far_gate => his.yards_to_gate >= 100
    :near_gate => his.yards_to_gate < 100
    :uphill => lane.hill_behind == hint.about
    :blind => his.yards_to_gate > other.yards_to_gate
    :basking | :clumsy | :skilled => true  // These are matters of opinion.
  }
}

pub fn make(lane: Lane, about: Side, reason: Reason) -> Hint {
  claim result.about == about and result.reason == reason

  load = lane.tractor(about).load
  Hint { about, reason, load, weight: weight(reason, lane.sky, load) }
}

// Talk of weather counts for more when it's the weather that they're sitting in.
fn weight(reason: Reason, sky: Weather, load: Load) -> Weight {
  match reason {
    :threatened => if load.fears == sky { 3 } else { 1 }
    :exposed => if sky is :rain | :heat | :cold | :wind { 2 } else { 1 }
    :uphill => if sky is :mud | :cold { 3 } else { 1 }
    :blind => if sky is :fog { 3 } else { 1 }
    :restless | :busy | :idle | :basking | :awkward | :nimble | :near_gate => 2
    :far_gate | :clumsy | :skilled => 1
  }
}

pub fn of_load(lane: Lane, about: Side) -> Hint {
  make(lane, about, match lane.tractor(about).load.handling {
    :restless => :restless
    :awkward => :awkward
    :nimble => :nimble
  })
}

pub fn of_gate(lane: Lane, about: Side) -> Hint {
  make(lane, about, if lane.tractor(about).is_near_gate() { :near_gate } else { :far_gate })
}

// The hint in a remark of the player's about the weather. It may well be one that helps Thwaite.
pub fn of_weather(lane: Lane, weather: Weather) -> Hint {
  // Bad weather helps the farmer that it would really trouble.
  claim is_true_of(result, lane)
  claim result.helps() == if weather is :fine { Side.neighbor } else { result.about }

  match weather {
    :fine => make(lane, :player, :basking)
    :mud => make(lane, lane.hill_behind, :uphill)
    :fog => make(lane, further_from_gate(lane), :blind)
    :rain | :heat | :cold | :wind => {
      if lane.player.load.fears == weather { return make(lane, :player, :threatened) }
      if lane.neighbor.load.fears == weather { return make(lane, :neighbor, :threatened) }
      make(lane, lane.without_cab, :exposed)
    }
  }
}

pub proof fn todays_weather_counts_most(lane: Lane, weather: Weather) {
  claim of_weather(Lane { ..lane, sky: weather }, weather).weight
    >= max(2, of_weather(lane, weather).weight)
}

fn further_from_gate(lane: Lane) -> Side {
  if lane.player.yards_to_gate > lane.neighbor.yards_to_gate { :player } else { :neighbor }
}

// Every hint that's true of this lane and helps this side.
pub fn available(lane: Lane, side: Side) -> List<Hint> {
  claim every hint in result { is_true_of(hint, lane) and hint.helps() == side }
  claim every hint in result { hint == make(lane, hint.about, hint.reason) }

  // Of the matters of opinion he offers only flattery, and he can't see that the player is idle.
  claim every about: Side, reason: Reason {
    hint = make(lane, about, reason)
    is_left_out = reason is :basking | :clumsy or (reason is :idle and about is :player)
    if is_true_of(hint, lane) and hint.helps() == side { result.has(hint) or is_left_out }
  }

  var all: List<Hint> = [
    make(lane, lane.hill_behind, :uphill),
    make(lane, further_from_gate(lane), :blind),
    make(lane, lane.without_cab, :exposed),
    make(lane, side.other(), :skilled),
  ]

  for about in Side.all {
    all.extend([of_load(lane, about), of_gate(lane, about)])
    if lane.tractor(about).load.fears is not none { all.push(make(lane, about, :threatened)) }
  }

  if lane.tractor(side).errand is not none { all.push(make(lane, side, :busy)) }

  // His slippers give him away, but he can't tell whether the player has anywhere to be.
  if lane.neighbor.errand is none { all.push(make(lane, :neighbor, :idle)) }
  all.filter(hint => hint.helps() == side)
}
