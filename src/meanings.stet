// What a line means to Thwaite, and how it moves his opinion. A line's meaning is all that he acts
// on, and all that its translation is made from.
import ./favors { Favor }
import ./hints { Excuse, Ground, Hint, Weight }
import ./lane { Side }

pub type Meaning =
  // Either farmer can mean these.
  | hints(Hint)
  | reassures(Excuse)  // the other farmer's excuse, which this takes back
  | calls_in(Favor)
  | nothing
  // Only the player is taken to mean these.
  | repeats(Hint)
  | fibs(Hint)       // a hint that Thwaite doesn't believe
  | harps_on(Favor)  // a favor that has been spent
  | retracts(Slip)
  | waits
  | demands
  | offers
  // Only Thwaite means these.
  | stands_firm
  | bears_grudge
  | stalls
  | lets_it_pass  // his reply when a slip is taken back
  | ends(Ending)

pub table Ending | reverser: Side {
  gives_way      | :neighbor
  prevails       | :player
  is_obliged     | :player  // The player offered without being beaten, which is a favor.
  is_offended    | :player
}

// How far a meaning moves one question. Points above zero are toward the player's right of way.
pub data Effect { ground: Ground, points: Int }

// What a remark of the player's cost, and the hint that it raised, if any.
pub data Slip { ground: Ground, cost: Weight, hint: Hint? = none }

fn toward(side: Side, points: Int) -> Int {
  if side is :player { points } else { -points }
}

pub fn Meaning.effect(self) -> Effect? {
  match self {
    :hints(hint) => Effect { ground: hint.reason.ground, points: toward(hint.helps(), hint.weight) }
    :reassures(excuse) => Effect {
      ground: excuse.reason.ground,
      points: -toward(excuse.helps(), excuse.weight),
    }
    :calls_in(favor) => Effect { ground: :debt, points: toward(favor.by, favor.deed.worth) }
    :fibs(hint) => Effect { ground: hint.reason.ground, points: -1 }
    :harps_on(_) => Effect { ground: :debt, points: -1 }
    :retracts(slip) => Effect { ground: slip.ground, points: slip.cost }
    :bears_grudge => Effect { ground: :debt, points: -2 }
    :nothing | :repeats(_) | :waits | :demands | :offers => none
    :stands_firm | :stalls | :lets_it_pass | :ends(_) => none
  }
}

// Returns none if a remark of the player's with this meaning would cost nothing.
pub fn Meaning.as_slip(self) -> Slip? {
  claim (result is not none) == (@points() < 0)

  // Taking it back would return just what it cost, on the same question.
  claim if result is some(slip) {
    slip.cost == -@points() and every ground: Ground {
      Meaning.retracts(slip).points_on(ground) == -@points_on(ground)
    }
  }

  claim if result is some(slip) {
    slip.hint == if self is :hints(hint) { some(hint) } else { none }
  }

  effect = try @effect()
  if effect.points >= 0 { return none }

  hint: Hint? = if self is :hints(raised) { raised } else { none }
  Slip { ground: effect.ground, cost: -effect.points, hint }
}

// Small talk isn't one of the player's remarks, and nor is taking one back.
pub fn Meaning.is_remark(self) -> Bool { self is not (:nothing | :retracts(_)) }

pub fn Meaning.points(self) -> Int {
  // A hint helps the farmer that it excuses, or else the other one.
  claim if self is :hints(hint) {
    result
      == if (hint.about is :player) == hint.reason.excuses { hint.weight } else { -hint.weight }
  }

  // A reassurance takes back what the excuse gave.
  claim if self is :reassures(excuse) {
    result == if excuse.about is :player { -excuse.weight } else { excuse.weight }
  }

  // A favor helps whoever did it, whichever of them brings it up.
  claim if self is :calls_in(favor) {
    result != 0 and (result > 0) == (favor.by is :player) and result.abs() == favor.deed.worth
  }

  claim if self is :fibs(_) | :harps_on(_) { result == -1 }
  claim if self is :retracts(slip) { result == slip.cost }
  claim if self is :bears_grudge { result == -2 }
  claim if self is not (:hints(_)
      | :reassures(_)
      | :calls_in(_)
      | :fibs(_)
      | :harps_on(_)
      | :retracts(_)
      | :bears_grudge) {
    result == 0
  }

  @effect()?.points else 0
}

pub fn Meaning.points_on(self, ground: Ground) -> Int {
  // All of a meaning's points go to the one question that it bears on.
  claim result == match self {
    :hints(hint) | :fibs(hint) => if ground == hint.reason.ground { @points() } else { 0 }
    :reassures(excuse) => if ground == excuse.reason.ground { @points() } else { 0 }
    :retracts(slip) => if ground == slip.ground { @points() } else { 0 }
    else => if ground is :debt { @points() } else { 0 }
  }

  if @effect() is some(effect) and effect.ground == ground { effect.points } else { 0 }
}
