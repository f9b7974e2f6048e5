// Thwaite's mind during one meeting: what he makes of a remark, and where he thinks they stand.
import ./favors { Ledger }
import ./hints { Excuse, Hint }
import ./lane { Lane, Side }
import ./meanings { Meaning, Slip }
import ./remarks { Reading, Remark, Trouble }

const reassurances_each = 2

pub data Mind {
  lane: Lane,
  is_wary: Bool = false,  // He has caught the player pretending to be in a hurry.
  hurry: Int = 0,
  reversing: Int = 0,
  debt: Int = 0,
  raised: List<Hint> = [],      // A hint counts once, whoever drops it, unless it's taken back.
  last_excuse: Excuse? = none,  // It has counted, and nobody has made a remark since.
  answered: List<Excuse> = [],
  last_slip: Slip? = none,  // It's the player's latest remark.
  has_let_one_pass: Bool = false,
}

// Above zero, he thinks that the player has the better claim to the lane.
pub fn Mind.lead(self) -> Int { @hurry + @reversing + @debt }

// Hints are compared whole, so a new one also has to have the load and weight that this lane gives
// it.
pub spec fn Mind.is_new(self, hint: Hint) -> Bool {
  hint == hints.make(@lane, hint.about, hint.reason) and not @raised.has(hint)
}

// How things stand whenever it's the player's turn. He is less than 5 behind, and would be if the
// last slip were taken back. He has answered that slip, so it isn't itself the excuse that's open.
pub spec fn Mind.is_at_rest(self) -> Bool {
  slip = @last_slip else return @lead() < 5
  is_open = @last_excuse is some(excuse) and slip.hint == excuse
  @lead() + slip.cost < 5 and not is_open
}

pub fn Mind.absorb(edit self, speaker: Side, meaning: Meaning) {
  claim every hint: Hint {
    is_taken_back = meaning is :retracts(slip) and slip.hint == hint
    @raised.has(hint)
      == (meaning == :hints(hint) or ((old @raised).has(hint) and not is_taken_back))
  }

  @hurry += meaning.points_on(:hurry)
  @reversing += meaning.points_on(:reversing)
  @debt += meaning.points_on(:debt)
  if meaning is :hints(hint) { @raised.push(hint) }
  if meaning is :reassures(excuse) { @answered.push(excuse) }
  if meaning is :retracts(slip) {
    @raised.retain(hint => hint != slip.hint)
    @has_let_one_pass = true
  }

  if speaker is :player and meaning is not :nothing { @last_slip = meaning.as_slip() }

  match meaning {
    :hints(hint) => @last_excuse = Excuse.of(hint)
    :nothing | :retracts(_) | :lets_it_pass => {}
    else => @last_excuse = none
  }
}

// Returns the slip that the player could take back now.
pub fn Mind.retractable(self) -> Slip? {
  if @has_let_one_pass { none } else { @last_slip }
}

// Returns the excuse that this farmer could take back with his next remark.
pub fn Mind.answerable_by(self, side: Side) -> Excuse? {
  excuse = try @last_excuse
  has_one_left = @answered.count(earlier => earlier.about != side) < reassurances_each
  if excuse.about != side and has_one_left { excuse } else { none }
}

pub spec fn is_answered_by(excuse: Excuse, trouble: Trouble, lane: Lane) -> Bool {
  is_its_weather = trouble is :weather(weather) and hints.of_weather(lane, weather) == excuse
  is_its_weather or match excuse.reason {
    :restless | :threatened | :awkward => trouble is :load
    :exposed => trouble is :cab
    :busy => trouble is :time
    :far_gate => trouble is :gate
    :uphill => trouble is :hill
    else => false
  }
}

pub fn Mind.hear(self, reading: Reading, ledger: Ledger) -> Meaning {
  // It's a reassurance just when it names the trouble of an excuse that the player can answer.
  claim (result is :reassures(_))
    == (@answerable_by(:player) is some(excuse)
      and reading.trouble is some(trouble)
      and is_answered_by(excuse, trouble, @lane))
  claim if result is :reassures(excuse) {
    @answerable_by(:player) == excuse
  } else {
    result == @interpret(reading.remark, ledger)
  }

  // Weather is never small talk.
  claim if reading.remark is :weather(_) { result is :hints(_) | :repeats(_) | :reassures(_) }

  if @answerable_by(:player) is some(excuse)
      and reading.trouble is some(trouble)
      and @is_trouble_of(trouble, excuse) {
    return :reassures(excuse)
  }

  @interpret(reading.remark, ledger)
}

fn Mind.is_trouble_of(self, trouble: Trouble, excuse: Excuse) -> Bool {
  match trouble {
    :weather(weather) => hints.of_weather(@lane, weather) == excuse
    :load => excuse.reason is :restless | :threatened | :awkward
    :gate => excuse.reason is :far_gate
    :hill => excuse.reason is :uphill
    :cab => excuse.reason is :exposed
    :time => excuse.reason is :busy
  }
}

// Whether a hint is about the farmer and the topic that a remark was about.
spec fn is_drawn_from(hint: Hint, remark: Remark) -> Bool {
  match remark {
    :weather(:fine) => hint.about is :player and hint.reason is :basking
    :weather(:mud) | :hill => hint.reason is :uphill
    :weather(:fog) => hint.reason is :blind
    :weather(kind) =>
      hint.reason is :exposed or (hint.reason is :threatened and hint.load.fears == kind)
    :cab => hint.reason is :exposed
    :load(side) => hint.about == side and hint.reason is :restless | :awkward | :nimble
    :gate(side, none) => hint.about == side and hint.reason is :near_gate | :far_gate
    :gate(side, some(:easy)) => hint.about == side and hint.reason is :near_gate
    :gate(side, some(:hard)) => hint.about == side and hint.reason is :far_gate
    :reversing(side, :easy) => hint.about == side and hint.reason is :skilled
    :reversing(side, :hard) => hint.about == side and hint.reason is :clumsy
    :hurry(side) => hint.about == side and hint.reason is :busy
    :leisure(side) => hint.about == side and hint.reason is :idle
    :favor(_) | :demand | :offer | :retraction | :silence | :small_talk => false
  }
}

pub fn Mind.interpret(self, remark: Remark, ledger: Ledger) -> Meaning {
  // He hears a hint in any remark about the weather, even if it's one that he has heard before.
  claim if remark is :weather(_) { result is :hints(_) | :repeats(_) }

  // A remark on any of the lane's topics is a hint about that farmer and that topic.
  claim match result {
    :hints(hint) | :repeats(hint) | :fibs(hint) => is_drawn_from(hint, remark)
    else => remark is :favor(_) | :demand | :offer | :retraction | :silence | :small_talk
  }

  // A hint is a repeat just when it has been raised before.
  claim if result is :hints(hint) { @is_new(hint) }
  claim if result is :repeats(hint) { @raised.has(hint) }

  // A false hint never counts for the player, unless it's a hurry that he still takes on trust. And
  // he never doubts a true one, unless it's a hurry once he's wary.
  claim if result is :hints(hint) and hint.helps() is :player {
    if hint.reason is :busy { not @is_wary } else { hints.is_true_of(hint, @lane) }
  }

  claim if result is :fibs(hint) {
    hint.helps() is :player
      and if hint.reason is :busy { @is_wary } else { not hints.is_true_of(hint, @lane) }
  }

  // Where the remark leaves him to see how things stand, he never makes something up, even for
  // his own side.
  claim if remark is :weather(_) | :hill | :cab | :load(_) | :gate(_, none) {
    result is :hints(hint) | :repeats(hint) and hints.is_true_of(hint, @lane)
  }

  // Only a remark about a favor calls one in, and it's that one.
  claim if result is :calls_in(favor) { remark == :favor(favor) and ledger.is_open(favor) }
  claim if result is :harps_on(favor) { remark == :favor(favor) and not ledger.is_open(favor) }
  claim if remark is :favor(favor) and ledger.is_open(favor) { result == :calls_in(favor) }
  claim if remark is :favor(favor) and not ledger.is_open(favor) { result == :harps_on(favor) }

  // A slip is taken back only when the player asks, and only while it can be.
  claim (result is :retracts(_)) == (remark is :retraction and @retractable() is not none)
  claim if result is :retracts(slip) { @retractable() == slip }

  // He never reads a demand or an offer into a remark on some other topic.
  claim (result is :demands) == (remark is :demand)
  claim (result is :offers) == (remark is :offer)
  claim (result is :nothing)
    == (remark is :small_talk or (remark is :retraction and @retractable() is none))
  claim (result is :waits) == (remark is :silence)

  match remark {
    :weather(weather) => @believe(hints.of_weather(@lane, weather))
    :load(side) => @believe(hints.of_load(@lane, side))
    :gate(side, none) => @believe(hints.of_gate(@lane, side))
    :gate(side, some(ease)) => {
      hint = hints.make(@lane, side, if ease is :easy { :near_gate } else { :far_gate })
      @weigh(hint, is_credible: hint == hints.of_gate(@lane, side))
    }
    :reversing(side, :easy) => @believe(hints.make(@lane, side, :skilled))
    :reversing(side, :hard) => @believe(hints.make(@lane, side, :clumsy))
    :hill => @believe(hints.make(@lane, @lane.hill_behind, :uphill))
    :cab => @believe(hints.make(@lane, @lane.without_cab, :exposed))
    :hurry(side) => @weigh(hints.make(@lane, side, :busy), is_credible: not @is_wary)
    :leisure(side) => {
      @weigh(hints.make(@lane, side, :idle), is_credible: @lane.neighbor.errand is none)
    }
    :favor(favor) => if ledger.is_open(favor) { :calls_in(favor) } else { :harps_on(favor) }
    :demand => :demands
    :offer => :offers
    :retraction => if @retractable() is some(slip) { :retracts(slip) } else { :nothing }
    :silence => :waits
    :small_talk => :nothing
  }
}

fn Mind.believe(self, hint: Hint) -> Meaning {
  if @raised.has(hint) { :repeats(hint) } else { :hints(hint) }
}

// He never questions a hint that suits him.
fn Mind.weigh(self, hint: Hint, is_credible: Bool) -> Meaning {
  if is_credible or hint.helps() is :neighbor { @believe(hint) } else { :fibs(hint) }
}
