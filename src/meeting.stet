// One conversation in the lane, from the greeting until somebody backs up.
import ./favors { Deed, Ledger }
import ./hints { Excuse, Ground, Hint, Reason }
import ./lane { Lane, Side }
import ./meanings { Ending, Meaning }
import ./mind { Mind }
import ./remarks { Reading }
import ./tactics
import ./voice

// After this many remarks the post van is waiting, and somebody has to move. Small talk isn't
// counted, so that a player loses nothing by words that the game doesn't know. Nor is taking back a
// slip.
const remarks_allowed = 8

pub data Line { speaker: Side, words: Text, meaning: Meaning }

pub type Meeting {
  pub readonly lines: List<Line>,
  pub readonly mind: Mind,
  pub readonly remarks_left: Size,
  pub readonly ending: Ending?,
  variety: u32,  // Varies his choice of words from one meeting to the next.
}
  // His opinion is the sum of the meanings in the transcript, with nothing added or left out.
  claim @mind.hurry == total(@lines, :hurry)
  claim @mind.reversing == total(@lines, :reversing)
  claim @mind.debt == total(@lines, :debt)
  claim @mind.lead() == @lines.sum(line => line.meaning.points())

  // The lane doesn't change under them, and nor does his trust in the player's hurry.
  claim every method {
    @mind.lane == (old self).mind.lane and @mind.is_wary == (old self).mind.is_wary
  }

  // A line's meaning is never revised.
  claim every method {
    @lines.size >= (old self).lines.size and @lines[..(old self).lines.size] == (old self).lines
  }

  // He never asks outright, never makes the player's case, and never hints at what isn't so.
  claim every line in @lines {
    if line.speaker is :neighbor {
      line.meaning is not :demands and line.meaning.points() <= 0 and is_honest(line, @mind.lane)
    }
  }

  // A hint counts once in a meeting, whichever farmer drops it, unless it has been taken back.
  claim every about: Side, reason: Reason {
    times_standing(@lines, about, reason)
      == if @mind.raised.has(hints.make(@mind.lane, about, reason)) { 1 } else { 0 }
  }

  // No hint that helped the player is ever taken back so, and that includes a bluff.
  claim every about: Side, reason: Reason {
    if (about is :player) == reason.excuses { times_retracted(@lines, about, reason) == 0 }
  }

  claim every hint in @mind.raised { hint == hints.make(@mind.lane, hint.about, hint.reason) }

  // The excuse that's open to an answer is the latest line that made a point.
  claim @mind.last_excuse == open_excuse(@lines)
  claim if @mind.last_excuse is some(excuse) { @mind.raised.has(excuse) }

  // No excuse is answered more often than it stands, which is once at most.
  claim every about: Side, reason: Reason {
    is_open =
      @mind.last_excuse is some(excuse) and excuse.about == about and excuse.reason == reason
    times_answered(@lines, about, reason) + (if is_open { 1 } else { 0 })
      <= times_standing(@lines, about, reason)
  }

  // Neither farmer answers more than two.
  claim every side: Side {
    reassurances(@lines, side) == @mind.answered.count(excuse => excuse.about != side)
      and reassurances(@lines, side) <= 2
  }

  // The slip that's open to being taken back is the player's latest line that wasn't small talk.
  claim @mind.last_slip == players_latest(@lines).as_slip()
  claim if @mind.last_slip?.hint is some(hint) {
    hint.helps() is :neighbor
      and @mind.raised.has(hint)
      and times_answered(@lines, hint.about, hint.reason) == 0
  }

  // One slip is taken back in a meeting at most.
  claim retractions(@lines) == if @mind.has_let_one_pass { 1 } else { 0 }

  // The player has eight remarks, not counting small talk or taking back a slip.
  claim @remarks_left
    == 8 - @lines.count(
      line => line.speaker is :player and line.meaning is not (:nothing | :retracts(_))
    )

pub spec fn times_counted(lines: [Line], about: Side, reason: Reason) -> Int {
  lines.count(
    line => line.meaning is :hints(hint) and hint.about == about and hint.reason == reason
  )
}

spec fn times_retracted(lines: [Line], about: Side, reason: Reason) -> Int {
  lines.count(
    line => line.meaning is :retracts(slip)
      and slip.hint is some(hint)
      and hint.about == about
      and hint.reason == reason
  )
}

spec fn times_standing(lines: [Line], about: Side, reason: Reason) -> Int {
  times_counted(lines, about, reason) - times_retracted(lines, about, reason)
}

spec fn retractions(lines: [Line]) -> Int { lines.count(line => line.meaning is :retracts(_)) }

spec fn times_answered(lines: [Line], about: Side, reason: Reason) -> Int {
  lines.count(
    line => line.meaning is :reassures(excuse) and excuse.about == about and excuse.reason == reason
  )
}

spec fn reassurances(lines: [Line], side: Side) -> Int {
  lines.count(line => line.speaker == side and line.meaning is :reassures(_))
}

// The meaning of the latest line that wasn't small talk, a slip taken back or his reply to that.
spec fn last_point(lines: [Line]) -> Meaning {
  line = lines.last() else return :nothing
  is_aside = line.meaning is :nothing | :retracts(_) | :lets_it_pass
  if is_aside { last_point(lines[..lines.size - 1]) } else { line.meaning }
}

// The meaning of the player's latest line that wasn't small talk.
spec fn players_latest(lines: [Line]) -> Meaning {
  line = lines.last() else return :nothing
  is_aside = line.speaker is :neighbor or line.meaning is :nothing
  if is_aside { players_latest(lines[..lines.size - 1]) } else { line.meaning }
}

spec fn open_excuse(lines: [Line]) -> Excuse? {
  if last_point(lines) is :hints(hint) { Excuse.of(hint) } else { none }
}

// Whether a line takes back just what the excuse before it gave to the other farmer.
spec fn takes_back(line: Line, before: Meaning) -> Bool {
  line.meaning is :reassures(excuse)
    and before == :hints(excuse)
    and excuse.about != line.speaker
    and every ground: Ground {
      line.meaning.points_on(ground) + before.points_on(ground) == 0
    }
}

spec fn is_honest(line: Line, lane: Lane) -> Bool {
  if line.meaning is :hints(hint) { hints.is_true_of(hint, lane) } else { true }
}

fn is_in_his_words(line: Line) -> Bool { voice.phrasings(line.meaning).has(line.words) }

spec fn total(lines: [Line], ground: Ground) -> Int {
  lines.sum(line => line.meaning.points_on(ground))
}

spec fn calls(line: Line, deed: Deed) -> Int {
  if line.meaning is :calls_in(favor) and favor.deed == deed { 1 } else { 0 }
}

pub spec fn times_called(lines: [Line], deed: Deed) -> Int { lines.sum(line => calls(line, deed)) }

spec fn spent(ledger: Ledger, deed: Deed) -> Int {
  if ledger.spent.has(deed) { 1 } else { 0 }
}

// Thwaite speaks first.
pub fn Meeting.new(lane: Lane, is_wary: Bool, has_grudge: Bool, variety: u32) -> Meeting {
  claim result.lines is [first] and first.speaker is :neighbor and is_in_his_words(first)
  claim result.lines[0].meaning == if has_grudge { :bears_grudge } else { :stands_firm }
  claim result.mind.lane == lane and result.mind.is_wary == is_wary and result.ending is none

  meaning: Meaning = if has_grudge { :bears_grudge } else { :stands_firm }
  var mind = Mind { lane, is_wary }
  mind.absorb(:neighbor, meaning)
  greeting = Line { speaker: :neighbor, words: voice.say(meaning, variety), meaning }
  Meeting { lines: [greeting], mind, remarks_left: remarks_allowed, ending: none, variety }
}

// Adds two lines: the player's, and Thwaite's reply.
pub fn Meeting.exchange(edit self, words: Str, reading: Reading, edit ledger: Ledger) {
  require @ending is none and @remarks_left > 0
  proved require @mind.is_at_rest()
  claim @lines.size == (old self).lines.size + 2

  // The player's line keeps what he made of it then, and he goes by what his own line means.
  spec meaning = (old self).mind.hear(reading, old ledger)
  claim @heard().meaning == meaning
  claim @heard().words == words and @heard().speaker is :player and @reply().speaker is :neighbor
  claim is_in_his_words(@reply())
  claim @ending == if @reply().meaning is :ends(ending) { some(ending) } else { none }

  // He doesn't wave a hint away as a repeat unless it has really been counted.
  claim if @heard().meaning is :repeats(hint) {
    times_standing((old self).lines, hint.about, hint.reason) == 1
  }

  // A reassurance takes back just what the excuse before it gave.
  claim if meaning is :reassures(_) { takes_back(@heard(), last_point((old self).lines)) }
  claim if @reply().meaning is :reassures(_) { takes_back(@reply(), meaning) }

  // The player can answer any excuse of his that has just counted, until two have been answered.
  claim (meaning is :reassures(_))
    == (open_excuse((old self).lines) is some(excuse)
      and excuse.about is :neighbor
      and reassurances((old self).lines, :player) < 2
      and reading.trouble is some(trouble)
      and mind.is_answered_by(excuse, trouble, @mind.lane))

  // The player can take back the latest remark just when it cost points, until one has been.
  spec latest = players_latest((old self).lines)
  claim (@heard().meaning is :retracts(_))
    == (reading.remark is :retraction
      and latest.points() < 0
      and retractions((old self).lines) == 0)

  // That returns just the points that it cost, on the same question, and he makes no point in
  // reply.
  claim if meaning is :retracts(_) {
    @mind.hurry == (old self).mind.hurry - latest.points_on(:hurry)
      and @mind.reversing == (old self).mind.reversing - latest.points_on(:reversing)
      and @mind.debt == (old self).mind.debt - latest.points_on(:debt)
  }

  // Its hint is fresh again, and no other is. His answer to it can still be answered.
  claim if meaning is :retracts(_) {
    every hint: Hint {
      @mind.raised.has(hint) == ((old self).mind.raised.has(hint) and latest != :hints(hint))
    }
  }

  claim if meaning is :retracts(_) {
    @mind.answerable_by(:player) == (old self).mind.answerable_by(:player)
  }

  // Trying to, whether or not it works, never uses up a remark, ends the meeting or loses ground.
  claim if reading.remark is :retraction {
    @remarks_left == (old self).remarks_left
      and @ending is none
      and @mind.lead() >= (old self).mind.lead()
  }

  // Every call of a favor spends it, and a spent one can't be called, so no favor is called twice.
  claim every deed: Deed {
    calls(@heard(), deed) + calls(@reply(), deed) == spent(ledger, deed) - spent(old ledger, deed)
  }

  // Every other remark but small talk uses up time, and somebody backs up when it runs out.
  spec takes_time = meaning is not (:nothing | :retracts(_))
  claim @remarks_left == (old self).remarks_left - if takes_time { 1 } else { 0 }
  claim if @remarks_left == 0 { @ending is not none }

  // Nobody has to back up after getting the better of the argument.
  spec remark = reading.remark
  claim if @ending is some(ending) and remark is not (:demand | :offer) {
    if ending.reverser is :neighbor { @mind.lead() > 0 } else { @mind.lead() <= 0 }
  }

  // Small talk changes nothing, and only a demand gives offense.
  claim if meaning is :nothing { @ending is none and @mind == (old self).mind }
  claim (@ending == :is_offended) == (remark is :demand)
  claim if remark is :demand | :offer { @ending?.reverser == :player }

  // An offer is always taken up, and it's a favor just when the player wasn't behind.
  claim (@ending == :is_obliged) == (remark is :offer and (old self).mind.lead() >= 0)
  claim if remark is :offer { @ending is some(:is_obliged | :prevails) }

  // Otherwise the player backs up just when still 5 behind after the remark, or out of time and not
  // ahead.
  spec lead = (old self).mind.lead() + meaning.points()
  claim if takes_time and remark is not (:demand | :offer) {
    (@ending == :prevails) == (lead <= -5 or (@remarks_left == 0 and lead <= 0))
  }

  // He never sits on while 5 behind. With time left, he doesn't give way while he has a hint that
  // would leave him less than 5 behind.
  claim if @ending is none { @mind.lead() < 5 and @mind.is_at_rest() }
  claim if @ending == :gives_way and @remarks_left > 0 {
    every hint in hints.available(@mind.lane, :neighbor) {
      @mind.raised.has(hint) or lead + Meaning.hints(hint).points() >= 5
    }
  }

  // Nor does he while he could answer an excuse. He always answers one that was worth 2 or more and
  // left the player ahead, and never one that didn't leave the player ahead.
  spec could_answer = (old self).remarks_left > 1
    and reassurances((old self).lines, :neighbor) < 2
    and meaning is :hints(said)
    and said.about is :player
    and said.helps() is :player
  claim if could_answer { @ending != :gives_way }
  claim if could_answer and meaning.points() >= 2 and lead > 0 { @reply().meaning is :reassures(_) }
  claim if @reply().meaning is :reassures(_) { could_answer and lead > 0 }

  heard = @mind.hear(reading, ledger)
  prove if heard is :retracts(slip) { latest.as_slip() == slip }
  prove if heard is :repeats(hint) { times_standing(@lines, hint.about, hint.reason) == 1 }
  @record(Line { speaker: :player, words, meaning: heard }, edit ledger)
  prove @mind.lead() == lead
  prove (takes_time and @remarks_left > 0 and @mind.answerable_by(:neighbor) is not none)
    == could_answer

  reply = tactics.reply(@mind, ledger, heard, is_time_up: @remarks_left == 0)
  his_words = voice.say(reply, Int(@variety) + @lines.size / 2)
  @record(Line { speaker: :neighbor, words: his_words, meaning: reply }, edit ledger)
  prove if reply is not :ends(_) { @mind.is_at_rest() }
  prove @heard().meaning == heard and @reply().meaning == reply
  if reply is :ends(ending) { @ending = ending }
}

// The two lines of the latest exchange.
pub fn Meeting.heard(self) -> read Line { @lines[@lines.size - 2] }
pub fn Meeting.reply(self) -> read Line { @lines[@lines.size - 1] }

// The transcript, his opinion, the time and the ledger change together, from the one meaning.
fn Meeting.record(edit self, take line: Line, edit ledger: Ledger) {
  proved require if line.meaning is :calls_in(favor) { ledger.is_open(favor) }
  proved require if line.meaning is :hints(hint) { @mind.is_new(hint) }
  proved require if line.meaning is :reassures(excuse) {
    @mind.answerable_by(line.speaker) == excuse
  }

  proved require if line.meaning is :retracts(slip) {
    line.speaker is :player and @mind.retractable() == slip and @mind.is_at_rest()
  }

  proved require if line.speaker is :neighbor {
    line.meaning is not :demands and line.meaning.points() <= 0 and is_honest(line, @mind.lane)
  }

  claim @lines == (old self).lines + [line] and @ending == (old self).ending
  claim @remarks_left
    == (old self).remarks_left
      - if line.speaker is :player and line.meaning.is_remark() { 1 } else { 0 }
  claim @mind.lead() == (old self).mind.lead() + line.meaning.points()
  claim @mind.hurry == (old self).mind.hurry + line.meaning.points_on(:hurry)
  claim @mind.reversing == (old self).mind.reversing + line.meaning.points_on(:reversing)
  claim @mind.debt == (old self).mind.debt + line.meaning.points_on(:debt)
  claim every deed: Deed {
    calls(line, deed) == spent(ledger, deed) - spent(old ledger, deed)
  }

  // A favor is called in only once, so it stays spent even if the line is later taken back.
  if line.meaning is :calls_in(favor) { ledger.call_in(favor) }
  if line.speaker is :player and line.meaning.is_remark() { @remarks_left -= 1 }
  spec meaning = line.meaning
  @mind.absorb(line.speaker, line.meaning)
  @lines.push(line)

  prove every about: Side, reason: Reason {
    times_counted(@lines, about, reason)
      == times_counted((old self).lines, about, reason)
        + if meaning == :hints(hints.make(@mind.lane, about, reason)) { 1 } else { 0 }
  }

  prove every about: Side, reason: Reason {
    times_retracted(@lines, about, reason)
      == times_retracted((old self).lines, about, reason)
        + if meaning is :retracts(slip) and slip.hint == hints.make(@mind.lane, about, reason) {
          1
        } else {
          0
        }
  }

  prove every about: Side, reason: Reason {
    times_answered(@lines, about, reason)
      == times_answered((old self).lines, about, reason)
        + if meaning is :reassures(excuse) and excuse.about == about and excuse.reason == reason {
          1
        } else {
          0
        }
  }

  // A slip that's taken back had counted, and wasn't answered or open to an answer.
  prove if meaning is :retracts(slip) and slip.hint is some(hint) {
    times_standing((old self).lines, hint.about, hint.reason) == 1
      and times_answered((old self).lines, hint.about, hint.reason) == 0
      and not (@mind.last_excuse is some(excuse)
        and excuse.about == hint.about
        and excuse.reason == hint.reason)
  }
}
