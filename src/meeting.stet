// One conversation in the lane, from the greeting until somebody backs up.
import ./favors { Deed, Ledger }
import ./hints { Excuse, Ground, Reason }
import ./lane { Lane, Side }
import ./meanings { Ending, Meaning }
import ./mind { Mind }
import ./remarks { Reading }
import ./tactics
import ./voice

// After this many remarks the post van is waiting, and somebody has to move. Small talk isn't
// counted, so that a player loses nothing by words that the game doesn't know.
const remarks_allowed = 8

pub data Line { speaker: Side, words: Text, meaning: Meaning }

pub type Meeting {
  pub readonly lines: List<Line>,
  pub readonly mind: Mind,
  pub readonly remarks_left: Size,
  pub readonly ending: Ending?,
  variety: u32,  // Varies his choice of words from one meeting to the next.
}
  // His opinion is the sum of the meanings in the transcript, with nothing added or left out.
  claim @mind.hurry == total(@lines, :hurry)
  claim @mind.reversing == total(@lines, :reversing)
  claim @mind.debt == total(@lines, :debt)
  claim @mind.lead() == @lines.sum(line => line.meaning.points())

  // The lane doesn't change under them, and nor does his trust in the player's hurry.
  claim every method {
    @mind.lane == (old self).mind.lane and @mind.is_wary == (old self).mind.is_wary
  }

  // A line's meaning is never revised.
  claim every method {
    @lines.size >= (old self).lines.size and @lines[..(old self).lines.size] == (old self).lines
  }

  // He never asks outright, never makes the player's case, and never hints at what isn't so.
  claim every line in @lines {
    if line.speaker is :neighbor {
      line.meaning is not :demands and line.meaning.points() <= 0 and is_honest(line, @mind.lane)
    }
  }

  // A hint counts once in a meeting, whichever farmer drops it.
  claim every about: Side, reason: Reason {
    times_counted(@lines, about, reason)
      == if @mind.raised.has(hints.make(@mind.lane, about, reason)) { 1 } else { 0 }
  }

  claim every hint in @mind.raised { hint == hints.make(@mind.lane, hint.about, hint.reason) }

  // The excuse that's open to an answer is the latest line that wasn't small talk.
  claim @mind.last_excuse == open_excuse(@lines)

  // No excuse is answered more often than it has counted, which is once at most.
  claim every about: Side, reason: Reason {
    is_open =
      @mind.last_excuse is some(excuse) and excuse.about == about and excuse.reason == reason
    times_answered(@lines, about, reason) + (if is_open { 1 } else { 0 })
      <= times_counted(@lines, about, reason)
  }

  // Neither farmer answers more than two.
  claim every side: Side {
    reassurances(@lines, side) == @mind.answered.count(excuse => excuse.about != side)
      and reassurances(@lines, side) <= 2
  }

  // The player has eight remarks, not counting small talk.
  claim @remarks_left
    == 8 - @lines.count(line => line.speaker is :player and line.meaning is not :nothing)

pub spec fn times_counted(lines: [Line], about: Side, reason: Reason) -> Int {
  lines.count(
    line => line.meaning is :hints(hint) and hint.about == about and hint.reason == reason
  )
}

spec fn times_answered(lines: [Line], about: Side, reason: Reason) -> Int {
  lines.count(
    line => line.meaning is :reassures(excuse) and excuse.about == about and excuse.reason == reason
  )
}

spec fn reassurances(lines: [Line], side: Side) -> Int {
  lines.count(line => line.speaker == side and line.meaning is :reassures(_))
}

// The meaning of the latest line that wasn't small talk.
spec fn last_point(lines: [Line]) -> Meaning {
  line = lines.last() else return :nothing
  if line.meaning is :nothing { last_point(lines[..lines.size - 1]) } else { line.meaning }
}

spec fn open_excuse(lines: [Line]) -> Excuse? {
  if last_point(lines) is :hints(hint) { Excuse.of(hint) } else { none }
}

// Whether a line takes back just what the excuse before it gave to the other farmer.
spec fn takes_back(line: Line, before: Meaning) -> Bool {
  line.meaning is :reassures(excuse)
    and before == :hints(excuse)
    and excuse.about != line.speaker
    and every ground: Ground {
      line.meaning.points_on(ground) + before.points_on(ground) == 0
    }
}

spec fn is_honest(line: Line, lane: Lane) -> Bool {
  if line.meaning is :hints(hint) { hints.is_true_of(hint, lane) } else { true }
}

fn is_in_his_words(line: Line) -> Bool { voice.phrasings(line.meaning).has(line.words) }

spec fn total(lines: [Line], ground: Ground) -> Int {
  lines.sum(line => line.meaning.points_on(ground))
}

spec fn calls(line: Line, deed: Deed) -> Int {
  if line.meaning is :calls_in(favor) and favor.deed == deed { 1 } else { 0 }
}

pub spec fn times_called(lines: [Line], deed: Deed) -> Int { lines.sum(line => calls(line, deed)) }

spec fn spent(ledger: Ledger, deed: Deed) -> Int {
  if ledger.spent.has(deed) { 1 } else { 0 }
}

// Thwaite speaks first.
pub fn Meeting.new(lane: Lane, is_wary: Bool, has_grudge: Bool, variety: u32) -> Meeting {
  claim result.lines is [first] and first.speaker is :neighbor and is_in_his_words(first)
  claim result.lines[0].meaning == if has_grudge { :bears_grudge } else { :stands_firm }
  claim result.mind.lane == lane and result.mind.is_wary == is_wary and result.ending is none

  meaning: Meaning = if has_grudge { :bears_grudge } else { :stands_firm }
  var mind = Mind { lane, is_wary }
  mind.absorb(:neighbor, meaning)
  greeting = Line { speaker: :neighbor, words: voice.say(meaning, variety), meaning }
  Meeting { lines: [greeting], mind, remarks_left: remarks_allowed, ending: none, variety }
}

// Adds two lines: the player's, and Thwaite's reply.
pub fn Meeting.exchange(edit self, words: Str, reading: Reading, edit ledger: Ledger) {
  require @ending is none and @remarks_left > 0
  proved require @mind.lead() < 5
  claim @lines.size == (old self).lines.size + 2

  // The player's line keeps what he made of it then, and he goes by what his own line means.
  spec meaning = (old self).mind.hear(reading, old ledger)
  claim @heard().meaning == meaning
  claim @heard().words == words and @heard().speaker is :player and @reply().speaker is :neighbor
  claim is_in_his_words(@reply())
  claim @ending == if @reply().meaning is :ends(ending) { some(ending) } else { none }

  // He doesn't wave a hint away as a repeat unless it has really been counted.
  claim if @heard().meaning is :repeats(hint) {
    times_counted((old self).lines, hint.about, hint.reason) == 1
  }

  // A reassurance takes back just what the excuse before it gave.
  claim if meaning is :reassures(_) { takes_back(@heard(), last_point((old self).lines)) }
  claim if @reply().meaning is :reassures(_) { takes_back(@reply(), meaning) }

  // The player can answer any excuse of his that has just counted, until two have been answered.
  claim (meaning is :reassures(_))
    == (open_excuse((old self).lines) is some(excuse)
      and excuse.about is :neighbor
      and reassurances((old self).lines, :player) < 2
      and reading.trouble is some(trouble)
      and mind.is_answered_by(excuse, trouble, @mind.lane))

  // Every call of a favor spends it, and a spent one can't be called, so no favor is called twice.
  claim every deed: Deed {
    calls(@heard(), deed) + calls(@reply(), deed) == spent(ledger, deed) - spent(old ledger, deed)
  }

  // Every remark but small talk uses up time, and somebody backs up when it runs out.
  claim @remarks_left == (old self).remarks_left - if meaning is :nothing { 0 } else { 1 }
  claim if @remarks_left == 0 { @ending is not none }

  // Nobody has to back up after getting the better of the argument.
  spec remark = reading.remark
  claim if @ending is some(ending) and remark is not (:demand | :offer) {
    if ending.reverser is :neighbor { @mind.lead() > 0 } else { @mind.lead() <= 0 }
  }

  // Small talk changes nothing, and only a demand gives offense.
  claim if meaning is :nothing { @ending is none and @mind == (old self).mind }
  claim (@ending == :is_offended) == (remark is :demand)
  claim if remark is :demand | :offer { @ending?.reverser == :player }

  // An offer is always taken up, and it's a favor just when the player wasn't behind.
  claim (@ending == :is_obliged) == (remark is :offer and (old self).mind.lead() >= 0)
  claim if remark is :offer { @ending is some(:is_obliged | :prevails) }

  // Otherwise the player backs up just when still 5 behind after the remark, or out of time and not
  // ahead.
  spec lead = (old self).mind.lead() + meaning.points()
  claim if meaning is not :nothing and remark is not (:demand | :offer) {
    (@ending == :prevails) == (lead <= -5 or (@remarks_left == 0 and lead <= 0))
  }

  // He never sits on while 5 behind. With time left, he doesn't give way while he has a hint that
  // would leave him less than 5 behind.
  claim if @ending is none { @mind.lead() < 5 }
  claim if @ending == :gives_way and @remarks_left > 0 {
    every hint in hints.available(@mind.lane, :neighbor) {
      @mind.raised.has(hint) or lead + Meaning.hints(hint).points() >= 5
    }
  }

  // Nor does he while he could answer an excuse. He always answers one that was worth 2 or more and
  // left the player ahead, and never one that didn't leave the player ahead.
  spec could_answer = (old self).remarks_left > 1
    and reassurances((old self).lines, :neighbor) < 2
    and meaning is :hints(said)
    and said.about is :player
    and said.helps() is :player
  claim if could_answer { @ending != :gives_way }
  claim if could_answer and meaning.points() >= 2 and lead > 0 { @reply().meaning is :reassures(_) }
  claim if @reply().meaning is :reassures(_) { could_answer and lead > 0 }

  heard = @mind.hear(reading, ledger)
  @record(Line { speaker: :player, words, meaning: heard }, edit ledger)

  reply = tactics.reply(@mind, ledger, heard, is_time_up: @remarks_left == 0)
  his_words = voice.say(reply, Int(@variety) + @lines.size / 2)
  @record(Line { speaker: :neighbor, words: his_words, meaning: reply }, edit ledger)
  if reply is :ends(ending) { @ending = ending }
}

// The two lines of the latest exchange.
pub fn Meeting.heard(self) -> read Line { @lines[@lines.size - 2] }
pub fn Meeting.reply(self) -> read Line { @lines[@lines.size - 1] }

// The transcript, his opinion, the time and the ledger change together, from the one meaning.
fn Meeting.record(edit self, take line: Line, edit ledger: Ledger) {
  proved require if line.meaning is :calls_in(favor) { ledger.is_open(favor) }
  proved require if line.meaning is :hints(hint) { @mind.is_new(hint) }
  proved require if line.meaning is :reassures(excuse) {
    @mind.answerable_by(line.speaker) == excuse
  }

  proved require if line.speaker is :neighbor {
    line.meaning is not :demands and line.meaning.points() <= 0 and is_honest(line, @mind.lane)
  }

  // A favor is called in only once, so it stays spent even if the line is later taken back.
  if line.meaning is :calls_in(favor) { ledger.call_in(favor) }
  if line.speaker is :player and line.meaning.is_remark() { @remarks_left -= 1 }
  @mind.absorb(line.speaker, line.meaning)
  @lines.push(line)
}
