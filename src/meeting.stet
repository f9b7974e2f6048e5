// One conversation in the lane, from the greeting until somebody backs up.
import ./favors { Ledger }
import ./lane { Lane, Side }
import ./meanings { Ending, Meaning }
import ./mind { Mind }
import ./remarks { Remark }
import ./tactics
import ./voice

// After this many remarks the post van is waiting, and somebody has to move. Small talk isn't
// counted, so that a player loses nothing by words that the game doesn't know.
const remarks_allowed = 8

pub data Line { speaker: Side, words: Text, meaning: Meaning }

pub type Meeting {
  pub readonly lines: List<Line>,
  pub readonly mind: Mind,
  pub readonly remarks_left: Size,
  pub readonly ending: Ending?,
  variety: u32,  // Varies his choice of words from one meeting to the next.
}

// Thwaite speaks first.
pub fn Meeting.new(lane: Lane, is_wary: Bool, has_grudge: Bool, variety: u32) -> Meeting {
  meaning: Meaning = if has_grudge { :bears_grudge } else { :stands_firm }
  var mind = Mind { lane, is_wary }
  mind.absorb(meaning)
  greeting = Line { speaker: :neighbor, words: voice.say(meaning, variety), meaning }
  Meeting { lines: [greeting], mind, remarks_left: remarks_allowed, ending: none, variety }
}

// Adds two lines: the player's, and Thwaite's reply.
pub fn Meeting.exchange(edit self, words: Str, remark: Remark, edit ledger: Ledger) {
  require @ending is none

  heard = @mind.interpret(remark, ledger)
  @record(Line { speaker: :player, words, meaning: heard }, edit ledger)
  if heard is not :nothing { @remarks_left -= 1 }

  reply = tactics.reply(@mind, ledger, heard, is_time_up: @remarks_left == 0)
  his_words = voice.say(reply, Int(@variety) + @lines.size / 2)
  @record(Line { speaker: :neighbor, words: his_words, meaning: reply }, edit ledger)
  if reply is :ends(ending) { @ending = ending }
}

// The transcript, his opinion and the ledger change together, from the one meaning.
fn Meeting.record(edit self, take line: Line, edit ledger: Ledger) {
  if line.meaning is :calls_in(favor) { ledger.call_in(favor) }
  @mind.absorb(line.meaning)
  @lines.push(line)
}
