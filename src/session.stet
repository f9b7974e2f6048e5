// Plays the game on standard input and output, a whole line at a time.
import io
import printf
import unicode
import ./aftermath
import ./commands
import ./narration
import ./page
import ./remarks
import ./scenery
import ./translation
import ./year { Year }

const help = """
  One of you has to back up, and asking outright would be unforgivable. So make
  remarks, one to a line. He is weighing who is in more of a hurry, who can
  reverse more easily, and who owes whom. Mind that you don't make his case.

    the weather    Looks like rain.          He will hear a hint in it.
    loads          That's a light load.      Yours or his.
    the lane       Handy, that chapel gate.  Also the hill, or a cab.
    the time       I mustn't be late.        Or ask if he's in no rush.
    reassurance    The hill is nothing.      Name his latest excuse. Only twice.
    a slip         I take that back.         Straight after. Once a meeting.
    old favors     How's that ladder?        Any on the list, but only once.
    giving way     After you.                A favor, unless you were losing.
    silence        ...

  You can also type look, favors, help or quit.
  """

pub fn play(seed: u32) {
  show("NEITHER TRACTOR WILL REVERSE (seed {seed})")
  show(help)

  var year = Year.new(seed), input = io.stdin()
  while not year.is_over() {
    if not year.outcomes.is_empty() {
      show("Press Enter to go on to {year.meeting.mind.lane.season.month}, or type quit.")
      if next_line(edit input) is none { return }
    }

    play_meeting(edit year, edit input)
    if year.meeting.ending is none { return }

    show(aftermath.of_meeting(year.close()))
    show(aftermath.tallies(year.ledger))
  }

  show(aftermath.of_year(year.outcomes))
}

// Prints a block of lines, and a blank line after it.
fn show(block: Str) { Console.print("{block}\n") }

// Returns none if the player has typed quit, or the input has ended.
fn next_line(edit input: io.Reader) -> Text? {
  bytes = try input.read_line()
  typed = printf.replace_control_chars(bytes.utf8_lossy().replace("\t", " "))
  line = unicode.trim(typed)
  if commands.is_quit(line) { none } else { line }
}

// Plays until somebody backs up or the player leaves, and then reprints the conversation.
fn play_meeting(edit year: Year, edit input: io.Reader) {
  lane = year.meeting.mind.lane
  show(scenery.describe(lane))
  show(scenery.debts(year.ledger))
  show(narration.speech(year.meeting.lines[0]))

  while year.meeting.ending is none {
    line = next_line(edit input) else {
      show("You climb down and walk home. The tractors are believed to be there still.")
      break
    }

    match commands.request(line) {
      some(:help) => show(help)
      some(:look) => show(scenery.describe(lane))
      some(:favors) => show(scenery.debts(year.ledger))
      none if line.is_empty() => {}
      none => {
        year.exchange(line, remarks.read(line, lane, year.ledger))
        show("\n{narration.exchange(year.meeting)}")
      }
    }
  }

  show(page.heading("What was meant"))
  show(translation.reprint(year.meeting.lines))
  show(translation.reckoning(year.meeting.mind))
}
