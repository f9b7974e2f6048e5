// Plays whole years through main, and checks the rules against nothing but what was printed.
import server/scenarios { run_command }
import ./main

table Typed | words: Str {
  rain      | "Looks like rain."
  sun       | "Lovely day."
  mud       | "Muddy underfoot."
  load      | "That's a fine load."
  gate      | "Handy gate, that."
  late      | "I mustn't be late."
  ram       | "How's the ram?"
  ditch     | "That was a deep ditch."
  owed      | "One good turn deserves another."
  owing     | "I owe you."
  reversal  | "I backed up last time."
  chat      | "How's the wife?"
  offer     | "After you."
  demand    | "Back up!"
}

// Joins up wrapped rows, and returns the lines of the output.
fn unwrapped(output: Str) -> List<Text> {
  output.replace("\n         ", " ").lines().map(line => line.words().list().join(" "))
}

// Reads "3 to you", "2 to him" or "level".
fn signed(score: Str) -> Int {
  if score.starts_with("level") { return 0 }

  [number, _, whom, ..] = score.words().list() else panic("not a score")
  (number.to_int() else panic("not a number")) * if whom.starts_with("you") { 1 } else { -1 }
}

fn after(line: Str, marker: Str) -> Str? { line.cut_text(marker).1 }

fn check_meeting(printed: Str) {
  (live, some(reprint)) = printed.cut_text("--- What was meant") else return
  lines = unwrapped(reprint)

  // He is quoted as he spoke, and every line has a translation under it.
  expect unwrapped(live).filter(line => line.starts_with("Thwaite: "))
    == lines.filter(line => line.starts_with("Thwaite: "))
  for at, line in lines {
    if line.starts_with("Thwaite: ") or line.starts_with("You: ") {
      expect lines[at + 1].starts_with("= ")
    }
  }

  // The translations' scores are all that went into his reckoning, and that decided who backed up.
  reckoning = lines.first_where(line => line.starts_with("His reckoning")) else panic("none")
  var lead = 0
  for ground in ["hurry", "reversing", "debt"] {
    sum = lines.filter_map(line => after(line, "[{ground}: ").map(signed)).sum()
    expect after(reckoning, " {ground} ").map(signed) == sum
    lead += sum
  }

  if live.contains("Thwaite backs up") { expect lead > 0 }
  if live.contains("You back up to the orchard") { expect lead <= 0 }
}

fn check_favors(output: Str) {
  var called = List<Text>(), owed = 2, owing = 3
  for line in unwrapped(output) {
    if line.starts_with("= You didn't have to") { owed += 1 }
    if (after(line, "= You owe me for ") else after(line, "= I owe you for ")) is some(rest) {
      (favor, some(score)) = rest.cut_text(". [debt: ") else panic("a favor with no score")
      expect not called.has(favor)
      called.push(favor)
      if signed(score) > 0 { owed -= 1 } else { owing -= 1 }
    }

    if after(line, "by your tally: ") is some(mine) { expect mine == "owed {owed}, owing {owing}." }
    if after(line, "by his tally: ") is some(his) { expect his == "owed {owing}, owing {owed}." }
  }
}

test "the printed year keeps the rules" (seed: u32, typed: List<Typed>) with scenarios {
  input = typed.map(line => "{line.words}\n").join("") + "I owe you.\nOne good turn.\n".repeat(18)
  scenarios.run(main.main, autostart: false, () => {
    game = run_command("--seed {seed}", input: input)
    expect game.exit_code == 0 and game.stdout.contains("--- The year")
    for printed in game.stdout.split_text("You meet Thwaite") { check_meeting(printed) }
    check_favors(game.stdout)
  })
}
