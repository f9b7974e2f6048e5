// Plays whole years through main, and checks the rules against nothing but what was printed.
import random
import server/scenarios { run_command }
import ./main

// A line's translation has to have one of the phrases in its last column.
table Typed | words: Str                        | gists: Str {
  rain      | "Looks like rain."                | "in the rain, no cab"
  sun       | "Lovely day."                     | "I'm enjoying this"
  mud       | "Muddy underfoot."                | "that hill"
  fog       | "Murky, this."                    | "bad light"
  load      | "That's a fine load."             | "won't wait, You can't reverse with, You could reverse in"
  gate      | "Handy gate, that."               | "right behind you"
  far       | "It's a long way to the orchard." | "My gate is too far"
  late      | "I mustn't be late."              | "I have somewhere to be"
  tie       | "Nice tie."                       | "You have somewhere to be"
  slippers  | "Comfortable slippers?"           | "You have nothing better"
  narrow    | "It's narrow here."               | "I'm no good"
  silence   | "..."                             | "you'll crack"
  ram       | "How's the ram?"                  | "the ram, a noise"
  ditch     | "That was a deep ditch."          | "the ditch, a noise"
  owed      | "One good turn deserves another." | "You owe me, raking up"
  owing     | "I owe you."                      | "I owe you, raking up"
  reversal  | "I backed up last time."          | "backing up in, a noise"
  any_load  | "Never mind your load."           | "care about your, won't wait, You can't reverse with, You could reverse in"
  any_gate  | "The gate is nothing."            | "care how far, Your gate is too far, right behind you"
  any_hill  | "The hill's nothing."             | "care about your hill, that hill"
  any_cab   | "Never mind the cab."             | "no cab"
  any_tie   | "Never mind the tie."             | "care where, a noise"
  any_rain  | "Never mind the rain."            | "care about your, in the rain, no cab"
  any_fog   | "Don't worry about the fog."      | "bad light"
  vague     | "It can wait."                    | "a noise"
  his_time  | "You can wait."                   | "care where, You have nothing better"
  unsay     | "I take that back."               | "I wish I hadn't, a noise"
  chat      | "How's the wife?"                 | "a noise"
  offer     | "After you."                      | "I'll back up"
  demand    | "Back up!"                        | "in a barn"
}

// Joins up wrapped rows, and returns the lines of the output.
fn unwrapped(output: Str) -> List<Text> {
  output.replace("\n         ", " ").lines().map(line => line.words().list().join(" "))
}

// Reads "3 to you", "2 to him" or "level".
fn signed(score: Str) -> Int {
  if score.starts_with("level") { return 0 }

  [number, _, whom, ..] = score.words().list() else panic("not a score")
  (number.to_int() else panic("not a number")) * if whom.starts_with("you") { 1 } else { -1 }
}

fn after(line: Str, marker: Str) -> Str? { line.cut_text(marker).1 }

fn check_meeting(printed: Str) {
  (live, some(reprint)) = printed.cut_text("--- What was meant") else panic("no reprint")
  lines = unwrapped(reprint)

  // He is quoted as he spoke, and every line has a translation under it.
  expect unwrapped(live).filter(line => line.starts_with("Thwaite: "))
    == lines.filter(line => line.starts_with("Thwaite: "))
  for at, line in lines {
    if line.starts_with("Thwaite: ") or line.starts_with("You: ") {
      expect lines[at + 1].starts_with("= ")
    }
  }

  // The translations' scores are all that went into his reckoning, and that decided who backed up.
  reckoning = lines.first_where(line => line.starts_with("His reckoning")) else panic("none")
  var lead = 0
  for ground in ["hurry", "reversing", "debt"] {
    sum = lines.filter_map(line => after(line, "[{ground}: ").map(signed)).sum()
    expect after(reckoning, " {ground} ").map(signed) == sum
    lead += sum
  }

  if live.contains("Thwaite backs up") { expect lead > 0 }
  if live.contains("You back up to the orchard") { expect lead <= 0 }

  // What he's seen to do is what his last line meant.
  last_word = lines.last_where(line => line.starts_with("= ")) else panic("nothing was said")
  expect live.contains("Thwaite backs up") == last_word.contains("I'll back up")
  expect live.contains("You back up to the orchard") == last_word.contains("Back you go")
  expect live.contains("You back up handsomely") == last_word.contains("now I owe you")
  expect live.contains("He switches off") == last_word.contains("You asked")

  check_reassurances(lines.filter(line => line.starts_with("= ")))
  check_slips(lines)

  scene = live.words().list().join(" ")
  for at, line in lines {
    if line.starts_with("Thwaite: ") { expect can_be_seen(lines[at + 1], scene) }
  }
}

// The translations take turns, and his comes first.
fn check_reassurances(meant: [Text]) {
  var used = [0, 0], previous = 0
  for at, line in meant {
    if line == "= I am making a noise." or line == "= So am I." { continue }
    if line.starts_with("= I wish I hadn't") or line == "= I heard every word." { continue }

    if line.starts_with("= I don't care") {
      used[at % 2] += 1
      excuse = meant[previous]
      expect previous % 2 != at % 2 and answers(line, excuse)

      (mine, its) = if at % 2 == 1 { ("to you]", "to him]") } else { ("to him]", "to you]") }
      expect line.ends_with(mine) and after(line, "[")?.replace(mine, its) == after(excuse, "[")
    }

    previous = at
  }

  expect used[0] <= 2 and used[1] <= 2
}

// The first try at taking back a remark that cost points returns them, and any other is small talk.
fn check_slips(reprint: [Text]) {
  var latest = "", remarks = 0, has_taken_back = false
  for at, line in reprint {
    if not line.starts_with("You: ") { continue }

    (meant, reply) = (reprint[at + 1], reprint[at + 4])
    is_trying = line == "You: \"{Typed.unsay.words}\""
    if is_trying and latest.ends_with("to him]") and not has_taken_back {
      cost = after(latest, "[") else panic("no score")
      expect meant == "= I wish I hadn't said that. [{cost.replace("to him", "to you")}"
      expect reply == "= I heard every word."
      has_taken_back = true
    } else if is_trying or meant == "= I am making a noise." {
      expect meant == "= I am making a noise." and reply == "= So am I."
    } else {
      latest = meant
      remarks += 1
    }
  }

  expect remarks <= 8
}

// Whether the excuse is the speaker's own, has just counted, and is what the reassurance names.
fn answers(reassurance: Str, excuse: Str) -> Bool {
  if reassurance.contains("no cab") { return excuse.starts_with("= I have no cab") }
  if reassurance.contains("have to be") { return excuse.starts_with("= I have somewhere") }
  if reassurance.contains("your gate") { return excuse.starts_with("= My gate is too far") }
  if reassurance.contains("your hill") { return excuse.starts_with("= I can't be expected") }
  if reassurance.contains("bad light") { return excuse.starts_with("= I can't reverse all") }
  if reassurance.contains("you reverse") { return excuse.starts_with("= I'm no good") }

  noun = noun_after(reassurance, "about your ") else return false
  excuse.starts_with("= My {noun} ") or excuse.starts_with("= I can't reverse with the {noun} ")
}

fn yards_to(gate: Str, scene: Str) -> Int {
  after(scene, "The {gate} gate is ")?.words().first()?.to_int() else panic("no distance")
}

// Whether the description of the lane bears out one of his translations.
fn can_be_seen(meant: Str, scene: Str) -> Bool {
  (yours, some(rest)) = scene.cut_text("Thwaite has ") else panic("he isn't described")
  his = rest.cut_text("He owes you for").0
  if meant.starts_with("= I don't care") {
    if meant.contains("no cab") { return yours.contains("no cab") }
    if meant.contains("your hill") { return yours.contains("steep hill") }
    if meant.contains("how far") { return yards_to("orchard", yours) >= 100 }
    if meant.contains("bad light") { return yards_to("orchard", yours) > yards_to("chapel", his) }
    return noun_after(meant, "about your ").map(noun => yours.contains(noun)) else true
  }

  if meant.contains("no cab") { return his.contains("no cab") }
  if meant.contains("that hill") { return his.contains("steep hill") }
  if meant.contains("somewhere to be") { return his.contains("a tie") }
  if meant.contains("too far") { return yards_to("chapel", his) >= 100 }
  if meant.contains("right behind") { return yards_to("orchard", yours) < 100 }
  if meant.contains("bad light") { return yards_to("chapel", his) > yards_to("orchard", yours) }
  if noun_after(meant, "with only the ") is some(noun) { return yours.contains(noun) }
  if noun_after(meant, "= My ") is some(noun) { return his.contains(noun) }
  if noun_after(meant, "reverse with the ") is some(noun) { return his.contains(noun) }

  true
}

fn noun_after(line: Str, marker: Str) -> Str? {
  after(line, marker)?.words().first()?.trim_suffix(".")
}

// Every line that was typed is reprinted in order, above a translation that fits it.
fn check_player(meetings: [Str], typed: [Typed]) {
  var next = 0
  for printed in meetings {
    lines = unwrapped(printed)
    for at, line in lines {
      if not line.starts_with("You: ") { continue }

      expect line == "You: \"{typed[next].words}\""
      expect typed[next].gists.split_text(", ").any(gist => lines[at + 1].contains(gist))
      next += 1
    }

    next += 1  // This line answers "Press Enter".
  }
}

fn check_favors(output: Str) {
  var called = List<Text>(), owed = 2, owing = 3
  for line in unwrapped(output) {
    if line.starts_with("= You didn't have to") { owed += 1 }
    if (after(line, "= You owe me for ") else after(line, "= I owe you for ")) is some(rest) {
      (favor, some(score)) = rest.cut_text(". [debt: ") else panic("a favor with no score")
      expect not called.has(favor)
      called.push(favor)
      if signed(score) > 0 { owed -= 1 } else { owing -= 1 }
    }

    if after(line, "by your tally: ") is some(mine) { expect mine == "owed {owed}, owing {owing}." }
    if after(line, "by his tally: ") is some(his) { expect his == "owed {owing}, owing {owed}." }
  }
}

// Each meeting lists the favors that the last one did, without those that were called in, and with
// any that was earned.
fn check_lists(meetings: [Str]) {
  var owed = listed(meetings[0], "He owes you for: ")
  var owing = listed(meetings[0], "You owe him for: ")
  for at, printed in meetings {
    expect listed(printed, "He owes you for: ") == owed
    expect listed(printed, "You owe him for: ") == owing
    for line in unwrapped(printed) {
      rest = after(line, "= You owe me for ") else after(line, "= I owe you for ") else continue
      (favor, some(score)) = rest.cut_text(". [debt: ") else panic("a favor with no score")
      edit list = if signed(score) > 0 { owed } else { owing }
      _ = list.remove(list.find(favor) else panic("a favor that wasn't listed"))
    }

    if printed.contains("You back up handsomely") {
      owed.push("backing up in {["April", "July", "September", "December"][at]}")
    }
  }
}

fn listed(printed: Str, heading: Str) -> List<Text> {
  lines = unwrapped(printed)
  favors = lines.filter_map(line => after(line, heading)).first() else panic("no list")
  favors.trim_suffix(".")
    .split_text("; ")
    .filter(favor => favor != "nothing")
    .map(favor => copy favor)
}

// Plays the lines, and then talks of favors until the year is out.
fn check_year(seed: u32, typed: [Typed]) {
  var all = copy typed
  for _ in 0..18 { all.extend([Typed.owing, :owed]) }

  game = run_command("--seed {seed}", input: all.map(line => "{line.words}\n").join(""))
  expect game.exit_code == 0 and game.stdout.contains("--- The year")

  parts = game.stdout.split_text("You meet Thwaite")
  meetings = parts[1..]
  expect meetings.size == 4
  for printed in meetings { check_meeting(printed) }
  check_player(meetings, all)
  check_favors(game.stdout)
  check_lists(meetings)
}

test "the printed year keeps the rules" (seed: u32, typed: List<Typed>) with scenarios {
  scenarios.run(main.main, autostart: false, () => check_year(seed, typed))
}

// Generated lists are short, and soon make an offer or a demand.
test "and so does a year of long arguments" with scenarios {
  var rng = random.new(1)
  sideways = Typed.all.filter(line => line is not (:offer | :demand))
  scenarios.run(
    main.main,
    autostart: false,
    () => for seed in 0..40 {
      check_year(u32(seed), List.filled_by(40, _ => sideways[rng.below(sideways.size)]))
    },
  )
}

test "and a year in which I try to take back one line in three" with scenarios {
  var rng = random.new(2)
  sideways = Typed.all.filter(line => line is not (:offer | :demand))
  scenarios.run(
    main.main,
    autostart: false,
    () => for seed in 0..40 {
      check_year(
        u32(seed),
        List.filled_by(40, _ => if rng.below(3) == 0 {
          Typed.unsay
        } else {
          sideways[rng.below(sideways.size)]
        }),
      )
    },
  )
}
