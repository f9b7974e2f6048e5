// These tests run the real main on a simulated machine.
import server/scenarios { becomes_true, run_command, start_command }

fn with_game(scene: fn()) { scenarios.run(main, autostart: false, scene) }

test "a seed deals the same lane again" with scenarios {
  with_game(() => {
    first = run_command("--seed 7")
    expect first.exit_code == 0 and first.stdout.contains("You meet Thwaite")
    expect run_command("--seed 7") == first
    expect run_command("--seed 8") != first
  })
}

test "a seed that isn't a number in range is refused" with scenarios {
  with_game(() => {
    expect run_command("--seed {each("x", "-1", "4294967296")}").exit_code == 2
  })
}

fn play(input: Str) -> Text {
  game = run_command("--seed 7", input: input)
  expect game.exit_code == 0 and game.stderr == ""
  game.stdout
}

test "he answers each line as it's typed, and translates only at the end" with scenarios {
  with_game(() => {
    game = start_command("--seed 7")
    expect becomes_true(1s, () => game.stdout().count("Thwaite: ") == 1)
    game.type_text("Lovely day.\n")
    expect becomes_true(1s, () => game.stdout().count("Thwaite: ") == 2)
    expect game.stdout().ends_with("\n") and not game.stdout().contains(" = ")

    game.type_text("Back up!\n")
    expect becomes_true(1s, () => game.stdout().contains("His reckoning"))
    expect game.stdout().contains("You: \"Lovely day.\"\n       = I'm enjoying this.")
    expect game.stdout().count("\n       = ") == 5
    game.close_input()
    expect game.wait_for_exit(1s) == 0
  })
}

test "commands and blank lines aren't remarks" with scenarios {
  with_game(() => {
    output = play("\nhelp\n  LOOK \nfavors\nquit\nLovely day.\n")
    expect output.count("You can also type") == 2 and output.count("You meet Thwaite") == 2
    expect output.count("He owes you for") == 2
    expect not output.contains("You: ") and output.contains("walk home")
  })
}

test "control characters aren't printed back" with scenarios {
  with_game(() => {
    expect play("\u{1b}[2Jrain\tagain\r\n").contains("You: \"\u{fffd}[2Jrain again\"")
  })
}

test "a year of giving way earns four favors, by both tallies" with scenarios {
  with_game(() => {
    output = play("After you.\n\n".repeat(4))
    expect output.count("--- What was meant") == 4
    expect output.contains("your tally: owed 6, owing 3.\nFavors, by his tally:  owed 3, owing 6.")
    expect output.contains("you kept 0 of your 3 appointments")
  })
}

test "the player can leave between meetings" with scenarios {
  with_game(() => {
    output = play(each("After you.\nquit\n\n", "After you."))
    expect output.ends_with("Press Enter to go on to July, or type quit.\n\n")
  })
}

// Returns the translation under each of the player's lines.
fn translations(seed: Int, said: [Str]) -> List<Text> {
  game = run_command("--seed {seed}", input: said.join("\n"))
  expect game.exit_code == 0 and game.stderr == ""

  lines = game.stdout.replace("\n         ", " ").lines()
  var meant = List<Text>()
  for at, line in lines {
    if line.starts_with("    You: ") { meant.push(lines[at + 1].trim().trim_prefix("= ")) }
  }

  meant
}

test "sideways talk of reversing leaves the meeting open, and plain talk ends it" with scenarios {
  with_game(() => {
    praise = "You're the better reverser, so it falls to you."
    denials = ["I wouldn't dream of asking you to back up.", "I'd never ask you to reverse."]
    expect translations(1, denials)
      == ["{praise} [reversing: 1 to you]", "As has been mentioned: {praise}"]

    asides = ["I went out of my way to lend you that ram.", "It must be hard for you to reverse."]
    expect translations(1, asides) == [
      "You owe me for the loan of the ram. [debt: 2 to you]",
      "You're no good at reversing. [reversing: 1 to him]",
    ]

    excuses = ["I can back up but it'd take an hour.", "I reverse like a drunk.", "I'll back up."]
    expect translations(1, excuses) == [
      "I'm no good at reversing. [reversing: 1 to you]",
      "As has been mentioned: I'm no good at reversing.",
      "I'll back up.",
    ]

    demands = ["I'm not going to wait, I want you to reverse.", "", "Won't you reverse?"]
    barn = "Back up. I was raised in a barn."
    expect translations(1, demands) == [barn, barn]
  })
}

test "a favor is still there after lines that didn't bring it up" with scenarios {
  with_game(() => {
    said = [
      "That's my favourite hedge.",
      "Do you remember my father?",
      "I don't owe you anything.",
      "I owe you nothing.",
      "You owe me.",
    ]

    noise = "I am making a noise."
    expect translations(1, said)
      == [noise, noise, noise, noise, "You owe me for the loan of the ram. [debt: 2 to you]"]
  })
}

test "everyday weather is translated as a hint" with scenarios {
  with_game(() => {
    no_cab = "I have no cab. I need to get home first. [hurry: 2 to you]"
    basking = "I'm enjoying this. I have all day to reverse in."
    expect translations(1, ["It's chucking it down.", "Sun's out.", "The sun's shining."])
      == [no_cab, "{basking} [hurry: 2 to him]", "As has been mentioned: {basking}"]

    lambs = "My lambs will suffer in the cold. I'm in more of a hurry."
    said = ["It's been a dry summer.", "I can't remember a wetter year.", "Rotten day."]
    expect translations(4, said)
      == ["{lambs} [hurry: 3 to you]", no_cab, "As has been mentioned: {lambs}"]
  })
}

test "quoting somebody else doesn't end the meeting" with scenarios {
  with_game(() => {
    said = [
      `"Back up," said Metcalfe.`,
      `Metcalfe shouted, "Back up!"`,
      "Shift, my father called it.",
    ]
    expect translations(1, said) == List.filled(3, copy "I am making a noise.")
  })
}

test "words that only look like an order don't end the meeting" with scenarios {
  with_game(() => {
    said = [
      "Back up the lane, there's a gate.",
      "I can't turn, reverse, or move.",
      "My worst gear: reverse.",
      "Reverse, in this mud!",
    ]
    expect translations(1, said) == [
      "Your gate is too far back to reverse to. [reversing: 1 to him]",
      "I am making a noise.",
      "I'm no good at reversing. [reversing: 1 to you]",
      "I can't be expected to reverse up that hill. [reversing: 1 to you]",
    ]
  })
}

test "an offer with strings attached doesn't give the lane away" with scenarios {
  with_game(() => {
    said = [
      "I'll back up, but only for a fiver.",
      "I'll back up, over my dead body.",
      "I'll back up. If you pay me.",
    ]

    clumsy = "I'm no good at reversing."
    again = "As has been mentioned: {clumsy}"
    expect translations(1, said) == ["{clumsy} [reversing: 1 to you]", again, again]
  })
}

test "owning up to a debt doesn't spend a favor that I'm owed" with scenarios {
  with_game(() => {
    line = each("I do owe you.", "I am indebted to you.", "You've done me a favor.")
    expect translations(1, [line]) == ["I owe you for the loan of the baler. [debt: 2 to him]"]
  })
}

test "a line about something else doesn't spend a favor" with scenarios {
  with_game(() => {
    said = [
      "After you.",
      "",
      "Mind the ditch.",
      "My calves ache.",
      "I reversed over a cat.",
      "You owe me for the baler.",
    ]
    noise = "I am making a noise."
    expect translations(3, said)[1..]
      == [noise, noise, "I'm no good at reversing. [reversing: 1 to you]", noise]
  })
}

test "he doesn't hear the opposite of a line that has a negative in it" with scenarios {
  with_game(() => {
    (line, meant) = each(
      ("Isn't it a lovely day?", "I'm enjoying this."),
      ("It hasn't stopped raining.", "I have no cab."),
      ("I'm not late.", "I have nothing better to do"),
      ("No doubt you're busy.", "You have somewhere to be."),
      ("Isn't it a long way to the orchard?", "My gate is too far back"),
      ("I wouldn't find reversing easy.", "I'm no good at reversing."),
    )
    expect translations(1, [line])[0].starts_with(meant)
  })
}

test "he hears praise of the day, and not praise of something else today" with scenarios {
  with_game(() => {
    expect translations(1, ["Wonderful weather."])[0].starts_with("I'm enjoying this.")
    expect translations(1, ["I'm in a terrible hurry today."])[0].starts_with("I have somewhere")
    expect translations(1, ["Your lambs look fine today."])[0].starts_with("Your lambs won't wait.")
  })
}

test "he doesn't take a remark about one of us to be about the other" with scenarios {
  with_game(() => {
    (line, meant) = each(
      ("I'm afraid that the vet is waiting.", "I have somewhere to be."),
      ("That trailer of mine is heavy.", "I could reverse in a moment"),
      ("That's a long way back to my gate.", "My gate is too far back"),
      ("The chapel gate is nearer than the orchard.", "I hope you're fool enough"),
    )
    expect translations(1, [line])[0].starts_with(meant)
  })
}

test "a word that only starts like one he knows isn't taken for it" with scenarios {
  with_game(() => {
    said = ["I can hardly reverse.", "I'm due at the hotel.", "The heather's out."]
    expect translations(1, said) == [
      "I'm no good at reversing. [reversing: 1 to you]",
      "I have somewhere to be. I'm in more of a hurry. [hurry: 2 to you]",
      "I am making a noise.",
    ]
  })
}

test "a command with capitals or punctuation is still the command" with scenarios {
  with_game(() => {
    said = ["Favors?", "LOOK.", "Help?!", "Any favors?", "Favours...", "Quit.", "Looks like rain."]
    expect translations(1, said) == ["You owe me for the loan of the ram. [debt: 2 to you]"]
    expect play("After you.\nQuit!\nLooks like rain.\n").ends_with("or type quit.\n\n")

    crack = "I'm hoping that you'll crack."
    no_cab = "I have no cab. I need to get home first. [hurry: 2 to you]"
    expect translations(1, ["Wait a minute.", "Look, rain.", "WAIT", "Wait…"])
      == ["I am making a noise.", no_cab, crack, crack]
  })
}

type Keyword = look | favors | favours | help | quit | wait

table Mark | typed: Str {
  stop     | "."
  query    | "?"
  shout    | "!"
  dots     | "…"
  space    | " "
}

// Each bit of `capitals` says whether a letter is one.
fn dressed(word: Keyword, capitals: u8, marks: [Mark]) -> Text {
  var line = ""
  for at, letter in word.name.bytes {
    line.push_char(Char(if ((capitals >> at) & 1) == 1 { letter - 32 } else { letter }))
  }

  line + marks.map(mark => mark.typed).join("")
}

// The line comes at the start, in mid-argument, between meetings and in the next one.
fn game_around(line: Str) -> Text {
  play("{line}\nLooks like rain.\n{line}\nAfter you.\n{line}\n{line}\nYou owe me.\n")
}

test "however a one-word line is dressed, only the reprint of a silence shows it" (
  word: Keyword,
  capitals: u8,
  marks: List<Mark>,
) with scenarios {
  with_game(() => {
    line = dressed(word, capitals, marks)
    plain = game_around(word.name).replace("\"wait\"", "\"{line.trim()}\"")
    expect game_around(line).words().list() == plain.words().list()  // A long line wraps.
  })
}

fn reprint(output: Str) -> Str {
  output.cut_text("--- What was meant").1 else panic("no reprint")
}

test "asking for the list, the scene or the help costs no favor, point or time" with scenarios {
  with_game(() => {
    asking = ["look", "favors", "favours", "help"]
      .flat_map(word => ["{word}", "{word}?", "{word.upper_ascii()}!…", "{word} ..."])
      .join("\n")
    said = ["Looks like rain.", "I mustn't be late.", "You owe me.", "You owe me."]
    expect reprint(play(said.map(line => "{asking}\n{line}\n").join("")))
      == reprint(play(said.join("\n")))
  })
}

test "a line with more words than a command is a remark" with scenarios {
  with_game(() => {
    frame = each("_, Thwaite.", "Oh, _!", "_? _?", "_ 2", "..._")
    line = frame.replace("_", each(Keyword.all).name)
    expect reprint(play(line)).contains("You: \"{line}\"")
    expect not reprint(play(line)).contains("you'll crack")
  })
}

test "a long way back is my own, unless I point at his" with scenarios {
  with_game(() => {
    said = ["It's a long way back.", "The gate is close.", "That's a long way back."]
    [far, near, pointed] = translations(1, said) else panic("not three lines")
    expect far == "My gate is too far back to reverse to. [reversing: 1 to you]"
    expect near.starts_with(
      "I hope you're fool enough to believe this: There's a gate right behind"
    )
    expect pointed == "Your gate is too far back to reverse to. [reversing: 1 to him]"
  })
}

test "a hurry that I wouldn't be in but for the vet is a hurry" with scenarios {
  with_game(() => {
    said = [
      "I wouldn't be in a hurry but for the vet.",
      "I wouldn't be in a hurry if it weren't for the vet.",
      "I'm not in a hurry.",
    ]
    busy = "I have somewhere to be. I'm in more of a hurry."
    expect translations(1, said) == [
      "{busy} [hurry: 2 to you]",
      "As has been mentioned: {busy}",
      "I have nothing better to do than reverse. [hurry: 2 to him]",
    ]
  })
}

test "praise, a comma and the day is praise of the day" with scenarios {
  with_game(() => {
    basking = "I'm enjoying this. I have all day to reverse in."
    expect translations(1, ["Lovely, this rain.", "Lovely, this weather.", "Grand, the day."]) == [
      "I have no cab. I need to get home first. [hurry: 2 to you]",
      "{basking} [hurry: 2 to him]",
      "As has been mentioned: {basking}",
    ]
  })
}

test "an empty trailer is the load of whoever it's said to belong to" with scenarios {
  with_game(() => {
    expect translations(1, ["Your trailer is empty.", "My trailer is empty."]) == [
      "Your lambs won't wait. You're in more of a hurry. [hurry: 2 to him]",
      "I could reverse in a moment, with only the dog. [reversing: 2 to him]",
    ]
  })
}

test "he doesn't give way with his milk still to mention" with scenarios {
  with_game(() => {
    // The first two remarks use up his reassurances.
    said = [
      "I mustn't be late.",
      "I have quite a load on.",
      "Frost tonight.",
      "Deep ditch.",
      "How's the chimney?",
      "Steep hill.",
    ]
    output = run_command("--seed 1808", input: said.join("\n")).stdout
    expect not output.contains("Thwaite backs up")
    expect output.contains("= My milk won't wait. I'm in more of a hurry. [hurry: 2 to him]")
    expect output.contains("In all, 4 to you.")
  })
}

test "he reassures me where he once had to reach for his milk" with scenarios {
  with_game(() => {
    said = "How's the calf?\nDeep ditch.\nI have quite a load on.\nMuddy underfoot.\n"
    output = run_command("--seed 2074", input: said).stdout
    expect not output.contains("Thwaite backs up")
    expect output.contains("= I don't care about your muck. [reversing: 2 to him]")
    expect output.contains("= I don't care about your hill. [reversing: 3 to him]")
    expect output.contains("In all, 2 to you.")
  })
}

const blown_over = """
  He looks at the hedge until it has blown over.
  Thwaite: "I never caught it, over the engine."
  """

// Plays the lines. Returns the translation of each line after a greeting, whoever spoke it, and
// checks that he's seen to be reassured, or to let a slip pass, just when I'm translated so.
fn conversation(seed: Int, said: [Str]) -> List<Text> {
  game = run_command("--seed {seed}", input: said.join("\n"))
  expect game.exit_code == 0 and game.stderr == ""

  lines = game.stdout.replace("\n         ", " ").lines()
  meant = lines.filter_map(line => line.strip_prefix("       = ")).map(line => copy line)
  expect lines.count(line => line == "He is reassured, and there is nothing he can do about it.")
    == meant.count(line => line.starts_with("I don't care") and line.ends_with("to you]"))
  expect game.stdout.count(blown_over) == meant.count(line => line.starts_with("I wish I hadn't"))
  meant.filter(line => line != "I am not backing up.")
}

test "the help shows how to reassure him, and how to take back a slip" with scenarios {
  with_game(() => {
    row = "  reassurance    The hill is nothing.      Name his latest excuse. Only twice."
    next = "  a slip         I take that back.         Straight after. Once a meeting."
    expect play("").contains("no rush.\n{row}\n{next}\n  old favors")
  })
}

test "I can answer two excuses, but not a hint about me or a third" with scenarios {
  with_game(() => {
    said = [
      "Steep hill.",
      "Never mind the dog.",
      "Your lambs can wait.",
      "Never mind the time.",
      "Your lambs can wait.",
    ]
    expect conversation(1, said) == [
      "I can't be expected to reverse up that hill. [reversing: 1 to you]",
      "You could reverse in a moment, with only the dog. [reversing: 2 to him]",
      "As has been mentioned: I could reverse in a moment, with only the dog.",
      "My lambs won't wait. I'm in more of a hurry. [hurry: 2 to him]",
      "I don't care about your lambs. [hurry: 2 to you]",
      "I have somewhere to be. I'm in more of a hurry. [hurry: 2 to him]",
      "I don't care where you have to be. [hurry: 2 to you]",
      "My lambs will suffer in the cold. I'm in more of a hurry. [hurry: 1 to him]",
      "As has been mentioned: Your lambs won't wait. You're in more of a hurry.",
      "You're the better reverser, so it falls to you. [reversing: 1 to him]",
    ]
  })
}

test "small talk and commands don't lose me the chance to answer" with scenarios {
  with_game(() => {
    said = [
      "...",
      "They can wait.",
      "Favors?",
      "Never mind the cab.",
      "The muck will be fine.",
      "The hill is nothing.",
    ]
    expect conversation(2, said) == [
      "I'm hoping that you'll crack.",
      "I have no cab. I need to get home first. [hurry: 2 to him]",
      "I am making a noise.",
      "So am I.",
      "I don't care that you have no cab. [hurry: 2 to you]",
      "I can't reverse with the muck on. [reversing: 2 to him]",
      "I don't care about your muck. [reversing: 2 to you]",
      "I can't be expected to reverse up that hill. [reversing: 1 to him]",
      "As has been mentioned: You can't be expected to reverse up that hill.",
      "I can't reverse all that way in bad light. [reversing: 1 to him]",
    ]
  })
}

test "saying that I can wait is no reassurance, and then it's too late for one" with scenarios {
  with_game(() => {
    said = ["...", "I can wait.", "The straw will be fine."]
    expect conversation(7, said) == [
      "I'm hoping that you'll crack.",
      "I can't reverse with the straw on. [reversing: 2 to him]",
      "I have nothing better to do than reverse. [hurry: 2 to him]",
      "I have somewhere to be. I'm in more of a hurry. [hurry: 2 to him]",
      "As has been mentioned: You can't reverse with the straw on.",
      "You haven't made your case. Back you go.",
    ]
  })
}

test "weather answers the excuse that it would raise, which doesn't count again" with scenarios {
  with_game(() => {
    said = ["...", "Never mind the rain.", "Looks like rain."]
    expect conversation(18, said) == [
      "I'm hoping that you'll crack.",
      "My seed will suffer in the rain. I'm in more of a hurry. [hurry: 3 to him]",
      "I don't care about your seed. [hurry: 3 to you]",
      "I have no cab. I need to get home first. [hurry: 2 to him]",
      "As has been mentioned: Your seed will suffer in the rain. You're in more of a hurry.",
      "I have somewhere to be. I'm in more of a hurry. [hurry: 2 to him]",
    ]
  })
}

test "he takes back two of my excuses, and no more" with scenarios {
  with_game(() => {
    said = ["Muddy underfoot.", "Frost tonight.", "I have quite a load on."]
    expect conversation(4, said) == [
      "I can't be expected to reverse up that hill. [reversing: 3 to you]",
      "I don't care about your hill. [reversing: 3 to him]",
      "My lambs will suffer in the cold. I'm in more of a hurry. [hurry: 3 to you]",
      "I don't care about your lambs. [hurry: 3 to him]",
      "My lambs won't wait. I'm in more of a hurry. [hurry: 2 to you]",
      "There's a gate right behind you. You could be in it by now. [reversing: 2 to him]",
    ]
  })
}

test "he takes back a small excuse to save himself" with scenarios {
  with_game(() => {
    said = ["Muddy underfoot.", "That's a fine load.", "I like the orchard gate."]
    expect conversation(190, said) == [
      "I can't be expected to reverse up that hill. [reversing: 3 to you]",
      "I don't care about your hill. [reversing: 3 to him]",
      "You could reverse in a moment, with only the dog. [reversing: 2 to you]",
      "You're the better reverser, so it falls to you. [reversing: 1 to him]",
      "My gate is too far back to reverse to. [reversing: 1 to you]",
      "I don't care how far back your gate is. [reversing: 1 to him]",
    ]
  })
}

test "my eighth remark can be a reassurance" with scenarios {
  with_game(() => {
    said = [
      "You're good at reversing.",
      "The muck will be fine.",
      "You're in no rush.",
      "Bit of a breeze.",
      "I like the orchard gate.",
      "I have quite a load on.",
      "I'm bad at reversing.",
      "I wouldn't worry about the gate.",
    ]
    expect conversation(2, said) == [
      "You're the better reverser, so it falls to you. [reversing: 1 to you]",
      "I can't reverse with the muck on. [reversing: 2 to him]",
      "I don't care about your muck. [reversing: 2 to you]",
      "I can't be expected to reverse up that hill. [reversing: 1 to him]",
      "You have nothing better to do than reverse. [hurry: 2 to you]",
      "I have no cab. I need to get home first. [hurry: 2 to him]",
      "My straw will suffer in the wind. I'm in more of a hurry. [hurry: 1 to you]",
      "I can't reverse all that way in bad light. [reversing: 1 to him]",
      "My gate is too far back to reverse to. [reversing: 1 to you]",
      "You're the better reverser, so it falls to you. [reversing: 1 to him]",
      "I can't reverse with the straw on. [reversing: 2 to you]",
      "I don't care about your straw. [reversing: 2 to him]",
      "I'm no good at reversing. [reversing: 1 to you]",
      "My gate is too far back to reverse to. [reversing: 1 to him]",
      "I don't care how far back your gate is. [reversing: 1 to you]",
      "You win, damn you. I'll back up.",
    ]
  })
}

test "a bluff that he takes back still makes him wary" with scenarios {
  with_game(() => {
    said = ["I mustn't be late.", "After you.", "", "I mustn't be late."]
    expect conversation(7, said) == [
      "I have somewhere to be. I'm in more of a hurry. [hurry: 2 to you]",
      "I don't care where you have to be. [hurry: 2 to him]",
      "I'll back up.",
      "You didn't have to, and now I owe you. Blast.",
      "I hope you're fool enough to believe this: I have somewhere to be. I'm in more of a hurry. [hurry: 1 to him]",
      "I have no cab. I need to get home first. [hurry: 2 to him]",
    ]
  })
}

test "saying that he can wait answers his hurry, and otherwise says that he's idle" with scenarios {
  with_game(() => {
    idle = "You have nothing better to do than reverse."
    expect conversation(13, ["...", "Your load will be fine.", "You can wait.", "You can wait."])
      == [
        "I'm hoping that you'll crack.",
        "My lambs won't wait. I'm in more of a hurry. [hurry: 2 to him]",
        "I don't care about your lambs. [hurry: 2 to you]",
        "I have somewhere to be. I'm in more of a hurry. [hurry: 2 to him]",
        "I don't care where you have to be. [hurry: 2 to you]",
        "My lambs will suffer in the cold. I'm in more of a hurry. [hurry: 1 to him]",
        "I hope you're fool enough to believe this: {idle} [hurry: 1 to him]",
        "I can't be expected to reverse up that hill. [reversing: 1 to him]",
      ]
    expect conversation(2, ["You can wait."])
      == ["{idle} [hurry: 2 to you]", "I have no cab. I need to get home first. [hurry: 2 to him]"]
  })
}

const lovely_day = "I'm enjoying this. I have all day to reverse in. [hurry: 2 to him]"
const his_lambs = "My lambs won't wait. I'm in more of a hurry. [hurry: 2 to him]"
const his_tie = "I have somewhere to be. I'm in more of a hurry. [hurry: 2 to him]"
const my_dog = "You could reverse in a moment, with only the dog. [reversing: 2 to him]"

test "I get a slip's points back, and he can use what it brought up" with scenarios {
  with_game(() => {
    expect conversation(1, ["That's a fine load.", "I take that back.", "Looks like rain."]) == [
      "Your lambs won't wait. You're in more of a hurry. [hurry: 2 to him]",
      his_tie,
      "I wish I hadn't said that. [hurry: 2 to you]",
      "I heard every word.",
      "I have no cab. I need to get home first. [hurry: 2 to you]",
      his_lambs,
    ]
  })
}

test "I can take it back after small talk and commands, and then reassure him" with scenarios {
  with_game(() => {
    said = ["Lovely day.", "How's the wife?", "look", "I TAKE IT BACK!", "Your lambs can wait."]
    expect conversation(1, said) == [
      lovely_day,
      his_lambs,
      "I am making a noise.",
      "So am I.",
      "I wish I hadn't said that. [hurry: 2 to you]",
      "I heard every word.",
      "I don't care about your lambs. [hurry: 2 to you]",
      his_tie,
    ]
  })
}

test "there's nothing to take back at first, after a good remark or after silence" with scenarios {
  with_game(() => {
    back = "I take that back."
    expect conversation(1, [back, "Looks like rain.", back, "I'm in no hurry.", "...", back]) == [
      "I am making a noise.",
      "So am I.",
      "I have no cab. I need to get home first. [hurry: 2 to you]",
      "I don't care that you have no cab. [hurry: 2 to him]",
      "I am making a noise.",
      "So am I.",
      "I have nothing better to do than reverse. [hurry: 2 to him]",
      his_lambs,
      "I'm hoping that you'll crack.",
      my_dog,
      "I am making a noise.",
      "So am I.",
    ]
  })
}

test "a fib can be taken back, but not twice, and nor can a second slip" with scenarios {
  with_game(() => {
    back = "I take that back."
    said = ["The chapel gate is close.", "i take it back", back, "Lovely day.", back]
    gate = "There's a gate right behind you. You could be in it by now."
    expect conversation(1, said) == [
      "I hope you're fool enough to believe this: {gate} [reversing: 1 to him]",
      my_dog,
      "I wish I hadn't said that. [reversing: 1 to you]",
      "I heard every word.",
      "I am making a noise.",
      "So am I.",
      lovely_day,
      his_lambs,
      "I am making a noise.",
      "So am I.",
    ]
  })
}

test "taking it back leaves me my eighth remark, and works in the next meeting" with scenarios {
  with_game(() => {
    said = [
      "You're good at reversing.",
      "The muck will be fine.",
      "You're in no rush.",
      "Bit of a breeze.",
      "I like the orchard gate.",
      "I have quite a load on.",
      "Lovely day.",
      "I take that back.",
      "I'm bad at reversing.",
      "",
      "Lovely day.",
      "I take that back.",
    ]
    expect conversation(2, said)[12..] == [
      lovely_day,
      "My gate is too far back to reverse to. [reversing: 1 to him]",
      "I wish I hadn't said that. [hurry: 2 to you]",
      "I heard every word.",
      "I'm no good at reversing. [reversing: 1 to you]",
      "You haven't made your case. Back you go.",
      lovely_day,
      "My milk will suffer in the heat. I'm in more of a hurry. [hurry: 3 to him]",
      "I wish I hadn't said that. [hurry: 2 to you]",
      "I heard every word.",
    ]

    output = run_command("--seed 2", input: said.join("\n")).stdout
    expect output.contains(
      "{blown_over}\nHe settles a little deeper into his seat. The post van is here."
    )
    expect output.contains("{blown_over}\nHe unscrews his flask.\n")
  })
}

test "it's too late once the meeting has ended, and a longer line is a remark" with scenarios {
  with_game(() => {
    said = [
      "That's a fine load.",
      "I have quite a load on.",
      "I take that back.",
      "Lovely day.",
      "I take that back. Looks like rain.",
    ]
    expect conversation(1, said) == [
      "Your lambs won't wait. You're in more of a hurry. [hurry: 2 to him]",
      his_tie,
      "I could reverse in a moment, with only the dog. [reversing: 2 to him]",
      "You haven't made your case. Back you go.",
      lovely_day,
      "I have no cab. I need to get home first. [hurry: 2 to him]",
      "My hay will suffer in the rain. I'm in more of a hurry. [hurry: 3 to you]",
      "My milk won't wait. I'm in more of a hurry. [hurry: 2 to him]",
    ]
    expect translations(1, [said[0], said[1], "", said[2]])[2] == "I am making a noise."
  })
}

test "I get back the points of a favor that I owe, but it's still been called in" with scenarios {
  with_game(() => {
    expect translations(1, ["How's the baler?", "I take that back.", "How's the baler?"]) == [
      "I owe you for the loan of the baler. [debt: 2 to him]",
      "I wish I hadn't said that. [debt: 2 to you]",
      "I'm raking up the loan of the baler, which was settled. [debt: 1 to him]",
    ]
  })
}
