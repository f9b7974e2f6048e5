// Reprints a conversation with the blunt meaning under every line. A translation is made from the
// line's own meaning and nothing else, so that hindsight can't change it.
import ./favors { Favor }
import ./hints { Excuse, Hint }
import ./lane { Side, Weather }
import ./meanings { Ending, Meaning }
import ./meeting { Line }
import ./mind { Mind }
import ./page

const equals = "       = "

pub fn reprint(lines: [Line]) -> Text { lines.map(with_translation).join("\n\n") }

fn with_translation(line: Line) -> Text {
  name = if line.speaker is :player { "    You: " } else { "Thwaite: " }
  spoken = page.hanging(name, "\"{line.words}\"")
  meant = blunt(line.speaker, line.meaning)
  effect = line.meaning.effect() else return "{spoken}\n{page.hanging(equals, meant)}"
  score = "[{effect.ground.name}: {points(effect.points)}]"
  "{spoken}\n{page.tagged(equals, meant, score)}"
}

fn blunt(speaker: Side, meaning: Meaning) -> Text {
  match meaning {
    :hints(hint) => spelled_out(speaker, hint)
    :reassures(excuse) => "I don't care {dismissed(excuse)}."
    :calls_in(favor) => "{debt(speaker, favor)}."
    :nothing => if speaker is :player { "I am making a noise." } else { "So am I." }
    :repeats(hint) => "As has been mentioned: {spelled_out(speaker, hint)}"
    :fibs(hint) => "I hope you're fool enough to believe this: {spelled_out(speaker, hint)}"
    :harps_on(favor) => "I'm raking up {favor.deed.title}, which was settled."
    :retracts(_) => "I wish I hadn't said that."
    :waits => "I'm hoping that you'll crack."
    :demands => "Back up. I was raised in a barn."
    :offers => "I'll back up."
    :stands_firm => "I am not backing up."
    :bears_grudge => "I am not backing up, and I haven't forgotten that you asked outright."
    :stalls => "I can sit here longer than you can."
    :lets_it_pass => "I heard every word."
    :ends(ending) => last_word(ending)
  }
}

table last_word(ending: Ending) -> Str {
  :gives_way   => "You win, damn you. I'll back up."
  :prevails    => "You haven't made your case. Back you go."
  :is_obliged  => "You didn't have to, and now I owe you. Blast."
  :is_offended => "You asked. Out loud. I will rust here before I move."
}

fn debt(speaker: Side, favor: Favor) -> Text {
  "{if favor.by == speaker { "You owe me" } else { "I owe you" }} for {favor.deed.title}"
}

fn spelled_out(speaker: Side, hint: Hint) -> Text {
  (i, im, my, me) = if hint.about == speaker {
    ("I", "I'm", "My", "me")
  } else {
    ("You", "You're", "Your", "you")
  }

  noun = hint.load.noun
  match hint.reason {
    :restless => "{my} {noun} won't wait. {im} in more of a hurry."
    :threatened => "{my} {noun} will suffer in {peril(hint.load.fears)}. {im} in more of a hurry."
    :exposed => "{i} have no cab. {i} need to get home first."
    :busy => "{i} have somewhere to be. {im} in more of a hurry."
    :idle => "{i} have nothing better to do than reverse."
    :basking => "{im} enjoying this. {i} have all day to reverse in."
    :awkward => "{i} can't reverse with the {noun} on."
    :nimble => "{i} could reverse in a moment, with only the {noun}."
    :far_gate => "{my} gate is too far back to reverse to."
    :near_gate => "There's a gate right behind {me}. {i} could be in it by now."
    :uphill => "{i} can't be expected to reverse up that hill."
    :blind => "{i} can't reverse all that way in bad light."
    :clumsy => "{im} no good at reversing."
    :skilled => "{im} the better reverser, so it falls to {me}."
  }
}

fn dismissed(excuse: Excuse) -> Text {
  match excuse.reason {
    :restless | :threatened | :awkward => "about your {excuse.load.noun}"
    :exposed => "that you have no cab"
    :busy => "where you have to be"
    :far_gate => "how far back your gate is"
    :uphill => "about your hill"
    :blind => "about your bad light"
    :clumsy => "how badly you reverse"
    :idle | :basking | :nimble | :near_gate | :skilled => panic("not an excuse")
  }
}

fn peril(weather: Weather?) -> Text {
  if weather is some(kind) { "the {kind.name}" } else { "this weather" }
}

fn points(toward_player: Int) -> Text {
  if toward_player == 0 { return "level" }

  "{toward_player.abs()} to {if toward_player > 0 { "you" } else { "him" }}"
}

// Where the three questions stood in Thwaite's mind at the end.
pub fn reckoning(mind: Mind) -> Text {
  parts = "hurry {points(mind.hurry)}, reversing {points(mind.reversing)}, debt {points(mind.debt)}"
  page.tagged("His reckoning: ", "{parts}.", "In all, {points(mind.lead())}.")
}
