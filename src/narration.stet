// What the player sees while Thwaite talks. It shows what he noticed and roughly how things stand,
// but never what he means.
import ./hints { Hint }
import ./meanings { Ending, Meaning }
import ./meeting { Line, Meeting }
import ./page

pub fn speech(line: Line) -> Text { page.hanging("Thwaite: ", "\"{line.words}\"") }

// Describes the latest exchange, whose first line the player has just typed.
pub fn exchange(meeting: Meeting) -> Text {
  reply = meeting.reply()
  [
    page.paragraph(reaction(meeting.heard().meaning)),
    speech(reply),
    page.paragraph(mood(meeting, reply)),
  ].join("\n")
}

fn reaction(heard: Meaning) -> Text {
  match heard {
    :hints(hint) => {
      verdict = if hint.helps() is :player { "sucks his teeth" } else { "brightens" }
      "He {glance(hint)}, and {verdict}."
    }
    :reassures(_) => "He is reassured, and there is nothing he can do about it."
    :calls_in(favor) if favor.by is :player => "He remembers. You can see it hurt."
    :calls_in(_) => "He is touched that you remember. It saves him bringing it up."
    :repeats(_) => "He nods, as at a hymn that they've already had."
    :fibs(_) => "One of his eyebrows goes up, and stays there."
    :harps_on(_) => "His face closes. That one has been paid."
    :retracts(_) => "He looks at the hedge until it has blown over."
    :waits => "You say nothing. He has heard it said better."
    :demands => "The birds stop singing."
    :offers => "He looks at you sharply."
    else => "He turns it over, and finds nothing underneath."
  }
}

fn glance(hint: Hint) -> Text {
  whose = if hint.about is :player { "your" } else { "his own" }
  match hint.reason {
    :restless | :awkward | :nimble => "considers {whose} {hint.load.noun}"
    :threatened => "looks at the sky, then at {whose} {hint.load.noun}"
    :exposed => "looks at the sky, then at where {whose} cab would be"
    :busy => if hint.about is :player { "checks his watch" } else { "straightens his tie" }
    :idle => if hint.about is :player { "sees how settled you look" } else { "hides his feet" }
    :basking => "notes how much you're enjoying the day"
    :far_gate | :near_gate | :blind => {
      "peers toward the {if hint.about is :player { "orchard" } else { "chapel" }}"
    }
    :uphill => "eyes the hill behind {if hint.about is :player { "you" } else { "him" }}"
    :clumsy | :skilled => "thinks about {whose} driving"
  }
}

fn mood(meeting: Meeting, reply: Line) -> Text {
  if meeting.ending is some(ending) { return departure(ending) }
  if reply.meaning is :nothing {
    return "(Try the weather, a load, a gate, the time or an old favor. Or type help.)"
  }

  "{posture(meeting.mind.lead())} {post_van(meeting.remarks_left)}"
}

fn posture(lead: Int) -> Str {
  if lead >= 3 { return "His hand has strayed to the gear lever." }
  if lead >= 1 { return "He steals a look over his shoulder." }
  if lead == 0 { return "Both engines idle. There is nothing in it." }
  if lead >= -2 { return "He settles a little deeper into his seat." }
  if lead >= -4 { return "He unscrews his flask." }
  "He has poured the tea. Your next remark had better be good."
}

table post_van(remarks_left: Int) -> Str {
  2    => "Far off, you hear the post van."
  1    => "The post van is here. There's time for one more remark."
  else => ""
}

table departure(ending: Ending) -> Str {
  :gives_way   => "Thwaite backs up, all the way to the chapel gate, as if it were his own idea."
  :prevails    => "You back up to the orchard gate. He lifts one finger from the wheel as he passes."
  :is_obliged  => "You back up handsomely. He drives past like a man who has been handed a bill."
  :is_offended => "He switches off his engine. After a long, long time, you back up."
}
