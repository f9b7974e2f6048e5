// Puts what Thwaite means into the words that he actually says.
import ./favors { Deed }
import ./hints { Excuse, Hint }
import ./lane { Load }
import ./meanings { Ending, Meaning }

// The meanings that his wordings fit. They don't look at whom a hint is about or who did a favor,
// so for one that helped the player they'd say the opposite of its translation.
pub spec fn has_words_for(meaning: Meaning) -> Bool {
  match meaning {
    :hints(hint) => (hint.about is :neighbor) == hint.reason.excuses
    :reassures(excuse) => excuse.about is :player
    :calls_in(favor) => favor.by is :neighbor
    :nothing | :stands_firm | :bears_grudge | :stalls | :lets_it_pass | :ends(_) => true
    :repeats(_) | :fibs(_) | :harps_on(_) | :retracts(_) | :waits | :demands | :offers => false
  }
}

// `turn` picks among the ways that he has of saying the same thing.
pub fn say(meaning: Meaning, turn: Size) -> Text {
  proved require has_words_for(meaning)
  claim never panics
  claim phrasings(meaning).has(result)

  ways = phrasings(meaning)
  ways[turn % ways.size]
}

pub fn phrasings(meaning: Meaning) -> List<Text> {
  match meaning {
    :hints(hint) => hinting(hint)
    :reassures(excuse) => [soothing(excuse)]
    :calls_in(favor) => [reminiscing(favor.deed)]
    :nothing => ["Ah.", "Mm.", "So they say.", "There's that.", "Happen."]
    :stands_firm => ["Now then.", "Well, here we are.", "Fancy.", "They don't get any wider."]
    :bears_grudge => ["Now then. Still speaking your mind?", "Ah. It's the plain speaker."]
    :stalls => [
      "My father once sat in this lane for two days.",
      "There's a wren in that hedge. I've been following her progress.",
      "She's packed me two lots of sandwiches, I see.",
      "That's a hawthorn, that. Slow grower. You can almost watch it.",
      "I don't suppose I've ever really looked at this bit of lane.",
    ]
    :lets_it_pass => ["I never caught it, over the engine."]
    :ends(ending) => parting(ending)
    :repeats(_) | :fibs(_) | :harps_on(_) | :retracts(_) | :waits | :demands | :offers => {
      panic("only the player is taken to mean this")
    }
  }
}

// He only drops hints that help him, so an excuse is his own and anything else is about the player.
fn hinting(hint: Hint) -> List<Text> {
  noun = hint.load.noun
  match hint.reason {
    :restless | :awkward => [of_his_load(hint.load)]
    :threatened => [of_the_sky(hint.load)]
    :exposed => [
      "Must be a different sort of weather altogether, in a cab.",
      "I did look at one with a cab. But then you'd never know what the weather was doing to you.",
    ]
    :busy => [
      "I don't generally wear a tie.",
      "Was that the church clock? No. It'll have gone already.",
    ]
    :idle | :basking => ["It does me good to see somebody with time to enjoy the day."]
    :nimble => [
      "Just the {noun} today, then. That must feel like a holiday.",
      "Nippy little outfit, that, with only the {noun}. I expect it goes anywhere.",
    ]
    :far_gate => [
      "I passed the chapel gate, oh, it seems like last week.",
      "You can't even see the chapel from here. My mother used to take sandwiches.",
    ]
    :near_gate => [
      "They've made a lovely job of that orchard gate. So wide.",
      "I can count the hinges on the orchard gate from here. Two.",
    ]
    :uphill => [
      "Old Metcalfe tried this hill backward once. It was a nice service.",
      "You don't notice how steep it is, coming down.",
    ]
    :blind => [
      "Things do loom up, behind, when it's at all murky.",
      "I had a mirror on this side once. Not that it was any use in a mist.",
    ]
    :clumsy => ["I never had the neck for reversing."]
    :skilled => [
      "They still talk about your reversing, you know, at the county show.",
      "Your father could go backward through a keyhole. They say it runs in families.",
    ]
  }
}

table of_his_load(load: Load) -> Str {
  :lambs  => "Hark at them. You'd think lambs could tell the time."
  :ewes   => "That ewe at the front has nearly worked out the bolt."
  :milk   => "I never set out to make cheese, but there's always a market."
  :geese  => "They were quite nice geese when we set off."
  :hay    => "I'm told there's a lane behind this hay. I've not seen it since breakfast."
  :barley => "Five tons, that barley. It only knows the one direction."
  :straw  => "It's a good rope, that. It was my grandfather's."
  :muck   => "Funny thing about this spreader. In reverse, it spreads."
  :logs   => "That axle has a mind of its own, and it's fond of hedges."
  :seed   => "It's a lot of seed, when you count them."
  :dog    => "The dog likes to see where he's going."
}

fn of_the_sky(load: Load) -> Text {
  match load.fears {
    some(:rain) => "Was that a spot of rain? Not that it matters. It's only {load.noun}."
    some(:heat) => "It gets warm between these hedges. I dare say the {load.noun} won't mind."
    some(:cold) => "There's a nip in the air. You notice it more, I believe, if you're {load.noun}."
    else => "Bit of a breeze. I set off with more {load.noun} than this."
  }
}

fn soothing(excuse: Excuse) -> Text {
  noun = excuse.load.noun
  match excuse.reason {
    :restless | :threatened => "It's wonderful what {noun} will put up with."
    :awkward => "There's nothing follows a tractor as nicely as {noun}."
    :exposed => "It's given you a lovely color, all that fresh air."
    :busy => "They're never on time themselves, these people."
    :far_gate => "It's a pretty stretch, as far as the orchard. It's over too soon."
    :uphill => "My mother always called that the flat bit."
    :blind => "Your family always did have eyes like owls."
    :clumsy => "It's a rare thing, modesty, in a driver of your class."
    :idle | :basking | :nimble | :near_gate | :skilled => panic("not an excuse")
  }
}

table reminiscing(deed: Deed) -> Str {
  :ram     => "You've some lambs with a look of my old ram about them. It's nice to see."
  :baler   => "That baler's never made the same noise since it came home. Not that I listen."
  :ladder  => "I was going to do my gutters, and then I thought, now where's that ladder?"
  :ditch   => "That ditch has grown over nicely. You'd hardly know you'd been in it."
  :calving => "How's that calf? I often think of her, when I'm awake at three."
  :wedding => "We're still finding confetti in the meadow. The cows don't complain."
  :chimney => "Chimney drawing well? My eyebrows are nearly back."
  :april_reversal or :july_reversal or :september_reversal or :december_reversal =>
    "I know this lane so well from both directions."
}

fn parting(ending: Ending) -> List<Text> {
  match ending {
    :gives_way => [
      "Do you know, I believe I dropped a glove by the chapel.",
      "I've been meaning to have another look at that chapel.",
      "It does the gearbox good to run the other way now and then.",
    ]
    :prevails => [
      "Well, I mustn't keep you.",
      "They say the orchard's worth a look, this time of year.",
    ]
    :is_obliged => ["Well, there was no need for that.", "Oh, were you wanting the lane as well?"]
    :is_offended => ["I knew your mother.", "I expect that's how they talk in town."]
  }
}
