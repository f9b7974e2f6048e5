// A game: four meetings, and what carries over from each to the next.
import random
import ./favors { Deed, Favor, Ledger }
import ./lane { Errand, Lane, Season, Side }
import ./meanings { Ending }
import ./meeting { Line, Meeting, times_called, times_counted }
import ./remarks { Reading }

pub data Outcome {
  errand: Errand?,
  ending: Ending,
  has_bluffed: Bool,  // The player had nowhere to be, and Thwaite believed otherwise.
}

pub fn Outcome.is_through(self) -> Bool { @ending.reverser is :neighbor }

// A year can't be copied, so there's no going back to a ledger from before a favor was spent.
pub unique type Year {
  pub readonly ledger: Ledger,
  pub readonly meeting: Meeting,  // The one that's going on, or the last once the year is over.
  pub readonly outcomes: List<Outcome>,
  lanes: List<Lane>,
  seed: u32,
  earlier_lines: ProofOnly<List<Line>> = proof_only([]),  // From the meetings before this one.
}
  // No favor is called in twice, by either farmer, all year.
  claim every deed: Deed { times_called(@transcript(), deed) <= 1 }

  // A favor is spent just when some line has called it in.
  claim every deed: Deed {
    times_called(@transcript(), deed) == if @ledger.spent.has(deed) { 1 } else { 0 }
  }

  // Thwaite never sits on while 5 behind, so taking back the next excuse always saves him.
  claim if @meeting.ending is none { @meeting.mind.lead() < 5 }
  claim if @meeting.ending is none { @meeting.mind.is_at_rest() }

  // No line drops out of that count, or is revised, when one meeting gives way to the next.
  claim every method { continues(@transcript(), (old self).transcript()) }

// Every line that has been said this year.
spec fn Year.transcript(self) -> [Line] { @earlier_lines + @meeting.lines }

spec fn continues(lines: [Line], earlier: [Line]) -> Bool {
  lines.size >= earlier.size and lines[..earlier.size] == earlier
}

// The player has an errand on three days. The free one is never the last, so that a favor that's
// earned on it can be spent.
pub fn Year.new(seed: u32) -> Year {
  claim result.outcomes.is_empty() and result.ledger.spent.is_empty()
  claim result.meeting.mind.lead() == 0 and not result.meeting.mind.is_wary

  var rng = random.new(seed)
  ledger = favors.draw(edit rng)
  errands = rng.sample(Errand.all, Season.all.size)
  free_day = rng.below(Season.all.size - 1)
  var lanes = List<Lane>()
  for day, season in Season.all {
    lanes.push(lane.draw(edit rng, season, if day == free_day { none } else { errands[day] }))
  }

  Year { ledger, meeting: meeting_after([], lanes[0], seed), outcomes: [], lanes, seed }
}

fn meeting_after(outcomes: [Outcome], scene: Lane, seed: u32) -> Meeting {
  Meeting.new(
    scene,
    is_wary: outcomes.any(outcome => outcome.has_bluffed),
    has_grudge: outcomes.any(outcome => outcome.ending is :is_offended),
    variety: seed +% u32(outcomes.size),
  )
}

pub fn Year.is_over(self) -> Bool { @outcomes.size == @lanes.size }

// Adds the player's line and Thwaite's reply to the meeting that's going on.
pub fn Year.exchange(edit self, words: Str, reading: Reading) {
  require @meeting.ending is none
  claim @meeting.lines.size == (old self).meeting.lines.size + 2 and @meeting.heard().words == words
  claim @meeting.heard().meaning == (old self).meeting.mind.hear(reading, (old self).ledger)
  claim identical(@ledger.doers, (old self).ledger.doers) and @outcomes == (old self).outcomes

  @meeting.exchange(words, reading, edit @ledger)
}

table reversal(season: Season) -> Deed {
  :april     => :april_reversal
  :july      => :july_reversal
  :september => :september_reversal
  :december  => :december_reversal
}

// Settles a meeting that has ended, and begins the next if there is one.
pub fn Year.close(edit self) -> Outcome {
  require not @is_over()
  claim @outcomes == (old self).outcomes + [result] and (old self).meeting.ending == result.ending

  // Backing up handsomely earns the player a favor, and nothing else changes who owes whom.
  spec earned = reversal((old self).meeting.mind.lane.season)
  claim identical(@ledger.spent, (old self).ledger.spent)
  claim every deed: Deed {
    @ledger.doers.get(deed)
      == if result.ending is :is_obliged and deed == earned {
        some(Side.player)
      } else {
        (old self).ledger.doers.get(deed)
      }
  }

  // It's a bluff just when he believed in the player's hurry on the free day, and then he's wary.
  claim result.errand == (old self).meeting.mind.lane.player.errand
  claim result.has_bluffed
    == (result.errand is none and times_counted((old self).meeting.lines, :player, :busy) > 0)
  claim if @outcomes.size < @lanes.size {
    @meeting.mind.is_wary == @outcomes.any(past => past.has_bluffed)
  }

  // He starts every later meeting 2 ahead if the player has ever asked outright, and level if not.
  claim if @outcomes.size < @lanes.size {
    @meeting.mind.lead() == if @outcomes.any(past => past.ending is :is_offended) { -2 } else { 0 }
  }

  ending = @meeting.ending else panic("only a finished meeting is closed")
  scene = @meeting.mind.lane
  if ending is :is_obliged {
    @ledger.record(Favor { deed: reversal(scene.season), by: :player })
  }

  errand = scene.player.errand
  has_claimed_hurry =
    @meeting.mind.raised.any(hint => hint.about is :player and hint.reason is :busy)
  outcome = Outcome { errand, ending, has_bluffed: errand is none and has_claimed_hurry }
  @outcomes.push(outcome)
  if @lanes.get(@outcomes.size) is some(next) {
    @earlier_lines = proof_only(@transcript())
    @meeting = meeting_after(@outcomes, next, @seed)
  }

  outcome
}
