// The aunt's notebook, and how she adds an evening to it. Nothing here can see the child's ride.
import ./clay { Track }
import ./errands { Errand, Theory }
import ./evidence { Evidence, kept_from }
import ./reconstruction { Leaning, explains, reconstruct }
import ./ride { Ride }

// A child who's caught fibbing in the week before a birthday is presumed to be planning a party.
pub type Clue = errand(Errand) | fib

pub fn Clue.theory(self) -> Theory? {
  match self {
    :errand(errand) => errand.theory
    :fib => Theory.party
  }
}

pub fn contradicts(track: Track, theory: Theory) -> Bool {
  track.vehicle == :bicycle and theory.shunned == track.lane
}

// A theory that has been struck out stays so for the rest of the week.
pub data Notebook { clues: List<Clue> = [], struck_out: List<Theory> = [] }

pub fn Notebook.support(self, theory: Theory) -> Int {
  @clues.count(clue => clue.theory() == theory)
}

pub fn Notebook.keeps(self, theory: Theory) -> Bool {
  @support(theory) > 0 and not @struck_out.has(theory)
}

// The theory that she believes. It has the most clues, and the party wins any tie.
pub fn Notebook.favorite(self) -> Theory? {
  claim if result is some(theory) { @keeps(theory) }
  claim every other: Theory {
    if @keeps(other) {
      result is some(theory) and @support(other) <= @support(theory)
    }
  }

  claim if result is some(theory) and theory != :party and @keeps(:party) {
    @support(theory) > @support(:party)
  }

  var best: Theory? = none, most = 0
  for theory in Theory.all {
    if @keeps(theory) and @support(theory) > most { (best, most) = (theory, @support(theory)) }
  }

  best
}

fn Notebook.strike_out(edit self, tracks: [Track]) {
  claim every theory: Theory {
    if @keeps(theory) {
      every track in tracks { not contradicts(track, theory) }
    }
  }

  @struck_out += Theory.all.filter(
    theory => @keeps(theory) and tracks.any(track => contradicts(track, theory))
  )
}

fn Notebook.leaning(self) -> Leaning {
  Leaning { favorite: @favorite(), noted: Errand.all.filter(errand => @clues.has(:errand(errand))) }
}

// What she made of anything that the child said at supper.
pub type Story = untold | believed(Errand) | disproved(Errand)

pub data Reading {
  evidence: Evidence,
  story: Story,
  account: Ride,
  before: Notebook,
  after: Notebook,
}

pub fn read_lanes(before: Notebook, evidence: Evidence, told: Errand?) -> Reading {
  claim result.evidence == evidence
  claim explains(result.account, evidence)

  // She never keeps a theory that a visible track contradicts.
  claim every theory: Theory {
    if result.after.keeps(theory) {
      every track in evidence.tracks { track.vehicle != :bicycle or theory.shunned != track.lane }
    }
  }

  // Nor does she ever take one back up, or drop one without such a track.
  claim every theory in before.struck_out { result.after.struck_out.has(theory) }
  claim every theory in result.after.struck_out {
    before.struck_out.has(theory) or evidence.tracks.any(track => contradicts(track, theory))
  }

  // A theory that today's tracks contradict mustn't color how she reads them.
  var after = before
  after.strike_out(evidence.tracks)

  (story, account) = weigh_story(evidence, after.leaning(), told)
  if story is :disproved(_) { after.clues.push(:fib) }
  for errand in account.rider.taken {
    is_new = errand.theory is not none and not after.clues.has(:errand(errand))
    if is_new and shows_in_clay(errand, account, evidence) { after.clues.push(:errand(errand)) }
  }

  after.strike_out(evidence.tracks)
  Reading { evidence, story, account, before, after }
}

fn weigh_story(evidence: Evidence, leaning: Leaning, told: Errand?) -> (Story, Ride) {
  if told is some(errand) and reconstruct(evidence, leaning, errand) is some(account) {
    return (:believed(errand), account)
  }

  own = reconstruct(evidence, leaning, none) else panic("some ride left these tracks")
  (if told is some(errand) { :disproved(errand) } else { :untold }, own)
}

// Whether a surviving track bears this errand's weight. She writes down nothing on hearsay alone.
pub fn shows_in_clay(errand: Errand, account: Ride, evidence: Evidence) -> Bool {
  account.legs.any(leg => leg.carried.has(errand) and leg.time >= kept_from(evidence.day, leg.lane))
}
