// The aunt's notebook, and how she adds an evening to it. Nothing here can see the child's ride.
import ./almanac { Day }
import ./clay { Track }
import ./doubt { Leaning }
import ./errands { Errand, Theory }
import ./evidence { Evidence, five_o_clock, lasts, track_survives }
import ./objection { Objection, objection_to }
import ./reconstruction { Swap, explains, reconstruct, shows_all_that_lasts }
import ./ride { Ride }

// A child who's caught fibbing in the week before a birthday is presumed to be planning a party.
pub type Clue = errand(Errand) | fib

pub fn Clue.theory(self) -> Theory? {
  match self {
    :errand(errand) => errand.theory
    :fib => Theory.party
  }
}

pub fn contradicts(track: Track, theory: Theory) -> Bool {
  track.vehicle == :bicycle and theory.shunned == track.lane
}

// A theory that has been struck out stays so for the rest of the week.
pub data Notebook { clues: List<Clue> = [], struck_out: List<Theory> = [] }

pub fn Notebook.support(self, theory: Theory) -> Int {
  claim result == @clues.count(clue => if clue is :errand(errand) {
    errand.theory == theory
  } else {
    theory == :party
  })

  @clues.count(clue => clue.theory() == theory)
}

pub fn Notebook.keeps(self, theory: Theory) -> Bool {
  claim result == (@clues.any(clue => clue.theory() == theory) and not @struck_out.has(theory))

  @support(theory) > 0 and not @struck_out.has(theory)
}

// The theory that she believes. It has the most clues, and the party wins any tie.
pub fn Notebook.favorite(self) -> Theory? {
  claim if result is some(theory) { @keeps(theory) }
  claim every other: Theory {
    if @keeps(other) {
      result is some(theory) and @support(other) <= @support(theory)
    }
  }

  claim if result is some(theory) and theory != :party and @keeps(:party) {
    @support(theory) > @support(:party)
  }

  var best: Theory? = none, most = 0
  for theory in Theory.all {
    if @keeps(theory) and @support(theory) > most { (best, most) = (theory, @support(theory)) }
  }

  best
}

fn Notebook.strike_out(edit self, tracks: [Track]) {
  claim @clues == old @clues
  claim every theory: Theory {
    @struck_out.has(theory)
      == ((old @struck_out).has(theory)
        or (@support(theory) > 0
          and any track in tracks { track.vehicle == :bicycle and theory.shunned == track.lane }))
  }

  claim every theory: Theory {
    if @keeps(theory) {
      every track in tracks { not contradicts(track, theory) }
    }
  }

  @struck_out += Theory.all.filter(
    theory => @keeps(theory) and tracks.any(track => contradicts(track, theory))
  )
}

fn Notebook.leaning(self) -> Leaning {
  Leaning { favorite: @favorite(), noted: Errand.all.filter(errand => @clues.has(:errand(errand))) }
}

// What she made of anything that the child said at supper.
pub type Story = untold | believed(Errand) | disproved(Errand)

pub data Reading {
  evidence: Evidence,
  story: Story,
  account: Ride,
  before: Notebook,
  after: Notebook,
}

// Her notebook as it lies open at supper. Tonight's clues go in once she has concluded.
pub fn Reading.notebook(self, has_concluded: Bool) -> Notebook {
  spec written = if has_concluded { @after } else { @before }
  claim result.clues == written.clues

  // At no point of the evening does it keep a theory that one of tonight's tracks contradicts.
  claim every theory: Theory {
    if result.keeps(theory) {
      every track in @evidence.tracks { track.vehicle != :bicycle or theory.shunned != track.lane }
    }
  }

  // And it loses no other.
  claim every theory: Theory {
    if written.keeps(theory) and not result.keeps(theory) {
      any track in @evidence.tracks { track.vehicle == :bicycle and theory.shunned == track.lane }
    }
  }

  var notebook = if has_concluded { @after } else { @before }
  notebook.strike_out(@evidence.tracks)
  notebook
}

// Why her account doesn't make this swap.
pub fn Reading.objection(self, swap: Swap) -> Objection {
  told: Errand? = if @story is :believed(errand) { errand } else { none }
  objection_to(swap, @account, @evidence, @notebook(has_concluded: false).leaning(), told)
}

pub fn read_lanes(before: Notebook, evidence: Evidence, told: Errand?) -> Reading {
  claim result.evidence == evidence
  claim explains(result.account, evidence)

  // She never keeps a theory that a visible track contradicts.
  claim every theory: Theory {
    if result.after.keeps(theory) {
      every track in evidence.tracks { track.vehicle != :bicycle or theory.shunned != track.lane }
    }
  }

  // Nor does she ever take one back up, or drop one without such a track, or before its first clue.
  claim every theory in before.struck_out { result.after.struck_out.has(theory) }
  claim every theory in result.after.struck_out {
    before.struck_out.has(theory)
      or (result.after.support(theory) > 0 and any track in evidence.tracks {
        track.vehicle == :bicycle and theory.shunned == track.lane
      })
  }

  // The clues from earlier evenings stay, and tonight's come after them.
  spec added = result.after.clues[before.clues.size..]
  claim result.before == before
  claim result.after.clues.size >= before.clues.size and result.after.clues == before.clues + added

  // She adds the fib that she caught, and each new load of her account that the clay still shows.
  claim added.count(clue => clue == :fib) == if result.story is :disproved(_) { 1 } else { 0 }
  claim every errand: Errand {
    added.count(clue => clue == :errand(errand))
      == if before.is_fresh(errand, result.account, evidence.day) { 1 } else { 0 }
  }

  // So the child is never blamed for a load with no track to show for it, or a story never told.
  claim every errand: Errand {
    if added.has(:errand(errand)) {
      any leg in result.account.legs {
        leg.carried.has(errand) and evidence.tracks.has(leg.track())
      }
    }
  }

  claim match result.story {
    :untold => told is none
    :believed(errand) => told == errand and result.account.rider.taken.has(errand)
    :disproved(errand) => told == errand
  }

  // A theory that today's tracks contradict mustn't color how she reads them.
  var after = before
  after.strike_out(evidence.tracks)

  (story, account) = weigh_story(evidence, after.leaning(), told)
  prove shows_all_that_lasts(account, evidence)
  if story is :disproved(_) { after.clues.push(:fib) }
  after.clues += before.fresh_clues(account, evidence)
  after.strike_out(evidence.tracks)
  Reading { evidence, story, account, before, after }
}

fn Notebook.fresh_clues(self, account: Ride, evidence: Evidence) -> List<Clue> {
  claim not result.has(:fib)
  claim every errand: Errand {
    result.count(clue => clue == :errand(errand))
      == if @is_fresh(errand, account, evidence.day) { 1 } else { 0 }
  }

  var found = List<Clue>()
  for at, errand in account.rider.taken {
    invariant every other: Errand {
      found.count(clue => clue == :errand(other))
        == if account.rider.taken[..at].has(other) and @is_fresh(other, account, evidence.day) {
          1
        } else {
          0
        }
    }

    is_new = errand.theory is not none
      and not @clues.has(:errand(errand))
      and not found.has(:errand(errand))
    if is_new and shows_in_clay(errand, account, evidence) { found.push(:errand(errand)) }
  }

  found
}

spec fn Notebook.is_fresh(self, errand: Errand, account: Ride, day: Day) -> Bool {
  errand.theory is not none and not @clues.has(:errand(errand)) and is_borne(errand, account, day)
}

spec fn is_borne(errand: Errand, account: Ride, day: Day) -> Bool {
  any leg in account.legs {
    leg.carried.has(errand) and lasts(day, leg.lane, 3 * leg.time + 1, five_o_clock)
  }
}

fn weigh_story(evidence: Evidence, leaning: Leaning, told: Errand?) -> (Story, Ride) {
  if told is some(errand) and reconstruct(evidence, leaning, errand) is some(account) {
    return (:believed(errand), account)
  }

  own = reconstruct(evidence, leaning, none) else panic("some ride left these tracks")
  (if told is some(errand) { :disproved(errand) } else { :untold }, own)
}

// Whether a surviving track bears this errand's weight. She writes down nothing on hearsay alone.
pub fn shows_in_clay(errand: Errand, account: Ride, evidence: Evidence) -> Bool {
  claim result == is_borne(errand, account, evidence.day)

  account.legs.any(leg => leg.carried.has(errand) and track_survives(evidence.day, leg))
}
