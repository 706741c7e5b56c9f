// How the aunt reconstructs a day. She searches for the simplest ride that would leave exactly the
// tracks that she found, where each thing that she has to suppose adds to her doubt.
import ./clock { day_length }
import ./errands { Errand, Theory, room }
import ./evidence { Evidence, Sighting, five_o_clock, kept_from, lasts, left_by, track_survives }
import ./ride { Leg, Move, Ride, Rider }
import ./timetables { WeekNumber }
import ./village { Lane, Place }

const load_doubt = 100
const unseen_lane_doubt = 20
const brought_home_doubt = 60
const fetched_twice_doubt = 120

// What she brings from earlier evenings. It only chooses among rides that fit the tracks.
pub data Leaning { favorite: Theory? = none, noted: List<Errand> = [] }

// Other things being equal, she prefers her own theory, and after that she suspects a party.
fn Leaning.doubt_of(self, errand: Errand) -> Int {
  doubt = match errand.theory {
    some(theory) if theory == @favorite => 85
    some(:party) => 95
    else => load_doubt
  }

  if @noted.has(errand) { doubt + fetched_twice_doubt } else { doubt }
}

pub fn explains(ride: Ride, evidence: Evidence) -> Bool {
  claim result
    == (ride.rider.week == evidence.day.week
      and ride.rider.place == :home
      and left_by(evidence.day, ride.legs).tracks == evidence.tracks)

  ride.rider.week == evidence.day.week
    and ride.rider.place == :home
    and left_by(evidence.day, ride.legs) == evidence
}

pub spec fn shows_all_that_lasts(ride: Ride, evidence: Evidence) -> Bool {
  every leg in ride.legs {
    if lasts(evidence.day, leg.lane, 3 * leg.time + 1, five_o_clock) {
      evidence.tracks.has(leg.track())
    }
  }
}

// Returns none if no ride that includes the errand she was `told` of could have left these tracks.
pub fn reconstruct(evidence: Evidence, leaning: Leaning, told: Errand?) -> Ride? {
  claim if result is some(ride) {
    explains(ride, evidence) and shows_all_that_lasts(ride, evidence)
  }

  claim if result is some(ride) and told is some(errand) { ride.rider.taken.has(errand) }

  account = try Inquiry(evidence, leaning: leaning, told: told).account(evidence)
  if told is some(errand) and not account.rider.taken.has(errand) {
    panic("the search keeps to the story")
  }

  account
}

// The idea that one track was made by a rival load, and not by the errand that she took it for.
pub data Swap { sighting: Sighting, rival: Errand, errand: Errand }

// Returns none if no ride could have left these tracks with that load on that one.
pub fn reconstruct_with(evidence: Evidence, swap: Swap) -> Ride? {
  claim if result is some(ride) {
    explains(ride, evidence) and any leg in ride.legs {
      leg.track() == swap.sighting.track
        and leg.time >= kept_from(evidence.day, leg.lane)
        and leg.carried.has(swap.rival)
        and not leg.carried.has(swap.errand)
    }
  }

  account = try Inquiry(evidence, swap: swap).account(evidence)
  seen = account.legs.filter(leg => track_survives(evidence.day, leg))
  if not seen.any(leg => leg.track() == swap.sighting.track and swap.is_made_on(leg)) {
    panic("the search makes the swap")
  }

  account
}

fn Swap.is_made_on(self, leg: Leg) -> Bool {
  leg.carried.has(@rival) and not leg.carried.has(@errand)
}

// What tells against the likeliest ride that makes a swap, beside the account that she gave.
pub type Objection =
  | against_story
  | fetched_before
  | more_fetched_before
  | less_simple
  | less_suspicious
  | just_as_likely

// The leaning and the story have to be those that led her to the account.
pub fn objection_to(
  swap: Swap,
  account: Ride,
  evidence: Evidence,
  leaning: Leaning,
  told: Errand?,
) -> Objection {
  other = Inquiry(evidence, leaning: leaning, told: told, swap: swap).account(evidence)
    else return :against_story
  (hers, its) = (doubts_of(account, evidence, leaning), doubts_of(other, evidence, leaning))
  if its.repeats > hers.repeats {
    is_the_rival = leaning.noted.has(swap.rival) and not leaning.noted.has(swap.errand)
    return if is_the_rival { :fetched_before } else { :more_fetched_before }
  }

  if its.intricacy > hers.intricacy { return :less_simple }
  if its.total > hers.total { :less_suspicious } else { :just_as_likely }
}

// Intricacy is the doubt that she'd have with no leaning. Repeats are loads that she has noted.
type Doubts { total: Int, intricacy: Int, repeats: Int }

fn doubts_of(ride: Ride, evidence: Evidence, leaning: Leaning) -> Doubts {
  taken = ride.rider.taken
  unseen = ride.legs.count(leg => not track_survives(evidence.day, leg))
  of_route = unseen * unseen_lane_doubt + ride.rider.aboard.size * brought_home_doubt
  Doubts {
    total: of_route + taken.sum(errand => leaning.doubt_of(errand)),
    intricacy: of_route + taken.size * load_doubt,
    repeats: taken.count(errand => leaning.noted.has(errand)),
  }
}

type Inquiry {
  week: WeekNumber,
  sightings: List<Sighting>,
  kept_from: List<Int>,
  leaning: Leaning,
  told: Errand?,
  swap: Swap?,
}

fn Inquiry.new(
  evidence: Evidence,
  leaning: Leaning = Leaning {},
  told: Errand? = none,
  swap: Swap? = none,
) -> Inquiry {
  Inquiry {
    week: evidence.day.week,
    sightings: evidence.sightings(),
    kept_from: Lane.all.map(lane => kept_from(evidence.day, lane)),
    leaning,
    told,
    swap,
  }
}

fn Inquiry.account(self, evidence: Evidence) -> Ride? {
  claim if result is some(ride) { explains(ride, evidence) }

  account = Ride.of(@week, try @search()) catch _ { panic("the search keeps the rules of riding") }
  if not explains(account, evidence) { panic("the search matches every track") }
  account
}

// The start of a ride that fits so far. `explained` has a bit for each sighting.
type Guess { rider: Rider, moves: List<Move> = [], explained: u32 = 0, doubt: Int = 0 }

fn is_likelier(a: Guess, b: Guess) -> Bool { a.doubt < b.doubt }

// Follows the least doubtful guess each time, so the first to finish is the simplest.
fn Inquiry.search(self) -> List<Move>? {
  var guesses = Heap<Guess>(), tried = Tried {}
  guesses.push(Guess { rider: Rider(@week) }, is_likelier)
  while guesses.pop(is_likelier) is some(guess) {
    is_as_told = if @told is some(errand) { guess.rider.taken.has(errand) } else { true }
    if not tried.add(guess, is_as_told) { continue }
    if guess.rider.time == day_length and is_as_told { return guess.moves }
    for move in options(guess.rider) {
      if @extend(guess, move) is some(next) { guesses.push(next, is_likelier) }
    }
  }

  none
}

fn Inquiry.extend(self, guess: Guess, move: Move) -> Guess? {
  var rider = guess.rider, explained = guess.explained, doubt = guess.doubt
  ridden = rider.make(move) catch _ { return none }
  if ridden is some(leg) {
    doubt += leg.taken.sum(errand => @leaning.doubt_of(errand))
    if leg.time < @kept_from[Int(leg.lane)] {
      doubt += unseen_lane_doubt
    } else {
      explained |= bit(try @sighting_of(leg, explained))
    }
  }

  // A guess is hopeless once it's too late to lay a track that it hasn't explained.
  for i, sighting in @sightings {
    if explained & bit(i) == 0 and sighting.latest() < rider.time { return none }
  }

  if rider.time == day_length { doubt += rider.aboard.size * brought_home_doubt }
  Guess { rider, moves: guess.moves + [move], explained, doubt }
}

// A leg can only be the lowest track in its lane that isn't yet explained.
fn Inquiry.sighting_of(self, leg: Leg, explained: u32) -> Int? {
  for i, sighting in @sightings {
    if sighting.track.lane != leg.lane or explained & bit(i) != 0 { continue }
    if @swap is some(swap) and swap.sighting == sighting and not swap.is_made_on(leg) {
      return none
    }

    fits = sighting.track == leg.track() and sighting.earliest() <= leg.time <= sighting.latest()
    return if fits { i } else { none }
  }

  none
}

const neighbors = Place.all.map(place => place.neighbors())

fn options(rider: Rider) -> List<Move> {
  var loads: List<List<Errand>> = [[]]
  for errand in Errand.all {
    if not rider.can_take(errand) { continue }
    loads += loads.filter(load => rider.aboard.size + load.size < room).map(load => load + [errand])
  }

  var moves: List<Move> = [:wait]
  for to in neighbors[Int(rider.place)] {
    for load in loads { moves.push(:ride(to, load)) }
  }

  moves
}

// Two guesses in the same position can go on in the same ways, except that neither can take an
// errand again. So each position keeps the sets of errands that it has been reached with.
type Position { time: Int, place: Place, aboard: u32, explained: u32, is_as_told: Bool }
type Tried { taken_by_position: Map<Position, List<u32>> = Map() }

// Returns false if a guess that was tried earlier can do all that this one could.
fn Tried.add(edit self, guess: Guess, is_as_told: Bool) -> Bool {
  rider = guess.rider
  position = Position {
    time: rider.time,
    place: rider.place,
    aboard: bits(rider.aboard),
    explained: guess.explained,
    is_as_told,
  }

  taken = bits(rider.taken)
  edit earlier = @taken_by_position.get_or_insert(position, [])
  if earlier.any(other => other & ~taken == 0) { return false }
  earlier.push(taken)
  true
}

fn bit(index: Int) -> u32 { u32(1) << index }

fn bits(errands: [Errand]) -> u32 {
  var found: u32 = 0
  for errand in errands { found |= bit(Int(errand)) }
  found
}
