// How the aunt reconstructs a day. She searches for the simplest ride that would leave exactly the
// tracks that she found, where each thing that she has to suppose adds to her doubt.
import ./clock { day_length }
import ./doubt { Leaning, doubt_of_homecoming }
import ./errands { Errand, room }
import ./evidence { Evidence, Sighting, five_o_clock, kept_from, lasts, left_by, track_survives }
import ./ride { Leg, Move, Ride, Rider }
import ./timetables { WeekNumber }
import ./village { Lane, Place }

pub fn explains(ride: Ride, evidence: Evidence) -> Bool {
  claim result
    == (ride.rider.week == evidence.day.week
      and ride.rider.place == :home
      and left_by(evidence.day, ride.legs).tracks == evidence.tracks)

  ride.rider.week == evidence.day.week
    and ride.rider.place == :home
    and left_by(evidence.day, ride.legs) == evidence
}

pub spec fn shows_all_that_lasts(ride: Ride, evidence: Evidence) -> Bool {
  every leg in ride.legs {
    if lasts(evidence.day, leg.lane, 3 * leg.time + 1, five_o_clock) {
      evidence.tracks.has(leg.track())
    }
  }
}

// Returns none if no ride that includes the errand she was `told` of could have left these tracks.
pub fn reconstruct(evidence: Evidence, leaning: Leaning, told: Errand?) -> Ride? {
  claim if result is some(ride) {
    explains(ride, evidence) and shows_all_that_lasts(ride, evidence)
  }

  claim if result is some(ride) and told is some(errand) { ride.rider.taken.has(errand) }

  account = try Inquiry(evidence, leaning: leaning, told: told).account(evidence)
  if told is some(errand) and not account.rider.taken.has(errand) {
    panic("the search keeps to the story")
  }

  account
}

// The idea that one track was made by a rival load, and not by the errand that she took it for.
pub data Swap { sighting: Sighting, rival: Errand, errand: Errand }

// Returns none if no ride could have left these tracks with that load on that one.
pub fn reconstruct_with(evidence: Evidence, swap: Swap) -> Ride? {
  claim if result is some(ride) {
    explains(ride, evidence) and any leg in ride.legs {
      leg.track() == swap.sighting.track
        and leg.time >= kept_from(evidence.day, leg.lane)
        and leg.carried.has(swap.rival)
        and not leg.carried.has(swap.errand)
    }
  }

  account = try Inquiry(evidence, swap: swap).account(evidence)
  seen = account.legs.filter(leg => track_survives(evidence.day, leg))
  if not seen.any(leg => leg.track() == swap.sighting.track and swap.is_made_on(leg)) {
    panic("the search makes the swap")
  }

  account
}

fn Swap.is_made_on(self, leg: Leg) -> Bool {
  leg.carried.has(@rival) and not leg.carried.has(@errand)
}

// The account that she'd give if she had to make a swap, or none if no such ride fits the story.
pub fn likeliest_with(evidence: Evidence, swap: Swap, leaning: Leaning, told: Errand?) -> Ride? {
  Inquiry(evidence, leaning: leaning, told: told, swap: swap).account(evidence)
}

// It looks up each lane's `kept_from` once, since `track_survives` is too slow to ask at each step.
type Inquiry {
  week: WeekNumber,
  sightings: List<Sighting>,
  kept_from: List<Int>,
  leaning: Leaning,
  told: Errand?,
  swap: Swap?,
}

fn Inquiry.new(
  evidence: Evidence,
  leaning: Leaning = Leaning {},
  told: Errand? = none,
  swap: Swap? = none,
) -> Inquiry {
  Inquiry {
    week: evidence.day.week,
    sightings: evidence.sightings(),
    kept_from: Lane.all.map(lane => kept_from(evidence.day, lane)),
    leaning,
    told,
    swap,
  }
}

fn Inquiry.account(self, evidence: Evidence) -> Ride? {
  claim if result is some(ride) { explains(ride, evidence) }

  best = try @search()
  account = Ride.of(@week, best.moves) catch _ { panic("the search keeps the rules of riding") }
  if not explains(account, evidence) { panic("the search matches every track") }
  account
}

// The start of a ride that fits so far. `explained` has a bit for each sighting.
type Guess { rider: Rider, moves: List<Move> = [], explained: u32 = 0, doubt: Int = 0 }

fn is_likelier(a: Guess, b: Guess) -> Bool { a.doubt < b.doubt }

// Follows the least doubtful guess each time, so the first to finish is the simplest.
fn Inquiry.search(self) -> Guess? {
  var guesses = Heap<Guess>(), tried = Tried {}
  guesses.push(Guess { rider: Rider(@week) }, is_likelier)
  while guesses.pop(is_likelier) is some(guess) {
    is_as_told = if @told is some(errand) { guess.rider.taken.has(errand) } else { true }
    if not tried.add(guess, is_as_told) { continue }
    if guess.rider.time == day_length and is_as_told { return guess }
    for move in options(guess.rider) {
      if @extend(guess, move) is some(next) { guesses.push(next, is_likelier) }
    }
  }

  none
}

fn Inquiry.extend(self, guess: Guess, move: Move) -> Guess? {
  var rider = guess.rider, explained = guess.explained, doubt = guess.doubt
  ridden = rider.make(move) catch _ { return none }
  if ridden is some(leg) {
    is_seen = leg.time >= @kept_from[Int(leg.lane)]
    if is_seen { explained |= bit(try @sighting_of(leg, explained)) }
    doubt += @leaning.doubt_of_leg(leg, is_seen)
  }

  // A guess is hopeless once it's too late to lay a track that it hasn't explained.
  for i, sighting in @sightings {
    if explained & bit(i) == 0 and sighting.latest() < rider.time { return none }
  }

  if rider.time == day_length { doubt += doubt_of_homecoming(rider) }
  Guess { rider, moves: guess.moves + [move], explained, doubt }
}

// A leg can only be the lowest track in its lane that isn't yet explained.
fn Inquiry.sighting_of(self, leg: Leg, explained: u32) -> Int? {
  for i, sighting in @sightings {
    if sighting.track.lane != leg.lane or explained & bit(i) != 0 { continue }
    if @swap is some(swap) and swap.sighting == sighting and not swap.is_made_on(leg) {
      return none
    }

    fits = sighting.track == leg.track() and sighting.earliest() <= leg.time <= sighting.latest()
    return if fits { i } else { none }
  }

  none
}

const neighbors = Place.all.map(place => place.neighbors())

fn options(rider: Rider) -> List<Move> {
  var loads: List<List<Errand>> = [[]]
  for errand in Errand.all {
    if not rider.can_take(errand) { continue }
    loads += loads.filter(load => rider.aboard.size + load.size < room).map(load => load + [errand])
  }

  var moves: List<Move> = [:wait]
  for to in neighbors[Int(rider.place)] {
    for load in loads { moves.push(:ride(to, load)) }
  }

  moves
}

// Two guesses in the same position can go on in the same ways, except that neither can take an
// errand again. So each position keeps the sets of errands that it has been reached with.
type Position { time: Int, place: Place, aboard: u32, explained: u32, is_as_told: Bool }
type Tried { taken_by_position: Map<Position, List<u32>> = Map() }

// Returns false if a guess that was tried earlier can do all that this one could.
fn Tried.add(edit self, guess: Guess, is_as_told: Bool) -> Bool {
  rider = guess.rider
  position = Position {
    time: rider.time,
    place: rider.place,
    aboard: bits(rider.aboard),
    explained: guess.explained,
    is_as_told,
  }

  taken = bits(rider.taken)
  edit earlier = @taken_by_position.get_or_insert(position, [])
  if earlier.any(other => other & ~taken == 0) { return false }
  earlier.push(taken)
  true
}

fn bit(index: Int) -> u32 { u32(1) << index }

fn bits(errands: [Errand]) -> u32 {
  var found: u32 = 0
  for errand in errands { found |= bit(Int(errand)) }
  found
}
