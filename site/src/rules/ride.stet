// How the child gets about. The aunt tries out her ideas by these same rules.
import ./clay { Track, Vehicle }
import ./clock { day_length }
import ./errands { Errand, room }
import ./village { Lane, Place, lane_between }

// What's done with one half hour. Loads and passengers are taken on as the bicycle sets off.
pub type Move = wait | ride(to: Place, taking: List<Errand>)

pub type Refusal = no_lane | too_late | no_room | not_there

// One lane, as it was ridden.
pub data Leg {
  time: Int,
  lane: Lane,
  from: Place,
  to: Place,
  taken: List<Errand>,
  carried: List<Errand>,
}

pub fn depth_with(carried: [Errand]) -> Int {
  Vehicle.bicycle.depth + carried.sum(errand => errand.weight)
}

pub fn Leg.track(self) -> Track {
  Track { lane: @lane, from: @from, vehicle: :bicycle, depth: depth_with(@carried) }
}

pub fn Leg.delivered(self) -> List<Errand> { @carried.filter(errand => errand.destination == @to) }

// `taken` has all that has been picked up today, since nothing can be picked up twice.
pub type Rider {
  pub readonly time: Int,
  pub readonly place: Place,
  pub readonly aboard: List<Errand>,
  pub readonly taken: List<Errand>,
}
  // There's always time to get home for supper.
  claim 0 <= @time and @time + @place.lanes_from_home <= day_length
  claim @aboard.size <= room

pub fn Rider.new() -> Rider { Rider { time: 0, place: :home, aboard: [], taken: [] } }

pub fn Rider.can_take(self, errand: Errand) -> Bool {
  errand.source == @place and errand.is_open(@time) and not @taken.has(errand)
}

// Whether the rider could be at this place in half an hour, and still be home by five.
pub fn Rider.has_time_for(self, place: Place) -> Bool {
  @time + 1 + place.lanes_from_home <= day_length
}

// Returns the leg that was ridden, or none for a wait.
pub fn Rider.make(edit self, move: Move) -> Leg? {
  claim if fails { identical(self, old self) } else { @time == old @time + 1 }

  :ride(to, taking) = move else {
    if not @has_time_for(@place) { fail Refusal.too_late }
    @time += 1
    return none
  }

  lane = lane_between(@place, to) else fail Refusal.no_lane
  if not @has_time_for(to) { fail Refusal.too_late }
  if @aboard.size + taking.size > room { fail Refusal.no_room }
  for i, errand in taking {
    if not @can_take(errand) or taking[..i].has(errand) { fail Refusal.not_there }
  }

  leg = Leg { time: @time, lane, from: @place, to, taken: taking, carried: @aboard + taking }
  @aboard = leg.carried.filter(errand => errand.destination != to)
  @taken.extend(taking)
  @place = to
  @time += 1
  leg
}

// A day's riding so far.
pub type Ride {
  pub readonly rider: Rider,
  pub readonly moves: List<Move>,
  pub readonly legs: List<Leg>,
}

pub fn Ride.new() -> Ride { Ride { rider: Rider(), moves: [], legs: [] } }

pub fn Ride.of(moves: [Move]) -> Ride {
  var ride = Ride()
  for move in moves { ride.make(move) }
  ride
}

pub fn Ride.make(edit self, move: Move) {
  if @rider.make(move) is some(leg) { @legs.push(leg) }
  @moves.push(move)
}

pub fn Ride.delivered(self) -> List<Errand> { @legs.flat_map(leg => leg.delivered()) }
