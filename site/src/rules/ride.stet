// How the child gets about. The aunt tries out her ideas by these same rules.
import ./almanac { hours }
import ./clay { Track, Vehicle }
import ./clock { day_length }
import ./errands { Errand, room }
import ./timetables { WeekNumber }
import ./village { Lane, Place, lane_between }

// What's done with one half hour. Loads and passengers are taken on as the bicycle sets off.
pub type Move = wait | ride(to: Place, taking: List<Errand>)

pub type Refusal = no_lane | too_late | no_room | not_there

// One lane, as it was ridden.
pub data Leg {
  time: Int,
  lane: Lane,
  from: Place,
  to: Place,
  taken: List<Errand>,
  carried: List<Errand>,
}

pub fn depth_with(carried: [Errand]) -> Int {
  Vehicle.bicycle.depth + carried.sum(errand => errand.weight)
}

pub fn Leg.track(self) -> Track {
  claim (result.lane, result.from, result.vehicle) == (@lane, @from, Vehicle.bicycle)
  claim result.depth == 1 + @carried.sum(errand => errand.weight)

  Track { lane: @lane, from: @from, vehicle: :bicycle, depth: depth_with(@carried) }
}

pub fn Leg.delivered(self) -> List<Errand> { @carried.filter(errand => errand.destination == @to) }

// `taken` has all that has been picked up today, since nothing can be picked up twice. The week
// sets the errands' hours.
pub type Rider {
  pub readonly week: WeekNumber,
  pub readonly time: Int,
  pub readonly place: Place,
  pub readonly aboard: List<Errand>,
  pub readonly taken: List<Errand>,
}
  // There's always time to get home for supper.
  claim 0 <= @time and @time + @place.lanes_from_home <= day_length
  claim @aboard.size <= room
  claim every errand in @aboard { @taken.has(errand) }

pub fn Rider.new(week: WeekNumber) -> Rider {
  Rider { week, time: 0, place: :home, aboard: [], taken: [] }
}

pub fn Rider.can_take(self, errand: Errand) -> Bool {
  errand.source == @place and hours(@week, errand).has(@time) and not @taken.has(errand)
}

// Whether the rider could be at this place in half an hour, and still be home by five.
pub fn Rider.has_time_for(self, place: Place) -> Bool {
  @time + 1 + place.lanes_from_home <= day_length
}

// Returns the leg that was ridden, or none for a wait.
pub fn Rider.make(edit self, move: Move) -> Leg? {
  claim if fails { identical(self, old self) } else { @time == old @time + 1 }
  claim @week == old @week
  claim succeeds == is_allowed(old self, move)
  claim if succeeds {
    match move {
      :wait =>
        result is none and @place == old @place and @aboard == old @aboard and @taken == old @taken
      :ride(to, taking) => result is some(leg)
        and (leg.time, leg.from, leg.to, @place) == (old @time, old @place, to, to)
        and leg.lane.joins(leg.from, leg.to)
        and leg.taken == taking
        and leg.carried == old @aboard + taking
        and @aboard == leg.carried.filter(errand => errand.destination != to)
        and @taken == old @taken + taking
    }
  }

  :ride(to, taking) = move else {
    if not @has_time_for(@place) { fail Refusal.too_late }
    @time += 1
    return none
  }

  lane = lane_between(@place, to) else fail Refusal.no_lane
  if not @has_time_for(to) { fail Refusal.too_late }
  if @aboard.size + taking.size > room { fail Refusal.no_room }
  for i, errand in taking {
    if not @can_take(errand) or taking[..i].has(errand) { fail Refusal.not_there }
  }

  leg = Leg { time: @time, lane, from: @place, to, taken: taking, carried: @aboard + taking }
  @aboard = leg.carried.filter(errand => errand.destination != to)
  @taken.extend(taking)
  @place = to
  @time += 1
  leg
}

spec fn is_allowed(rider: Rider, move: Move) -> Bool {
  :ride(to, taking) = move else return rider.time + 1 + rider.place.lanes_from_home <= day_length
  has_lane = any lane: Lane { lane.joins(rider.place, to) }
  are_there = every i, errand in taking {
    errand.source == rider.place
      and hours(rider.week, errand).opens <= rider.time <= hours(rider.week, errand).closes
      and not rider.taken.has(errand)
      and not taking[..i].has(errand)
  }

  has_lane
    and are_there
    and rider.time + 1 + to.lanes_from_home <= day_length
    and rider.aboard.size + taking.size <= 2
}

// A day's riding so far.
pub type Ride {
  pub readonly rider: Rider,
  pub readonly moves: List<Move>,
  pub readonly legs: List<Leg>,
}
  // Each lane takes a half hour of its own, which is how the aunt counts from one to another.
  claim every leg in @legs { 0 <= leg.time < @rider.time }
  claim every later in 0..@legs.size {
    every earlier in 0..later { @legs[later].time - @legs[earlier].time >= later - earlier }
  }
  claim every leg in @legs { leg.carried.all(errand => @rider.taken.has(errand)) }
  // The tracks make one unbroken line from home to the rider, with no lane left out.
  claim @rider.place == if @legs.is_empty() { Place.home } else { @legs[@legs.size - 1].to }
  claim every i, leg in @legs {
    leg.from == if i == 0 { Place.home } else { @legs[i - 1].to }
  }
  claim every leg in @legs {
    (leg.lane.start, leg.lane.end) == (leg.from, leg.to)
      or (leg.lane.start, leg.lane.end) == (leg.to, leg.from)
  }
  claim every leg in @legs { leg.carried.size <= 2 }

pub fn Ride.new(week: WeekNumber) -> Ride { Ride { rider: Rider(week), moves: [], legs: [] } }

pub fn Ride.of(week: WeekNumber, moves: [Move]) -> Ride {
  claim if succeeds { result.rider.week == week }

  var ride = Ride(week)
  for move in moves { ride.make(move) }
  ride
}

pub fn Ride.make(edit self, move: Move) {
  claim @rider.week == old @rider.week
  claim succeeds == is_allowed(old @rider, move)
  claim if fails { identical(self, old self) } else { @moves == old @moves + [move] }
  claim if succeeds {
    match move {
      :wait => @legs == old @legs
      :ride(to, taking) => @legs.last() is some(leg)
        and @legs == old @legs + [leg]
        and (leg.time, leg.to) == (old @rider.time, to)
        and leg.carried == old @rider.aboard + taking
    }
  }

  if @rider.make(move) is some(leg) { @legs.push(leg) }
  @moves.push(move)
}

pub fn Ride.delivered(self) -> List<Errand> {
  claim every errand: Errand { result.has(errand) == @delivers(errand) }

  @legs.flat_map(leg => leg.delivered())
}

pub spec fn Ride.delivers(self, errand: Errand) -> Bool {
  any leg in @legs { leg.carried.has(errand) and leg.to == errand.destination }
}
