// Rides and weeks that are made up from numbers, for tests with generated inputs.
import random
import ../rules/almanac { Weekday }
import ../rules/errands { Errand, Theory, errands_for }
import ../rules/ride { Ride }
import ../rules/timetables { WeekNumber }
import ../rules/week { Week }

// Turns any numbers into a ride that keeps the rules and ends at home. It takes nothing that's
// `gone`.
pub fn wander(week: WeekNumber, choices: [u8], gone: [Errand] = []) -> Ride {
  var ride = Ride(week)
  for choice in choices {
    places =
      (ride.rider.place.neighbors() + [ride.rider.place]).filter(to => ride.rider.has_time_for(to))
    if places.is_empty() { break }
    to = places[Int(choice) % places.size]
    offered = Errand.all.filter(errand => ride.rider.can_take(errand) and not gone.has(errand))
    var taking = List<Errand>()
    for i, errand in offered {
      is_wanted = (Int(choice) >> (4 + i)) % 2 == 1
      if is_wanted and ride.rider.aboard.size + taking.size < 2 { taking.push(errand) }
    }

    ride.make(if to == ride.rider.place { :wait } else { :ride(to, taking) })
  }

  while ride.rider.place != :home {
    nearer = ride.rider.place.neighbors().min_by(place => place.lanes_from_home) else break
    ride.make(:ride(nearer, []))
  }

  ride
}

// Five days of wandering. Each supper has no story, a true one, or one that's picked out of the
// air.
pub fn wandering_week(number: WeekNumber, seed: u32) -> Week {
  var week = Week(number), rng = random.new(seed)

  // Fibs and party things soon outweigh any false theory, so half of the children keep clear of
  // them.
  is_careful = rng.chance(0.5)
  avoided: List<Errand> = if is_careful { errands_for(Theory.party) } else { [] }
  for _ in Weekday.all {
    ride = wander(number, rng.bytes(14), gone: week.stored() + avoided)
    told: Errand? = match rng.below(if is_careful { 2 } else { 3 }) {
      0 => none
      1 => rng.choice(ride.rider.taken)
      else => rng.choice(Errand.all)
    }

    expect week.have_supper(ride, told)
  }

  week
}
