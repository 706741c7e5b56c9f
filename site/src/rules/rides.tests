// A short way to write rides in tests.
import random
import ./almanac { Weekday }
import ./diary { Diary, Entry }
import ./errands { Errand, Theory, errands_for }
import ./ride { Ride }
import ./timetables { WeekNumber }
import ./ways { moves }
import ./week { Week }

pub fn ridden(plan: Str, week: WeekNumber = 1) -> Ride { Ride.of(week, moves(plan)) }

// Turns any numbers into a ride that keeps the rules and ends at home. It takes nothing that's
// `gone`.
pub fn wander(week: WeekNumber, choices: [u8], gone: [Errand] = []) -> Ride {
  var ride = Ride(week)
  for choice in choices {
    places =
      (ride.rider.place.neighbors() + [ride.rider.place]).filter(to => ride.rider.has_time_for(to))
    if places.is_empty() { break }
    to = places[Int(choice) % places.size]
    offered = Errand.all.filter(errand => ride.rider.can_take(errand) and not gone.has(errand))
    var taking = List<Errand>()
    for i, errand in offered {
      is_wanted = (Int(choice) >> (4 + i)) % 2 == 1
      if is_wanted and ride.rider.aboard.size + taking.size < 2 { taking.push(errand) }
    }

    ride.make(if to == ride.rider.place { :wait } else { :ride(to, taking) })
  }

  while ride.rider.place != :home {
    nearer = ride.rider.place.neighbors().min_by(place => place.lanes_from_home) else break
    ride.make(:ride(nearer, []))
  }

  ride
}

// Five days of wandering. Each supper has no story, a true one, or one that's picked out of the
// air.
pub fn wandering_week(number: WeekNumber, seed: u32) -> Week {
  var week = Week(number), rng = random.new(seed)

  // Fibs and party things soon outweigh any false theory, so half of the children keep clear of
  // them.
  is_careful = rng.chance(0.5)
  avoided: List<Errand> = if is_careful { errands_for(Theory.party) } else { [] }
  for _ in Weekday.all {
    ride = wander(number, rng.bytes(14), gone: week.stored() + avoided)
    told: Errand? = match rng.below(if is_careful { 2 } else { 3 }) {
      0 => none
      1 => rng.choice(ride.rider.taken)
      else => rng.choice(Errand.all)
    }

    expect week.have_supper(ride, told)
  }

  week
}

// Each day's plan and story, for a week in which she never gets a clue to the party.
pub const perfect_week: List<(Text, Errand?)> = [
  ("green stores lanterns pip green mill barn mill planks barn mill green home", none),
  ("green church trestle barn church station wait gramophone church barn church green home", none),
  ("school mill wait wait wait wait wait wait fiddler barn mill school home", some(:drum)),
  ("bakery wait wait wait wait wait cake stores green church barn church green home", some(:pip)),
  ("", none),
]

// A week that leaves her on the goat, though she has clues to the party.
pub const goat_week: List<(Text, Errand?)> = [
  ("bakery buns green mill barn farm hay barn mill green home", none),
  perfect_week[1],
  ("school mill wait wait wait wait wait wait fiddler barn mill school home", some(:oats)),
  ("bakery wait wait wait wait wait cake green mill barn mill green home", none),
  ("green stores lanterns green mill barn mill green home", none),
]

pub fn diary_of(days: [(Text, Errand?)]) -> Diary {
  Diary { days: days.map(((plan, told)) => Entry { moves: moves(plan), told }) }
}
