// A short way to write rides in tests.
import ./errands { Errand }
import ./ride { Move, Ride }
import ./village { Place }

// Reads a plan such as "bakery wait cake green". A place is ridden to, and an errand is taken on
// for the ride that follows it.
pub fn moves(plan: Str) -> List<Move> {
  var found = List<Move>(), taking = List<Errand>()
  for word in plan.split(' ') {
    if Place.from_name(word) is some(place) {
      found.push(:ride(place, replace(edit taking, [])))
    } else if word == "wait" {
      found.push(:wait)
    } else if word != "" {
      taking.push(Errand.from_name(word) else panic("that's no place or errand"))
    }
  }

  found
}

pub fn ridden(plan: Str) -> Ride { Ride.of(moves(plan)) }

// Turns any numbers into a ride that keeps the rules and ends at home.
pub fn wander(choices: [u8]) -> Ride {
  var ride = Ride()
  for choice in choices {
    places =
      (ride.rider.place.neighbors() + [ride.rider.place]).filter(to => ride.rider.has_time_for(to))
    if places.is_empty() { break }
    to = places[Int(choice) % places.size]
    offered = Errand.all.filter(errand => ride.rider.can_take(errand))
    var taking = List<Errand>()
    for i, errand in offered {
      is_wanted = (Int(choice) >> (4 + i)) % 2 == 1
      if is_wanted and ride.rider.aboard.size + taking.size < 2 { taking.push(errand) }
    }

    ride.make(if to == ride.rider.place { :wait } else { :ride(to, taking) })
  }

  while ride.rider.place != :home {
    nearer = ride.rider.place.neighbors().min_by(place => place.lanes_from_home) else break
    ride.make(:ride(nearer, []))
  }

  ride
}

// Each day's plan and story, for a week in which she never gets a clue to the party.
pub const perfect_week: List<(Text, Errand?)> = [
  ("green stores lanterns pip green mill barn mill planks barn mill green home", none),
  ("green church trestle barn church station wait gramophone church barn church green home", none),
  ("school mill wait wait wait wait wait wait fiddler barn mill school home", some(:drum)),
  ("bakery wait wait wait wait wait cake stores green church barn church green home", some(:pip)),
  ("", none),
]
