// How much the aunt doubts a ride. Each thing that she has to suppose adds to it.
import ./almanac { Day }
import ./errands { Errand, Theory }
import ./evidence { track_survives }
import ./ride { Leg, Ride, Rider }

const load_doubt = 100
const unseen_lane_doubt = 20
const brought_home_doubt = 60
const fetched_twice_doubt = 120

// Other things being equal, she prefers her own theory, and after that she suspects a party. What
// either saves her on a load is less than one lane that she can't see.
const own_theory_load_doubt = 85
const party_load_doubt = 95

// What she brings from earlier evenings. It only chooses among rides that fit the tracks.
pub data Leaning { favorite: Theory? = none, noted: List<Errand> = [] }

fn Leaning.doubt_of(self, errand: Errand) -> Int {
  doubt = match errand.theory {
    some(theory) if theory == @favorite => own_theory_load_doubt
    some(:party) => party_load_doubt
    else => load_doubt
  }

  if @noted.has(errand) { doubt + fetched_twice_doubt } else { doubt }
}

// A ride's doubt is that of its legs and its homecoming, and nothing else. Her search adds these
// two up as it goes, and `doubts_of` adds them up for a whole ride. Any new doubt belongs in one of
// them, or her objections won't be what decided the search.
pub fn Leaning.doubt_of_leg(self, leg: Leg, is_seen: Bool) -> Int {
  leg.taken.sum(errand => @doubt_of(errand)) + if is_seen { 0 } else { unseen_lane_doubt }
}

pub fn doubt_of_homecoming(rider: Rider) -> Int { rider.aboard.size * brought_home_doubt }

// Intricacy is what the total would be if all loads were alike to her. Repeats are the loads that
// she has noted already.
pub data Doubts { total: Int, intricacy: Int, repeats: Int }

pub fn doubts_of(ride: Ride, day: Day, leaning: Leaning) -> Doubts {
  total = ride.legs.sum(leg => leaning.doubt_of_leg(leg, track_survives(day, leg)))
    + doubt_of_homecoming(ride.rider)
  taken = ride.rider.taken
  Doubts {
    total,
    intricacy: total + taken.sum(errand => load_doubt - leaning.doubt_of(errand)),
    repeats: taken.count(errand => leaning.noted.has(errand)),
  }
}
