import ../testing/games { ridden }
import ./evidence { kept_from }

test "a ride is doubted for its loads, the lanes that she can't see and what's brought home" {
  // High Street is cobbled, the buns and the lanterns reach the barn, and the planks don't.
  ride = ridden("bakery buns stores lanterns green mill barn mill planks green home")
  leaning = Leaning { favorite: :goat, noted: [:planks] }
  expect doubts_of(ride, Day(1, :monday), leaning)
    == Doubts { total: 85 + 95 + 100 + 120 + 20 + 60, intricacy: 300 + 20 + 60, repeats: 1 }
}

// The tests' own sum, which goes by the whole ride and not a leg at a time.
pub fn total_doubt(day: Day, ride: Ride, leaning: Leaning = Leaning {}) -> Int {
  ride.rider.taken.sum(errand => leaning.doubt_of(errand))
    + ride.legs.count(leg => leg.time < kept_from(day, leg.lane)) * unseen_lane_doubt
    + ride.rider.aboard.size * brought_home_doubt
}
