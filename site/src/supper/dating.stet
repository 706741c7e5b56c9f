// Finds the crossings that say when a leg of the aunt's account was ridden.
import ../rules/almanac { Hours, Passing }
import ../rules/clock { day_length }
import ../rules/evidence { Sighting, track_survives }
import ../rules/notebook { Reading }
import ../rules/ride { Leg }

// A leg of her account, and the track that she has for it. The index is its place among all legs.
pub data SeenLeg { index: Int, leg: Leg, sighting: Sighting }

pub fn seen_legs(reading: Reading) -> List<SeenLeg> {
  var unmatched = reading.evidence.sightings(), found = List<SeenLeg>()
  for index, leg in reading.account.legs {
    if not track_survives(reading.evidence.day, leg) { continue }
    lowest = unmatched.find_where(it => it.track.lane == leg.lane) else panic("her account fits")
    found.push(SeenLeg { index, leg, sighting: unmatched.remove(lowest) })
  }

  found
}

// Lying on top of the traffic gives an earliest time, and lying under it gives a latest.
pub data Bound { sighting: Sighting, passing: Passing, is_on_top: Bool, time: Int }

pub fn Bound.rules_out(self, hours: Hours) -> Bool {
  claim result == every start in hours.opens..=hours.closes {
    if @is_on_top { start < @time } else { start > @time }
  }

  if @is_on_top { hours.closes < @time } else { hours.opens > @time }
}

// The limits on when one leg began, from the nearest crossing to the furthest. Each lane between a
// crossing and that leg takes half an hour.
pub fn bounds(seen: [SeenLeg], index: Int) -> List<Bound> {
  // No limit shuts out a time at which the leg could really have begun.
  claim every start in 0..day_length {
    if every other in seen { fits(other, index, start) } {
      every bound in result {
        if bound.is_on_top { bound.time <= start } else { start <= bound.time }
      }
    }
  }

  // And each is just what its crossing gives, and no looser.
  claim every bound in result {
    any other in seen { follows_from(bound, other, index) }
  }

  var found = List<Bound>()
  for other in seen.sorted_by(it => (it.index - index).abs()) {
    (sighting, lanes_later) = (other.sighting, index - other.index)
    if lanes_later >= 0 and sighting.below is some(passing) {
      found.push(Bound { sighting, passing, is_on_top: true, time: passing.time + lanes_later })
    }

    if lanes_later <= 0 and sighting.above is some(passing) {
      found.push(Bound {
        sighting,
        passing,
        is_on_top: false,
        time: sighting.latest() + lanes_later,
      })
    }
  }

  found
}

// Whether this leg keeps to its crossings, and leaves room for the one at `index` to begin at
// `start`.
spec fn fits(other: SeenLeg, index: Int, start: Int) -> Bool {
  time = other.leg.time
  (if other.sighting.below is some(passing) { passing.time <= time })
    and (if other.sighting.above is some(passing) { time < passing.time })
    and (if other.index <= index { start - time >= index - other.index })
    and (if other.index >= index { time - start >= other.index - index })
}

spec fn follows_from(bound: Bound, other: SeenLeg, index: Int) -> Bool {
  lanes_between = (index - other.index).abs()
  bound.sighting == other.sighting
    and if bound.is_on_top {
      other.sighting.below == bound.passing
        and other.index <= index
        and bound.time == bound.passing.time + lanes_between
    } else {
      other.sighting.above == bound.passing
        and other.index >= index
        and bound.time == bound.passing.time - 1 - lanes_between
    }
}
