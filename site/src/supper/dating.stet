// Finds the crossings that say when a leg of the aunt's account was ridden.
import ../rules/almanac { Passing }
import ../rules/errands { Errand }
import ../rules/evidence { Sighting, kept_from }
import ../rules/notebook { Reading }
import ../rules/ride { Leg }

// A leg of her account, and the track that she has for it. The index is its place among all legs.
pub data SeenLeg { index: Int, leg: Leg, sighting: Sighting }

pub fn seen_legs(reading: Reading) -> List<SeenLeg> {
  var unmatched = reading.evidence.sightings(), found = List<SeenLeg>()
  for index, leg in reading.account.legs {
    if leg.time < kept_from(reading.evidence.day, leg.lane) { continue }
    lowest = unmatched.find_where(it => it.track.lane == leg.lane) else panic("her account fits")
    found.push(SeenLeg { index, leg, sighting: unmatched.remove(lowest) })
  }

  found
}

// Lying on top of the traffic gives an earliest time, and lying under it gives a latest.
pub data Bound { sighting: Sighting, passing: Passing, is_on_top: Bool, time: Int }

pub fn Bound.rules_out(self, errand: Errand) -> Bool {
  if @is_on_top { errand.closes < @time } else { errand.opens > @time }
}

// The limits on when one leg began, from the nearest crossing to the furthest. Each lane between a
// crossing and that leg takes half an hour.
pub fn bounds(seen: [SeenLeg], index: Int) -> List<Bound> {
  var found = List<Bound>()
  for other in seen.sorted_by(it => (it.index - index).abs()) {
    (sighting, lanes_later) = (other.sighting, index - other.index)
    if lanes_later >= 0 and sighting.below is some(passing) {
      found.push(Bound { sighting, passing, is_on_top: true, time: passing.time + lanes_later })
    }

    if lanes_later <= 0 and sighting.above is some(passing) {
      found.push(Bound {
        sighting,
        passing,
        is_on_top: false,
        time: sighting.latest() + lanes_later,
      })
    }
  }

  found
}
