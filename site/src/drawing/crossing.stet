// Chooses where the aunt shows one of the bicycle's tracks crossing a vehicle's.
import ../rules/clay { Track, Vehicle, stack }
import ../rules/evidence { Sighting }
import ./courses { Course, courses }
import ./layout { Point }
import ./lens { Lens }
import ./sketchpad { middle }
import ./tracks { hides, is_uncovered }

// Her lens is over `at`, which she rings unless later tracks have run over every place where the
// two cross. A crossing is tangled if its close-up fails to show the one track on the other.
pub type Crossing {
  pub readonly mine: Course,
  pub readonly other: Course,
  pub readonly at: Point,
  pub readonly is_ringed: Bool,
  pub readonly is_tangled: Bool,
}
  claim @is_ringed or @is_tangled

pub fn Crossing.new(sighting: Sighting, vehicle: Vehicle, tracks: [Track]) -> Crossing {
  claim result.is_of(sighting, vehicle, tracks)

  mine = Course { track: sighting.track, layer: sighting.layer }
  other = crossed(sighting, vehicle, tracks) else panic("she saw it")
  upper = if mine.layer > other.layer { mine } else { other }
  places = mine.crossings(other)
  at = places.first_where(place => is_uncovered(upper, place, tracks)) else {
    covered = places.first() else panic("the bicycle crosses every track in its lane")
    return Crossing { mine, other, at: covered, is_ringed: false, is_tangled: true }
  }

  Crossing { mine, other, at, is_ringed: true, is_tangled: is_unclear(mine, other, at, tracks) }
}

pub spec fn Crossing.is_of(self, sighting: Sighting, vehicle: Vehicle, tracks: [Track]) -> Bool {
  @mine == Course { track: sighting.track, layer: sighting.layer }
    and crossed(sighting, vehicle, tracks) == @other
    and @other.track.vehicle == vehicle
}

fn crossed(sighting: Sighting, vehicle: Vehicle, tracks: [Track]) -> Course? {
  courses(stack(tracks, sighting.track.lane)).first_where(course => course.track.vehicle == vehicle)
}

// She may have nothing to point at, or a third track may run between the two just at her ring.
fn is_unclear(mine: Course, other: Course, at: Point, tracks: [Track]) -> Bool {
  (lower, upper) = (min(mine.layer, other.layer), max(mine.layer, other.layer))
  lens = Lens(mine.track.lane, at)
  [mine, other].any(it => lens.pointed_at(it, tracks, middle) is none)
    or courses(stack(tracks, lens.lane)).any(it => lower < it.layer < upper and hides(it, at))
}
