// The evidence that's drawn beside the aunt's words. A close-up is the map's own lane, enlarged.
import browser
import ../rules/clay { Track, Vehicle, stack }
import ../rules/evidence { Sighting }
import ../supper/remark { Exhibit, notches }
import ./courses { Course, courses }
import ./layers { draw_layers, layers_height }
import ./layout { Point, lane_point }
import ./lens { Lens }
import ./paint { Pen, circle, fill, paper, placed, red_pencil, stroke }
import ./sketches { draw_theory }
import ./sketchpad { exhibit_height, middle, whole_page }
import ./specimens { draw_depths, draw_treads }
import ./tracks { hides, is_uncovered }

// Where a close-up's labels are written.
const lone_track_label = Point(270, 16)
const my_track_label = Point(280, 16)
const other_track_label = Point(100, 205)

// The sketch of a crossing is taller when it has the lane's layers under it.
pub fn full_height(exhibit: Exhibit, tracks: [Track]) -> F64 {
  if exhibit is :crossing(sighting, vehicle)
      and crossed(sighting, vehicle, tracks) is some(other)
      and is_tangled(course_of(sighting), other, tracks) {
    return exhibit_height + layers_height(tracks, sighting.track.lane)
  }

  exhibit_height
}

// Where on the map an exhibit is taken from, if it's of one spot.
pub fn spot(exhibit: Exhibit, tracks: [Track]) -> Point? {
  match exhibit {
    :lane(lane) => lane_point(lane, 0.5)
    :track(sighting) => lane_point(sighting.track.lane, 0.5)
    :crossing(sighting, vehicle) => {
      (mine, other) = (course_of(sighting), try crossed(sighting, vehicle, tracks))
      ringed(mine, other, tracks) else try mine.crossings(other).first()
    }
    else => none
  }
}

// The crossing of two tracks that she rings. There's none if later tracks have run over them all.
fn ringed(mine: Course, other: Course, tracks: [Track]) -> Point? {
  upper = if mine.layer > other.layer { mine } else { other }
  mine.crossings(other).first_where(at => is_uncovered(upper, at, tracks))
}

// Whether the close-up fails to show one of these tracks on the other. She may have nothing to
// ring or to point at, or a third track may run between the two just where she rings them.
fn is_tangled(mine: Course, other: Course, tracks: [Track]) -> Bool {
  at = ringed(mine, other, tracks) else return true
  (lower, upper) = (min(mine.layer, other.layer), max(mine.layer, other.layer))
  lens = Lens(mine.track.lane, at)
  [mine, other].any(it => lens.pointed_at(it, tracks, middle) is none)
    or courses(stack(tracks, lens.lane)).any(it => lower < it.layer < upper and hides(it, at))
}

fn course_of(sighting: Sighting) -> Course {
  Course { track: sighting.track, layer: sighting.layer }
}

fn crossed(sighting: Sighting, vehicle: Vehicle, tracks: [Track]) -> Course? {
  courses(stack(tracks, sighting.track.lane)).first_where(course => course.track.vehicle == vehicle)
}

pub fn draw_exhibit(pen: Pen, exhibit: Exhibit, tracks: [Track]) {
  claim before Lens.show(_, _, shown) { shown == tracks }

  // A track that's shown by itself is labelled with its own depth.
  claim before Lens.label(_, _, labelled, words, _, _) {
    if exhibit is :track(sighting) {
      labelled.track == sighting.track and words == "yours, {notches(labelled.track.depth)} deep"
    }
  }

  fill(pen, whole_page, "#efe3c4")
  match exhibit {
    :treads(vehicles) => draw_treads(pen, vehicles)
    :depths(measured) => draw_depths(pen, measured)
    :lane(lane) => Lens(lane, lane_point(lane, 0.5)).show(pen, tracks)
    :track(sighting) => {
      lens = Lens(sighting.track.lane, lane_point(sighting.track.lane, 0.5))
      lens.show(pen, tracks)
      lens.label(
        pen,
        course_of(sighting),
        "yours, {notches(sighting.track.depth)} deep",
        lone_track_label,
        tracks,
      )
    }
    :crossing(sighting, vehicle) => crossing(pen, sighting, vehicle, tracks)
    :theory(theory) => placed(pen, Point(middle.x, 198), 2.2, () => draw_theory(pen, theory))
  }
}

fn crossing(pen: Pen, sighting: Sighting, vehicle: Vehicle, tracks: [Track]) {
  // Of the two tracks, it's the upper one that's labelled as being on top.
  claim before Lens.label(_, _, labelled, words, _, _) {
    if crossed(sighting, vehicle, tracks) is some(it) and it.layer != sighting.layer {
      words.ends_with("on top") == (labelled.layer == max(it.layer, sighting.layer))
    }
  }

  // And each label names whoever made the track that it points at.
  claim before Lens.label(_, _, labelled, words, _, _) {
    (labelled.track == sighting.track and words.starts_with("you, "))
      or (labelled.track.vehicle == vehicle and words.starts_with(vehicle.title))
  }

  // It always has a ring or the lane's layers, and those are marked at the two tracks that she
  // means.
  claim ring called or draw_layers called
  claim before draw_layers(_, shown, lane, lower, upper) {
    shown == tracks
      and lane == sighting.track.lane
      and crossed(sighting, vehicle, tracks) is some(it)
      and (lower, upper) == (min(it.layer, sighting.layer), max(it.layer, sighting.layer))
  }

  (mine, other) = (course_of(sighting), crossed(sighting, vehicle, tracks) else panic("she saw it"))
  at = spot(:crossing(sighting, vehicle), tracks)
    else panic("the bicycle crosses every track in its lane")
  lens = Lens(sighting.track.lane, at)
  lens.show(pen, tracks)
  (my_place, its_place) = if mine.layer > other.layer {
    ("on top", "underneath")
  } else {
    ("underneath", "on top")
  }

  lens.label(pen, mine, "you, {my_place}", my_track_label, tracks)
  lens.label(pen, other, "{vehicle.title}, {its_place}", other_track_label, tracks)
  if ringed(mine, other, tracks) is not none { ring(pen) }
  if is_tangled(mine, other, tracks) {
    (lower, upper) = (min(mine.layer, other.layer), max(mine.layer, other.layer))
    placed(pen, Point(0, exhibit_height), 1.0, () => {
      draw_layers(pen, tracks, sighting.track.lane, lower, upper)
    })
  }
}

fn ring(pen: Pen) {
  stroke(pen, circle(middle.x, middle.y, 32), paper, 5.5)
  stroke(pen, circle(middle.x, middle.y, 32), red_pencil, 3.0)
}
