// The evidence that's drawn beside the aunt's words. A close-up is the map's own lane, enlarged.
import browser
import math { pi }
import random
import ../rules/clay { Track, Vehicle, in_lane, stack }
import ../rules/evidence { Sighting }
import ../rules/village { Lane }
import ../supper/remark { Exhibit, notches }
import ./courses { Course, courses, wheels }
import ./layers { draw_layers, layers_height }
import ./layout { Point, heading, lane_point, yard }
import ./paint { Pen, caption, circle, disc, fill, ink, line, paper, placed, red_pencil, stroke }
import ./scenery { clay_color, draw_lane, grass, gravel }
import ./sketches { draw_theory }
import ./tracks { draw_ruts, draw_track, hides, rut_width }

pub const exhibit_width = 368.0
pub const exhibit_height = 220.0

const whole = "M0 0 H{exhibit_width} V{exhibit_height} H0 z"
const middle = Point(exhibit_width / 2.0, exhibit_height / 2.0)
const enlargement = 3.2

// The sketch of a crossing is taller when it has the lane's layers under it.
pub fn full_height(exhibit: Exhibit, tracks: [Track]) -> F64 {
  if exhibit is :crossing(sighting, vehicle)
      and crossed(sighting, vehicle, tracks) is some(other)
      and is_tangled(course_of(sighting), other, tracks) {
    return exhibit_height + layers_height(tracks, sighting.track.lane)
  }

  exhibit_height
}

// Where on the map an exhibit is taken from, if it's of one spot.
pub fn spot(exhibit: Exhibit, tracks: [Track]) -> Point? {
  match exhibit {
    :lane(lane) => lane_point(lane, 0.5)
    :track(sighting) => lane_point(sighting.track.lane, 0.5)
    :crossing(sighting, vehicle) => {
      (mine, other) = (course_of(sighting), try crossed(sighting, vehicle, tracks))
      ringed(mine, other, tracks) else try mine.crossings(other).first()
    }
    else => none
  }
}

// The crossing of two tracks that she rings. There's none if later tracks have run over them all.
fn ringed(mine: Course, other: Course, tracks: [Track]) -> Point? {
  upper = if mine.layer > other.layer { mine } else { other }
  mine.crossings(other).first_where(at => is_uncovered(upper, at, tracks))
}

// Whether the close-up fails to show one of these tracks on the other. She may have nothing to
// ring or to point at, or a third track may run between the two just where she rings them.
fn is_tangled(mine: Course, other: Course, tracks: [Track]) -> Bool {
  at = ringed(mine, other, tracks) else return true
  (lower, upper) = (min(mine.layer, other.layer), max(mine.layer, other.layer))
  lens = Lens(mine.track.lane, at)
  [mine, other].any(it => lens.pointed_at(it, tracks, middle) is none)
    or courses(stack(tracks, lens.lane)).any(it => lower < it.layer < upper and hides(it, at))
}

fn is_uncovered(course: Course, at: Point, tracks: [Track]) -> Bool {
  later = courses(stack(tracks, course.track.lane)).filter(it => it.layer > course.layer)
  not later.any(it => hides(it, at))
}

fn course_of(sighting: Sighting) -> Course {
  Course { track: sighting.track, layer: sighting.layer }
}

fn crossed(sighting: Sighting, vehicle: Vehicle, tracks: [Track]) -> Course? {
  courses(stack(tracks, sighting.track.lane)).first_where(course => course.track.vehicle == vehicle)
}

pub fn draw_exhibit(pen: Pen, exhibit: Exhibit, tracks: [Track]) {
  claim before Lens.show(_, _, shown) { shown == tracks }

  // A track that's shown by itself is labelled with its own depth.
  claim before Lens.label(_, _, labelled, words, _, _) {
    if exhibit is :track(sighting) {
      labelled.track == sighting.track and words == "yours, {notches(labelled.track.depth)} deep"
    }
  }

  fill(pen, whole, "#efe3c4")
  match exhibit {
    :treads(vehicles) => treads(pen, vehicles)
    :depths(measured) => for i, track in measured {
      placed(pen, Point(column(i, measured.size), 0), 1.0, () => cross_section(pen, track))
    }
    :lane(lane) => Lens(lane, lane_point(lane, 0.5)).show(pen, tracks)
    :track(sighting) => {
      lens = Lens(sighting.track.lane, lane_point(sighting.track.lane, 0.5))
      lens.show(pen, tracks)
      lens.label(
        pen,
        course_of(sighting),
        "yours, {notches(sighting.track.depth)} deep",
        Point(270, 16),
        tracks,
      )
    }
    :crossing(sighting, vehicle) => crossing(pen, sighting, vehicle, tracks)
    :theory(theory) => placed(pen, Point(middle.x, 198), 2.2, () => draw_theory(pen, theory))
  }
}

fn column(index: Int, count: Int) -> F64 { exhibit_width * (F64(index) + 0.5) / F64(count) }

fn treads(pen: Pen, vehicles: [Vehicle]) {
  fill(pen, "M0 0 H{exhibit_width} V186 H0 z", clay_color)
  scale = min(3.4, exhibit_width / 42.0 / F64(vehicles.size))
  for i, vehicle in vehicles {
    placed(pen, Point(column(i, vehicles.size), 186), scale, () => {
      draw_ruts(pen, vehicle, vehicle.depth, wheel => straight(wheel))
    })

    caption(
      pen,
      if vehicle == :bicycle { "you" } else { vehicle.title },
      Point(column(i, vehicles.size), 203),
      16.0,
    )
  }
}

fn straight(x: F64) -> List<Point> { List.filled_by(40, step => Point(x, -3.5 * F64(step))) }

// A track from above, and then cut through, with the needle standing in it.
fn cross_section(pen: Pen, track: Track) {
  // Nothing is written on it but this track's own depth, its lane and where it came from.
  claim before caption(_, words, _, _) {
    words.to_int() == track.depth
      or words == track.lane.title
      or words == "from {track.from.phrase}"
  }

  (surface, notch) = (76.0, 12.0)
  (half, depth) = (rut_width(:bicycle, track.depth) * 2.5, notch * F64(track.depth))
  fill(pen, "M-84 0 h168 V{surface} h-168 z", clay_color)
  placed(
    pen,
    Point(0, surface),
    5.0,
    () => draw_ruts(pen, :bicycle, track.depth, wheel => straight(wheel)),
  )
  fill(pen, "M-84 {surface} h168 V172 h-168 z", "#a8754a")
  fill(pen, "M{-half} {surface} v{depth - 6.0} q{half} 12 {2.0 * half} 0 V{surface} z", "#472214")
  stroke(pen, "M0 {surface + depth - 1.0} v-76", "#e9edf0", 3.0)
  disc(pen, Point(0, surface + depth - 78.0), 5.0, "#5b3f86")
  for count in 1..=track.depth {
    stroke(pen, "M-4 {surface + depth - notch * F64(count)} h8", "#f4c430", 2.0)
  }

  caption(pen, "{track.depth}", Point(half + 22.0, surface + 22.0), 28.0)
  caption(pen, track.lane.title, Point(0, 187), 16.0)
  caption(pen, "from {track.from.phrase}", Point(0, 206), 14.0)
}

fn crossing(pen: Pen, sighting: Sighting, vehicle: Vehicle, tracks: [Track]) {
  // Of the two tracks, it's the upper one that's labelled as being on top.
  claim before Lens.label(_, _, labelled, words, _, _) {
    if crossed(sighting, vehicle, tracks) is some(it) and it.layer != sighting.layer {
      words.ends_with("on top") == (labelled.layer == max(it.layer, sighting.layer))
    }
  }

  // And each label names whoever made the track that it points at.
  claim before Lens.label(_, _, labelled, words, _, _) {
    (labelled.track == sighting.track and words.starts_with("you, "))
      or (labelled.track.vehicle == vehicle and words.starts_with(vehicle.title))
  }

  // It always has a ring or the lane's layers, and those are marked at the two tracks that she
  // means.
  claim ring called or draw_layers called
  claim before draw_layers(_, shown, lane, lower, upper) {
    shown == tracks
      and lane == sighting.track.lane
      and crossed(sighting, vehicle, tracks) is some(it)
      and (lower, upper) == (min(it.layer, sighting.layer), max(it.layer, sighting.layer))
  }

  (mine, other) = (course_of(sighting), crossed(sighting, vehicle, tracks) else panic("she saw it"))
  at = spot(:crossing(sighting, vehicle), tracks)
    else panic("the bicycle crosses every track in its lane")
  lens = Lens(sighting.track.lane, at)
  lens.show(pen, tracks)
  (my_place, its_place) = if mine.layer > other.layer {
    ("on top", "underneath")
  } else {
    ("underneath", "on top")
  }

  lens.label(pen, mine, "you, {my_place}", Point(280, 16), tracks)
  lens.label(pen, other, "{vehicle.title}, {its_place}", Point(100, 205), tracks)
  if ringed(mine, other, tracks) is not none { ring(pen) }
  if is_tangled(mine, other, tracks) {
    (lower, upper) = (min(mine.layer, other.layer), max(mine.layer, other.layer))
    placed(pen, Point(0, exhibit_height), 1.0, () => {
      draw_layers(pen, tracks, sighting.track.lane, lower, upper)
    })
  }
}

fn ring(pen: Pen) {
  stroke(pen, circle(middle.x, middle.y, 32), paper, 5.5)
  stroke(pen, circle(middle.x, middle.y, 32), red_pencil, 3.0)
}

// A close-up of a lane, turned so that the lane runs across it.
type Lens { lane: Lane, center: Point, turn: F64 }

fn Lens.new(lane: Lane, center: Point) -> Lens {
  turn = heading(lane, 0.5)
  Lens { lane, center, turn: if turn.cos() < 0.0 { pi - turn } else { -turn } }
}

fn Lens.enlarged(self, point: Point) -> Point {
  (x, y) = ((point.x - @center.x) * enlargement, (point.y - @center.y) * enlargement)
  Point(middle.x + x * @turn.cos() - y * @turn.sin(), middle.y + x * @turn.sin() + y * @turn.cos())
}

fn Lens.show(self, pen: Pen, tracks: [Track]) {
  // It paints all the lane's tracks, from the bottom up, and no others.
  spec here = in_lane(tracks, @lane)
  claim draw_track.calls.size == here.size
  claim before draw_track(_, painted, _, _) { here.get(draw_track.calls.size) == painted.track }

  var rng = random.new(1)
  fill(pen, whole, grass)
  placed(pen, middle, enlargement, () => {
    pen.rotate(@turn)
    pen.translate(-@center.x, -@center.y)
    draw_lane(pen, @lane)
    for end in [@lane.start, @lane.end] { gravel(pen, yard(end), edit rng) }
    for course in courses(stack(tracks, @lane)) { draw_track(pen, course) }
  })

  caption(pen, @lane.title, Point(60, 16), 16.0)
}

fn Lens.label(self, pen: Pen, course: Course, words: Str, at: Point, tracks: [Track]) {
  if @pointed_at(course, tracks, at) is some(point) {
    line(pen, [at, @enlarged(point)], ink, 1.3)
    disc(pen, @enlarged(point), 3.0, paper)
  }

  caption(pen, words, at, 16.0)
}

// The point of the map that a label leads to: the nearest at which its track can be seen.
fn Lens.pointed_at(self, course: Course, tracks: [Track], label: Point) -> Point? {
  wheels(course.track.vehicle)
    .flat_map(wheel => course.pressed(wheel, 1.0))
    .filter(point => (@enlarged(point).x - middle.x).abs() < middle.x - 6.0)
    .filter(point => (@enlarged(point).y - middle.y).abs() < middle.y - 6.0)
    .sorted_by(point => @enlarged(point).distance(label).to_int_clamped())
    .first_where(point => is_uncovered(course, point, tracks))
}
