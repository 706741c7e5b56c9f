// The aunt's lens, which shows part of the map's own lane, enlarged.
import browser
import math { pi }
import random
import ../rules/clay { Track, in_lane, stack }
import ../rules/village { Lane }
import ./courses { Course, courses, wheels }
import ./layout { Point, heading, yard }
import ./paint { Pen, caption, disc, fill, ink, line, paper, placed }
import ./scenery { draw_lane, grass, gravel }
import ./sketchpad { middle, whole_page }
import ./tracks { draw_track, is_uncovered }

const enlargement = 3.2

// Where the lane's name is written.
const lane_label = Point(60, 16)

// A close-up of a lane, turned so that the lane runs across it.
pub type Lens { pub readonly lane: Lane, center: Point, turn: F64 }

pub fn Lens.new(lane: Lane, center: Point) -> Lens {
  turn = heading(lane, 0.5)
  Lens { lane, center, turn: if turn.cos() < 0.0 { pi - turn } else { -turn } }
}

pub fn Lens.enlarged(self, point: Point) -> Point {
  (x, y) = ((point.x - @center.x) * enlargement, (point.y - @center.y) * enlargement)
  Point(middle.x + x * @turn.cos() - y * @turn.sin(), middle.y + x * @turn.sin() + y * @turn.cos())
}

pub fn Lens.show(self, pen: Pen, tracks: [Track]) {
  // It paints all the lane's tracks, from the bottom up, and no others.
  spec here = in_lane(tracks, @lane)
  claim draw_track.calls.size == here.size
  claim before draw_track(_, painted, _, _) { here.get(draw_track.calls.size) == painted.track }

  var rng = random.new(1)
  fill(pen, whole_page, grass)
  placed(pen, middle, enlargement, () => {
    pen.rotate(@turn)
    pen.translate(-@center.x, -@center.y)
    draw_lane(pen, @lane)
    for end in [@lane.start, @lane.end] { gravel(pen, yard(end), edit rng) }
    for course in courses(stack(tracks, @lane)) { draw_track(pen, course) }
  })

  caption(pen, @lane.title, lane_label, 16.0)
}

pub fn Lens.label(self, pen: Pen, course: Course, words: Str, at: Point, tracks: [Track]) {
  if @pointed_at(course, tracks, at) is some(point) {
    line(pen, [at, @enlarged(point)], ink, 1.3)
    disc(pen, @enlarged(point), 3.0, paper)
  }

  caption(pen, words, at, 16.0)
}

// The point of the map that a label leads to: the nearest at which its track can be seen.
pub fn Lens.pointed_at(self, course: Course, tracks: [Track], label: Point) -> Point? {
  wheels(course.track.vehicle)
    .flat_map(wheel => course.pressed(wheel, 1.0))
    .filter(point => (@enlarged(point).x - middle.x).abs() < middle.x - 6.0)
    .filter(point => (@enlarged(point).y - middle.y).abs() < middle.y - 6.0)
    .sorted_by(point => @enlarged(point).distance(label).to_int_clamped())
    .first_where(point => is_uncovered(course, point, tracks))
}
