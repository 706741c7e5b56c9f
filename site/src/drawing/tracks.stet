// How tracks look. A rut is opaque, with a lip of pale clay, so it cuts through those under it.
import browser
import random
import ../rules/clay { Track, Vehicle, stack }
import ./courses { Course, courses, wheels }
import ./layout { Point, angle }
import ./paint { Pen, line }

// Draws as much of a track as has been laid, when its maker has gone this share of the way.
pub fn draw_track(pen: Pen, course: Course, share: F64 = 1.0, picks_out_mine: Bool = false) {
  // A track is painted once, as its own maker and depth, and in blue only if it's one to pick out.
  spec is_blue = picks_out_mine and course.track.vehicle == :bicycle
  claim blue_rut.calls.size + draw_ruts.calls.size == 1
  claim before blue_rut(_, _, painted) { is_blue and painted == course.track.depth }
  claim before draw_ruts(_, maker, painted, _) {
    not is_blue and maker == course.track.vehicle and painted == course.track.depth
  }

  Track { vehicle, depth, .. } = course.track
  if picks_out_mine and vehicle == :bicycle {
    blue_rut(pen, course.pressed(0.0, share), depth)
  } else {
    draw_ruts(pen, vehicle, depth, wheel => course.pressed(wheel, share))
  }
}

// `path_of` gives the points that a wheel presses, from its distance to the vehicle's middle.
pub fn draw_ruts(pen: Pen, vehicle: Vehicle, depth: Int, path_of: fn(F64) -> List<Point>) {
  pen.save()
  pen.line_cap = :butt
  if vehicle == :sheep {
    trampling(pen, path_of(0.0))
  } else {
    for wheel in wheels(vehicle) { rut(pen, path_of(wheel), vehicle, depth) }
  }

  if vehicle == :milk_cart {
    stamp(pen, path_of(0.0), horseshoe, "#6e5a48", 0.9, spacing: 3)
  }

  pen.restore()
}

// A deeper rut is wider and darker.
pub fn rut_width(vehicle: Vehicle, depth: Int) -> F64 {
  if vehicle == :milk_cart { 2.0 } else { 2.0 + 1.05 * F64(depth) }
}

// Whether a point is in one of this track's ruts, on its lip, or too near to be told from it.
pub fn hides(course: Course, at: Point) -> Bool {
  reach = rut_width(course.track.vehicle, course.track.depth) / 2.0 + 2.0
  wheels(course.track.vehicle)
    .any(wheel => course.pressed(wheel, 1.0).any(point => point.distance(at) < reach))
}

// Whether no later track in its lane hides this one at a point.
pub fn is_uncovered(course: Course, at: Point, tracks: [Track]) -> Bool {
  later = courses(stack(tracks, course.track.lane)).filter(it => it.layer > course.layer)
  not later.any(it => hides(it, at))
}

pub fn rut_color(vehicle: Vehicle, depth: Int) -> Text {
  if vehicle == :bicycle {
    "hsl(14 58% {43 - 5 * depth}%)"
  } else {
    "hsl(30 20% {44 - 2 * depth}%)"
  }
}

const herringbone = [Point(-0.5, -0.7), Point(0.4, 0), Point(-0.5, 0.7)]
const block_edge = [Point(0, -0.9), Point(0, 0.9), Point(0, 0), Point(1.4, 0)]
const slanted_bar = [Point(-0.6, -0.8), Point(0.6, 0.8)]
const horseshoe = [Point(-2, -1.5), Point(0.6, -2), Point(2, 0), Point(0.6, 2), Point(-2, 1.5)]

fn rut(pen: Pen, points: [Point], vehicle: Vehicle, depth: Int) {
  width = rut_width(vehicle, depth)
  line(pen, points, "#ecc79b", width + 2.0)
  line(pen, points, rut_color(vehicle, depth), width)
  match vehicle {
    :bicycle => stamp(pen, points, herringbone, "#e3a877", 0.6, size: width / 2.0)
    :post_van => stamp(pen, points, block_edge, "#c2a17c", 0.8, size: width / 2.0)
    :tractor => stamp(pen, points, slanted_bar, "#c2a17c", 2.0, size: width / 2.0, spacing: 2)
    else => {}
  }
}

// It covers just what the bicycle's plain rut does, so it hides no more of the tracks under it. Its
// lip is blue too, since the rut alone is about a pixel wide on a phone.
pub fn blue_rut(pen: Pen, points: [Point], depth: Int) {
  width = rut_width(:bicycle, depth)
  pen.save()
  pen.line_cap = :butt
  line(pen, points, "#0030e0", width + 2.0)
  line(pen, points, "#0a78ff", width)
  stamp(pen, points, herringbone, "#6cc0ff", 0.6, size: width / 2.0)
  pen.restore()
}

fn trampling(pen: Pen, points: [Point]) {
  line(pen, points, "#b98c60", 38.0)
  var rng = random.new(3)
  pen.begin_path()
  for i in 1..points.size {
    for _ in 0..4 {
      (x, y) = (rng.float() * 3.0, rng.float() * 33.0 - 17.0)
      turn = angle(points[i - 1], points[i])
      for toe in [-1.0, 1.0] {
        print = [Point(x - 2.6, y + 0.6 * toe), Point(x - 0.8, y + toe)]
        add_print(pen, print, points[i], turn, 1.0)
      }
    }
  }

  pen.line_cap = :round
  pen.stroke_style = "#6e5238"
  pen.line_width = 1.0
  pen.stroke()
}

// Repeats a print along a path, turned to face the way it goes.
fn stamp(
  pen: Pen,
  points: [Point],
  print: [Point],
  color: Str,
  width: F64,
  size: F64 = 1.0,
  spacing: Int = 1,
) {
  pen.begin_path()
  for i in 1..points.size - 1 {
    if i % spacing == 0 {
      add_print(pen, print, points[i], angle(points[i - 1], points[i + 1]), size)
    }
  }

  pen.stroke_style = color
  pen.line_width = width
  pen.stroke()
}

fn add_print(pen: Pen, print: [Point], at: Point, turn: F64, size: F64) {
  (cos, sin) = (turn.cos() * size, turn.sin() * size)
  for i, point in print {
    (x, y) = (at.x + point.x * cos - point.y * sin, at.y + point.x * sin + point.y * cos)
    if i == 0 { pen.move_to(x, y) } else { pen.line_to(x, y) }
  }
}
