// All of the map that never changes: the fields, the bare lanes, the trees and the buildings.
import browser
import math { tau }
import random { Rng }
import ../rules/village { Lane, Place }
import ./buildings { draw_building, site }
import ./layout {
  Point, heading, lane_length, lane_line, lane_point, lane_width, map_height, map_width, yard,
  yard_radius,
}
import ./paint { Pen, disc, fill, line, oval, placed, stroke }

pub const grass = "#a3b872"
pub const clay_color = "#cf9c6b"

pub fn draw_scenery(pen: Pen) {
  // A fixed seed makes it the same village at every visit.
  var rng = random.new(7)
  meadow(pen, edit rng)
  fields(pen)
  river(pen)
  railway(pen)
  for lane in Lane.all { draw_lane(pen, lane) }
  for place in Place.all { gravel(pen, yard(place), edit rng) }
  for (at, is_yew) in trees(edit rng) { tree(pen, at, 0.85 + 0.3 * rng.float(), is_yew) }
  for place in Place.all { draw_building(pen, place) }
}

fn anywhere(edit rng: Rng) -> Point { Point(rng.float() * map_width, rng.float() * map_height) }

fn meadow(pen: Pen, edit rng: Rng) {
  fill(pen, "M0 0 H{map_width} V{map_height} H0 z", grass)
  for i in 0..160 {
    color = if i % 2 == 0 { "#d5dc9418" } else { "#6f935014" }
    oval(pen, anywhere(edit rng), 60.0 + 140.0 * rng.float(), 30.0 + 50.0 * rng.float(), color)
  }

  for _ in 0..380 {
    at = anywhere(edit rng)
    stroke(pen, "M{at.x} {at.y} l-2 -4 m4 4 v-5 m2 5 l2 -4", "#6f8f4b90", 0.9)
  }

  for i in 0..170 {
    disc(pen, anywhere(edit rng), 1.4, if i % 3 == 0 { "#f3d65c" } else { "#fdf8e8" })
  }
}

fn fields(pen: Pen) {
  wheat = "M678 178 L800 184 L812 296 L690 252 z"
  fill(pen, wheat, "#dcc673")
  pen.save()
  pen.clip(Path2D(wheat))
  for row in 0..20 { stroke(pen, "M{660 + row * 8} 170 l14 130", "#bfa550", 2.0) }
  pen.restore()
  stroke(pen, wheat, "#6c8c4a", 6.0)
}

fn river(pen: Pen) {
  course = "M1010 500 C930 510 920 600 840 622 S760 660 720 700"
  stroke(pen, course, "#7d9a58", 44.0)
  stroke(pen, course, "#8dbcc4", 34.0)
  stroke(pen, "M960 520 q-10 4 -18 12 M900 586 q-10 10 -22 16 M842 626 l-20 6", "#e5f3f0", 1.5)
}

fn railway(pen: Pen) {
  stroke(pen, "M380 -14 Q440 22 520 22 H1010", "#b5ac98", 22.0)
  pen.save()
  pen.line_cap = :butt
  pen.set_line_dash([3, 7])
  stroke(pen, "M380 -14 Q440 22 520 22 H1010", "#6b4a2f", 16.0)
  pen.restore()
  stroke(pen, "M382 -18 Q441 18 520 18 H1010 M378 -10 Q439 26 520 26 H1010", "#4c4c50", 1.5)
}

pub fn draw_lane(pen: Pen, lane: Lane) {
  var rng = random.new(Int(lane))
  line(pen, lane_line(lane), "#7f9753", lane_width + 8.0)
  if lane.surface == :cobbled { return cobbles(pen, lane, edit rng) }
  line(pen, lane_line(lane), "#ad7c50", lane_width + 2.0)
  line(pen, lane_line(lane), clay_color, lane_width - 2.0)
  for i in 0..90 {
    along = rng.float()
    at = lane_point(lane, along, aside: (rng.float() - 0.5) * (lane_width - 10.0))
    (height, color) = if i % 2 == 0 { (6.0, "#a8703f22") } else { (1.2, "#fff3dc50") }
    oval(pen, at, 5.0 + 14.0 * rng.float(), height, color, turn: heading(lane, along))
  }
}

fn cobbles(pen: Pen, lane: Lane, edit rng: Rng) {
  line(pen, lane_line(lane), "#858078", lane_width)
  rows = (lane_length(lane) / 7.5).to_int_clamped()
  for row in 0..rows {
    along = F64(row) / F64(rows)
    for aside in (row % 2 * 4 - 17)..=19 by 9 {
      color = "hsl(40 9% {62 + rng.below(14)}%)"
      oval(
        pen,
        lane_point(lane, along, aside: F64(aside)),
        6.5,
        8.0,
        color,
        turn: heading(lane, along),
      )
    }
  }
}

pub fn gravel(pen: Pen, middle: Point, edit rng: Rng) {
  disc(pen, middle, yard_radius + 1.5, "#a3946f")
  disc(pen, middle, yard_radius, "#e4d9bb")
  for _ in 0..110 {
    (turn, reach) = (rng.float() * tau, rng.float().sqrt() * (yard_radius - 2.0))
    at = Point(middle.x + turn.cos() * reach, middle.y + turn.sin() * reach)
    disc(pen, at, 0.5 + 0.7 * rng.float(), "#a99b7990")
  }
}

// Where the trees stand, from back to front, and whether each is a yew that shelters a lane.
fn trees(edit rng: Rng) -> List<(Point, Bool)> {
  var found = List<(Point, Bool)>()
  for lane in Lane.all.filter(lane => lane.surface == :sheltered) {
    for step in 3..=9 {
      for aside in [-37.0, 38.0] {
        found.push((lane_point(lane, F64(step) / 11.8, aside: aside), true))
      }
    }
  }

  lanes = Lane.all.flat_map(lane => lane_line(lane))
  clearings = Place.all.map(site) + [Point(745, 230), Point(950, 540), Point(860, 620)]
  for _ in 0..330 {
    at = anywhere(edit rng)
    is_on_railway = at.y < 55.0 and at.x > 370.0
    is_clear =
      lanes.all(it => it.distance(at) > 58.0) and clearings.all(it => it.distance(at) > 82.0)
    if is_clear and not is_on_railway { found.push((at, false)) }
  }

  found.sorted_by(((at, _)) => at.y.to_int_clamped())
}

fn tree(pen: Pen, at: Point, size: F64, is_yew: Bool) {
  (dark, light) = if is_yew { ("#2f5540", "#47724f") } else { ("#5c8547", "#7ea355") }
  placed(pen, at, size, () => {
    oval(pen, Point(3, 13), 34, 12, "#2d401c38")
    if not is_yew { stroke(pen, "M0 4 v10", "#6b4a2f", 4.0) }
    for bough in [Point(-8, 0), Point(8, 0), Point(0, -8)] { disc(pen, bough, 10.5, dark) }
    for bough in [Point(-8, -2), Point(-1, -10), Point(5, -3)] { disc(pen, bough, 6.0, light) }
  })
}
