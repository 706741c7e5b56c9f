// The aunt's pencil marks on the map. Her line is broken where she has no track to go on.
import browser
import ../rules/almanac { Day }
import ../rules/clock { day_length }
import ../rules/evidence { five_o_clock, lasts, track_survives }
import ../rules/ride { Leg }
import ./layout { Point, along_from, angle, lane_point }
import ./paint { Pen, circle, disc, ink, line, paper, placed, plum, stroke }

// Her magnifying glass is over the spot that her sketch is of, if there is one.
pub fn draw_tracing(pen: Pen, route: [Leg], day: Day, spot: Point?) {
  claim before arrow(_, leg, is_seen) {
    if 0 <= leg.time < day_length {
      is_seen == lasts(day, leg.lane, 3 * leg.time + 1, five_o_clock)
    }
  }

  for leg in route { arrow(pen, leg, track_survives(day, leg)) }
  if spot is some(at) { placed(pen, at, 1.0, () => magnifier(pen)) }
}

// An arrow keeps to the left verge, so that it hides no track, nor an arrow going the other way.
fn arrow(pen: Pen, leg: Leg, is_seen: Bool) {
  aside = if leg.from == leg.lane.start { -22.0 } else { 22.0 }
  points = List.filled_by(13, i => {
    lane_point(leg.lane, along_from(leg.lane, leg.from, 0.23 + 0.045 * F64(i)), aside: aside)
  })

  for (color, width) in [(paper, 8.0), (plum, 4.0)] {
    if not is_seen { pen.set_line_dash([3, 12]) }
    line(pen, points, color, width)
    pen.set_line_dash([])
    placed(pen, points[12], 1.0, () => {
      pen.rotate(angle(points[11], points[12]))
      stroke(pen, "M-10 -7 L1 0 L-10 7", color, width)
    })
  }
}

fn magnifier(pen: Pen) {
  disc(pen, Point(0, 0), 34.0, "#ffffff38")
  stroke(pen, "M26 26 l30 30", ink, 11.0)
  stroke(pen, circle(0, 0, 34), ink, 7.0)
  stroke(pen, circle(0, 0, 34), "#f0cf72", 4.0)
}
