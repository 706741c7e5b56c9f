// Where everything is on the map.
import ../rules/village { Lane, Place }

pub const map_width = 1000.0
pub const map_height = 680.0
pub const lane_width = 44.0

// Each place has a gravel yard, which takes no marks. So tracks cross only in the lanes.
pub const yard_radius = 33.0

pub data Point { x: F64, y: F64 }

pub fn Point.new(x: F64, y: F64) -> Point { Point { x, y } }

pub fn Point.distance(self, other: Point) -> F64 { (@x - other.x).hypot(@y - other.y) }

pub fn Point.toward(self, other: Point, share: F64) -> Point {
  Point(@x + (other.x - @x) * share, @y + (other.y - @y) * share)
}

pub table yard(place: Place) -> Point {
  :home    => Point(130, 565)
  :bakery  => Point(145, 300)
  :green   => Point(365, 380)
  :school  => Point(385, 600)
  :stores  => Point(310, 125)
  :church  => Point(610, 300)
  :mill    => Point(680, 585)
  :station => Point(590, 100)
  :barn    => Point(865, 390)
  :farm    => Point(860, 140)
}

// How far the middle of a lane is pulled to one side.
table bend(lane: Lane) -> F64 {
  :pudding_lane or :school_lane or :withy_lane => 30.0
  :mill_lane                                   => -10.0
  :weir_street or :station_road or :cottage_lane => 22.0
  :high_street or :muck_lane or :hollow_way or :long_drove => -24.0
  else                                         => 12.0
}

// A point of a lane. `along` goes from 0 at its start to 1 at its end, and `aside` is the distance
// to the right of its middle.
pub fn lane_point(lane: Lane, along: F64, aside: F64 = 0.0) -> Point {
  (near, far) = tangent(lane, along)
  beside(near.toward(far, along), heading(lane, along), aside)
}

pub fn heading(lane: Lane, along: F64) -> F64 {
  (near, far) = tangent(lane, along)
  angle(near, far)
}

pub fn lane_length(lane: Lane) -> F64 { yard(lane.start).distance(yard(lane.end)) }

pub fn lane_line(lane: Lane, aside: F64 = 0.0) -> List<Point> {
  List.filled_by(25, i => lane_point(lane, F64(i) / 24.0, aside: aside))
}

// Where someone is along a lane, when they've come this share of the way from one of its ends.
pub fn along_from(lane: Lane, from: Place, share: F64) -> F64 {
  if from == lane.start { share } else { 1.0 - share }
}

// A lane is a quadratic curve, which touches the line between these two points.
fn tangent(lane: Lane, along: F64) -> (Point, Point) {
  (start, end) = (yard(lane.start), yard(lane.end))
  control = beside(start.toward(end, 0.5), angle(start, end), bend(lane))
  (start.toward(control, along), control.toward(end, along))
}

pub fn angle(from: Point, to: Point) -> F64 { (to.y - from.y).atan2(to.x - from.x) }

fn beside(point: Point, direction: F64, aside: F64) -> Point {
  Point(point.x - direction.sin() * aside, point.y + direction.cos() * aside)
}
