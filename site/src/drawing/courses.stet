// The line that each track takes along its lane. The bicycle wobbles from verge to verge, so it
// really does cross every other track there, and the order that the aunt relies on can be seen.
import math { tau }
import ../rules/clay { Track, Vehicle, in_lane }
import ../rules/village { Lane }
import ./layout { Point, along_from, lane_length, lane_point, yard_radius }

// A track's layer is how many others lie under it in its lane.
pub data Course { track: Track, layer: Int }

// Gives each track its layer. They have to be listed from the bottom up.
pub fn courses(tracks: [Track]) -> List<Course> {
  claim result.size == tracks.size
  claim every i, course in result {
    course.track == tracks[i] and course.layer == in_lane(tracks[..i], tracks[i].lane).size
  }

  List.filled_by(tracks.size, i => {
    Course { track: tracks[i], layer: tracks[..i].count(under => under.lane == tracks[i].lane) }
  })
}

// How far each wheel is from the vehicle's middle. The milk cart is narrow, so that the van and the
// tractor don't run in its ruts and hide them.
pub fn wheels(vehicle: Vehicle) -> List<F64> {
  match vehicle {
    :bicycle | :sheep => [0.0]
    :milk_cart => [-4.2, 4.2]
    :post_van => [-9.0, 9.0]
    :tractor => [-10.5, 10.5]
  }
}

// Turning by the golden angle keeps every layer's wobble out of step with the others'.
const golden_angle = 2.39996

fn Course.aside(self, along: F64) -> F64 {
  sway = if @track.vehicle == :bicycle { 16.0 } else { 1.5 }
  narrowing = min(1.0, 3.6 * min(along, 1.0 - along))
  sway * narrowing * (1.3 * tau * along + golden_angle * F64(@layer)).sin()
}

pub fn Course.point(self, along: F64, wheel: F64 = 0.0) -> Point {
  lane_point(@track.lane, along, aside: @aside(along) + wheel)
}

// The share of a lane, at each end, that's gravel and not clay.
fn margin(lane: Lane) -> F64 { (yard_radius + 1.0) / lane_length(lane) }

// The points that a wheel has pressed, in order, when it has gone this share of the way.
pub fn Course.pressed(self, wheel: F64, share: F64) -> List<Point> {
  lane = @track.lane
  step = 3.5 / lane_length(lane)
  count = ((min(share, 1.0 - margin(lane)) - margin(lane)) / step + 1.5).to_int_clamped(0, 200)
  List.filled_by(
    count,
    i => @point(along_from(lane, @track.from, margin(lane) + F64(i) * step), wheel: wheel),
  )
}

// Where a bicycle's course crosses another in its lane, from the middle of the lane outward.
pub fn Course.crossings(self, other: Course) -> List<Point> {
  var found = List<Int>()
  for wheel in wheels(other.track.vehicle) {
    for step in 100..400 {
      if @is_right_of(other, wheel, step) != @is_right_of(other, wheel, step + 1) {
        found.push(step)
      }
    }
  }

  found.sorted_by(step => (step - 250).abs()).map(step => @point(F64(step) / 500.0))
}

fn Course.is_right_of(self, other: Course, wheel: F64, step: Int) -> Bool {
  along = F64(step) / 500.0
  @aside(along) > other.aside(along) + wheel
}

test "the bicycle crosses every other track in its lane" {
  track = Track { lane: :yew_walk, from: :green, vehicle: :bicycle, depth: 1 }
  vehicle = each(Vehicle.all)
  for layer in 0..18 {
    for other in 0..18 {
      theirs = Course { track: Track { ..track, vehicle }, layer: other }
      expect layer == other or not Course { track, layer }.crossings(theirs).is_empty()
    }
  }
}
