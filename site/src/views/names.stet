// The lanes' names, each lettered along its verge.
import math { pi }
import ../drawing/layout { Point, heading, lane_point }
import ../rules/village { Lane }
import ./pins { Pin }

pub view LaneName(lane: Lane) {
  <Pin at={name_point(lane)}>
    <span class="lane-name" style.rotate="{slant(lane)}rad">{lane.title}</span>
  </Pin>
}

// A name is on its lane's right, unless a building or another name needs that side.
fn name_point(lane: Lane) -> Point {
  match lane {
    :pudding_lane | :conker_lane | :station_road => lane_point(lane, 0.5, aside: -37.0)
    :coal_hill => lane_point(lane, 0.56, aside: -37.0)
    :market_row => lane_point(lane, 0.4, aside: -37.0)
    :hollow_way | :long_drove => lane_point(lane, 0.55, aside: 37.0)
    else => lane_point(lane, 0.5, aside: 37.0)
  }
}

// A name follows its lane, but is never upside down.
pub fn slant(lane: Lane) -> F64 {
  turn = heading(lane, 0.5)
  if turn.cos() < -0.2 { turn + pi } else { turn }
}
