// The lanes' names, each lettered along its verge.
import math { pi }
import ../drawing/layout { heading, lane_point }
import ../rules/village { Lane }
import ./pins { Pin }

pub view LaneName(lane: Lane) {
  aside = if lane == :coal_hill { -33.0 } else { 34.0 }  // The church is on its usual side.

  <Pin at={lane_point(lane, 0.5, aside: aside)}>
    <span class="lane-name" style.rotate="{slant(lane)}rad">{lane.title}</span>
  </Pin>
}

// A name follows its lane, but is never upside down.
pub fn slant(lane: Lane) -> F64 {
  turn = heading(lane, 0.5)
  if turn.cos() < -0.2 { turn + pi } else { turn }
}
