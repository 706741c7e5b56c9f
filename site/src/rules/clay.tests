fn track(lane: Lane, vehicle: Vehicle) -> Track {
  Track { lane, from: lane.start, vehicle, depth: vehicle.depth }
}

fn pressed(tracks: [Track]) -> Clay {
  var clay = Clay()
  for moment, laid in tracks { clay.press(laid, moment) }
  clay
}

test "a lane shows its tracks in the order they were laid, since the last sheep" (
  passages: List<(Lane, Vehicle)>,
) {
  laid = passages.map(((lane, vehicle)) => track(lane, vehicle))
  visible = pressed(laid).visible()
  for lane in Lane.all {
    here = laid.filter(other => other.lane == lane and lane.surface != :cobbled)
    trampled = here.find_last_where(other => other.vehicle == :sheep) else 0
    expect stack(visible, lane) == here[trampled..]
  }
}

test "rain spares only the lanes under trees" {
  var clay = pressed([track(:mill_lane, :tractor), track(:yew_walk, :bicycle)])
  clay.rain()
  expect clay.visible() == [track(:yew_walk, :bicycle)]
}

test "nothing shows which of two lanes was ridden first" {
  (first, second) = (track(:mill_lane, :bicycle), track(:bun_alley, :bicycle))
  expect pressed([first, second]).visible() == pressed([second, first]).visible()
}
