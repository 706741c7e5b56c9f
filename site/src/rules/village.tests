test "each place is one lane further from home than its nearest neighbor" {
  place = each(Place.all)
  nearest = place.neighbors().map(other => other.lanes_from_home).min() else panic("it's cut off")
  expect place.lanes_from_home == if place == :home { 0 } else { nearest + 1 }
}

test "a lane is the only one between its ends, whichever way it's ridden" {
  lane = each(Lane.all)
  expect lane_between(lane.start, lane.end) == lane
  expect lane_between(lane.end, lane.start) == lane
}

expect lane_between(:home, :barn) is none
expect Place.barn.neighbors() == [:church, :mill, :farm]
