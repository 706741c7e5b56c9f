// The notes that are pinned to the map, to warn of traffic, weather and lanes to keep out of.
import icons { Icon }
import ../drawing/layout { Point, lane_point, map_height, map_width }
import ../game
import ../rules/clock
import ../rules/errands { Theory }
import ../rules/village { Lane }
import ./badges { tint, vehicle_icon }

pub view Pin(at: Point, children: view()) {
  <div
    class="pin"
    style.left="{100.0 * at.x / map_width}%"
    style.top="{100.0 * at.y / map_height}%"
  >
    children()
  </div>
}

pub view Warnings() {
  live now = game.ride.rider.time

  for lane in Lane.all { <LaneNotes lane={lane}/> }
  <p class="note weather">
    match game.day.shower() {
      some(time) if time > @now => {
        <Icon name={icons.cloud_rain}/>"Rain at {clock.show(time)}"
      }
      some(time) => {
        <Icon name={icons.cloud_sun}/>"It rained at {clock.show(time)}"
      }
      none => { <Icon name={icons.sun}/>"No rain today" }
    }
  </p>
}

// A lane's notes hang in one column, so that none can cover another.
view LaneNotes(lane: Lane) {
  <Pin at={notes_point(lane)}>
    <div class="notes">
      for passing in game.day.traffic() key (passing.track.lane, passing.time) {
        if passing.track.lane != lane or passing.time < game.ride.rider.time { continue }
        vehicle = passing.track.vehicle
        <span
          class="note due"
          class.sheep={vehicle == :sheep}
          title="The {vehicle.title} in {lane.title}"
        >
          <Icon name={vehicle_icon(vehicle)}/>
          {clock.show(passing.time)}
        </span>
      }
      for theory in Theory.all {
        if theory.shunned == lane and is_at_stake(theory) {
          <span class="note shunned" style.background-color={tint(theory)}>
            <Icon name={icons.ban}/>"spoils the {theory.name}"
          </span>
        }
      }
    </div>
  </Pin>
}

// A lane's notes keep to the side that its name isn't on, where they would otherwise reach it.
fn notes_point(lane: Lane) -> Point {
  match lane {
    :muck_lane => lane_point(lane, 0.47, aside: -30.0)
    :withy_lane => lane_point(lane, 0.45, aside: -36.0)
    :hollow_way => lane_point(lane, 0.37, aside: -16.0)
    :pudding_lane | :coal_hill => lane_point(lane, 0.45, aside: 14.0)
    :market_row => lane_point(lane, 0.42, aside: 10.0)
    :conker_lane => lane_point(lane, 0.6, aside: 14.0)
    :cottage_lane | :yew_walk | :bun_alley | :mill_lane => lane_point(lane, 0.4, aside: -12.0)
    else => lane_point(lane, 0.4)
  }
}

// Whether she has a clue to this theory, or may get one from today's ride.
fn is_at_stake(theory: Theory) -> Bool {
  notebook = game.week.notebook()
  is_in_hand = (game.ride.rider.taken + game.taking).any(errand => errand.theory == theory)
  notebook.keeps(theory) or (is_in_hand and not notebook.struck_out.has(theory))
}
