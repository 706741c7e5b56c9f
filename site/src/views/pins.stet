// The notes that are pinned to the map, to warn of traffic, weather and lanes to keep out of.
import icons { Icon }
import ../drawing/layout { Point, lane_point, map_height, map_width }
import ../game
import ../rules/clock
import ../rules/errands { Theory }
import ./badges { tint, vehicle_icon }

pub view Pin(at: Point, children: view()) {
  <div
    class="pin"
    style.left="{100.0 * at.x / map_width}%"
    style.top="{100.0 * at.y / map_height}%"
  >
    children()
  </div>
}

pub view Warnings() {
  live now = game.ride.rider.time
  live coming = game.day.traffic().filter(passing => passing.time >= @now)

  for i, passing in @coming key i {
    track = passing.track
    earlier = @coming[..i].count(other => other.track.lane == track.lane)
    <Pin at={lane_point(track.lane, 0.4 + 0.25 * F64(earlier))}>
      <span
        class="note due"
        class.sheep={track.vehicle == :sheep}
        title="The {track.vehicle.title} in {track.lane.title}"
      >
        <Icon name={vehicle_icon(track.vehicle)}/>
        {clock.show(passing.time)}
      </span>
    </Pin>
  }
  for theory in Theory.all {
    if theory.shunned is some(lane) and is_at_stake(theory) {
      <Pin at={lane_point(lane, 0.68)}>
        <span class="note shunned" style.background-color={tint(theory)}>
          <Icon name={icons.ban}/>"spoils the {theory.name}"
        </span>
      </Pin>
    }
  }
  <p class="note weather">
    match game.day.shower {
      some(time) if time > @now => {
        <Icon name={icons.cloud_rain}/>"Rain at {clock.show(time)}"
      }
      some(time) => {
        <Icon name={icons.cloud_sun}/>"It rained at {clock.show(time)}"
      }
      none => { <Icon name={icons.sun}/>"No rain today" }
    }
  </p>
}

// Whether she has a clue to this theory, or may get one from today's ride.
fn is_at_stake(theory: Theory) -> Bool {
  notebook = game.week.notebook()
  is_in_hand = (game.ride.rider.taken + game.taking).any(errand => errand.theory == theory)
  notebook.keeps(theory) or (is_in_hand and not notebook.struck_out.has(theory))
}
