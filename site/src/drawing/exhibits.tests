import ../rules/almanac { Day, days_of }
import ../rules/clay { stack }
import ../rules/evidence { left_by }
import ../rules/timetables { week_numbers }
import ../rules/village { Lane }
import ../testing/wandering { wander }
import ./close_ups { lone_track_label, my_track_label, other_track_label }
import ./courses { Course, courses, wheels }
import ./sketchpad { exhibit_width }
import ./tracks { rut_width }

test "whatever she rings or points at in a close-up is the track that she names" (
  day: Day,
  choices: [u8; 14],
) {
  set_time_limit(120s)
  check_pointing(left_by(day, wander(day.week, choices).legs))
}

test "she rings and points at the right track, wherever two deep ones lie in any week's traffic" {
  set_time_limit(120s)
  lane = each(Lane.all.filter(it => it.surface != :cobbled))
  var seen = Set<List<Track>>()
  for day in week_numbers.flat_map(days_of) {
    traffic = stack(left_by(day, []).tracks, lane)
    if seen.has(traffic) { continue }
    seen.add(traffic)

    // Nothing lies under the sheep's track.
    for lower in traffic.count(it => it.vehicle == :sheep)..=traffic.size {
      for upper in lower..=traffic.size {
        var tracks = copy traffic
        tracks.insert(upper, Track { lane, from: lane.end, vehicle: :bicycle, depth: 7 })
        tracks.insert(lower, Track { lane, from: lane.start, vehicle: :bicycle, depth: 7 })
        check_pointing(Evidence { day, tracks })
      }
    }
  }
}

fn check_pointing(evidence: Evidence) {
  for sighting in evidence.sightings() {
    lane = sighting.track.lane
    here = courses(stack(evidence.tracks, lane))
    mine = here[sighting.layer]
    check_label(Lens(lane, halfway_along(lane)), mine, evidence.tracks, lone_track_label)
    for passing in [sighting.below, sighting.above].filter_map(it => it) {
      other = here.first_where(it => it.track == passing.track) else panic("it has survived")
      sketch = Sketch(:crossing(sighting, other.track.vehicle), evidence)
      at = sketch.spot() else panic("they cross")
      if sketch.crossing?.is_ringed == true {
        expect top_layer(here, at) == max(mine.layer, other.layer)
        expect covers(mine, at) and covers(other, at)
      } else {
        expect is_churned(here)
      }

      lens = Lens(lane, at)
      check_label(lens, mine, evidence.tracks, my_track_label)
      check_label(lens, other, evidence.tracks, other_track_label)
    }
  }
}

test "a sketch does without the layers only if its ring has just the one track on the other" (
  day: Day,
  choices: [u8; 14],
) {
  set_time_limit(120s)
  check_plain_sketches(left_by(day, wander(day.week, choices).legs))
}

test "a sketch has the layers if a track is so run over that it can be ringed, but not pointed at" {
  check_plain_sketches(
    left_by(Day(1, :monday), wander(1, [0, 0, 0, 0, 0, 0, 0, 0, 0, 28, 0, 0, 0, 0]).legs)
  )
}

fn check_plain_sketches(evidence: Evidence) {
  tracks = evidence.tracks
  for sighting in evidence.sightings() {
    here = courses(stack(tracks, sighting.track.lane))
    for passing in [sighting.below, sighting.above].filter_map(it => it) {
      sketch = Sketch(:crossing(sighting, passing.track.vehicle), evidence)
      if sketch.height() > exhibit_height {
        expect here.size > 2
        continue
      }

      mine = here[sighting.layer]
      other = here.first_where(it => it.track == passing.track) else panic("it has survived")
      at = sketch.spot() else panic("they cross")
      expect sketch.crossing?.is_ringed == true
      expect here.filter(it => covers(it, at)).reversed()[..2]
        == [mine, other].sorted_by(it => -it.layer)
      lens = Lens(sighting.track.lane, at)
      expect [mine, other].all(it => lens.pointed_at(it, tracks, middle) is not none)
    }
  }
}

fn check_label(lens: Lens, course: Course, tracks: [Track], label: Point) {
  here = courses(stack(tracks, lens.lane))
  if lens.pointed_at(course, tracks, label) is some(at) {
    expect top_layer(here, at) == course.layer
    dot = lens.enlarged(at)
    expect 0.0 < dot.x < exhibit_width and 0.0 < dot.y < exhibit_height
  } else {
    expect is_churned(here)
  }
}

// Until a lane has been ridden three times, there's always something to ring and to point at.
fn is_churned(here: [Course]) -> Bool { here.count(it => it.track.vehicle == :bicycle) >= 3 }

// The layer of the track that's seen at a point.
fn top_layer(here: [Course], at: Point) -> Int? { here.last_where(it => covers(it, at))?.layer }

// Whether a point is in one of a track's ruts, or on its lip.
fn covers(course: Course, at: Point) -> Bool {
  reach = rut_width(course.track.vehicle, course.track.depth) / 2.0 + 1.0
  wheels(course.track.vehicle).any(wheel => {
    nearest = course.pressed(wheel, 1.0).min_by(point => point.distance(at)) else panic("it's laid")
    nearest.distance(at) < reach
  })
}
