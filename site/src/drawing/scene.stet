// What's drawn over the scenery as a day plays out: the tracks, whoever is moving, and the rain.
import browser
import math { pi }
import random
import ../rules/almanac { Day }
import ../rules/clay { Track, Vehicle }
import ../rules/errands { Errand }
import ../rules/evidence { Event, clay_before, events_at, moments_per_time, was_laid }
import ../rules/ride { Leg }
import ./courses { Course, courses }
import ./figures { draw_vehicle }
import ./layout { Point, along_from, map_height, map_width, yard }
import ./paint { Pen, fill, line, placed }
import ./tracks { draw_track }

// The playhead counts moments, and its fraction is how far the current one has gone.
pub fn draw_day(pen: Pen, day: Day, legs: [Leg], playhead: F64, picks_out_mine: Bool) {
  spec now = playhead.floor().to_int_clamped()
  spec marks = clay_before(day, legs, now).marks

  // It paints all the clay's marks from the bottom up, and then only what's being laid right now.
  claim draw_track.calls.size >= marks.size
  claim before draw_track(_, painted, _, _) {
    if marks.get(draw_track.calls.size) is some(mark) {
      painted.track == mark.track
    } else {
      was_laid(day, legs, painted.track, now)
    }
  }

  claim before draw_track(_, painted, _, _) { painted.track.lane.surface != :cobbled }

  // The switch goes for every one of them, finished or not.
  claim before draw_track(_, _, _, picks_out) { picks_out == picks_out_mine }

  (moment, share) = (playhead.floor().to_int_clamped(), playhead - playhead.floor())
  events: List<Event> = if share > 0.0 { events_at(day, legs, moment) } else { [] }
  laid = clay_before(day, legs, moment).marks.map(mark => mark.track)
  moving = events.filter_map(event => if event is :passage(track) { some(track) } else { none })
  all = courses(laid + moving)

  for course in all[..laid.size] {
    is_washing = events.has(:shower) and course.track.lane.surface == :open
    pen.global_alpha = if is_washing { 1.0 - share } else { 1.0 }
    draw_track(pen, course, picks_out_mine: picks_out_mine)
  }

  pen.global_alpha = 1.0
  for course in all[laid.size..] {
    if course.track.lane.surface != :cobbled {
      draw_track(pen, course, share: share, picks_out_mine: picks_out_mine)
    }
  }

  latest = copy legs.last_where(leg => F64(leg.time * moments_per_time + 1) < playhead)
  if not moving.any(track => track.vehicle == :bicycle) { draw_resting(pen, latest) }
  for course in all[laid.size..] { draw_moving(pen, course, share, latest?.carried else []) }
  if events.has(:shower) { draw_rain(pen, share) }
}

fn draw_resting(pen: Pen, latest: Leg?) {
  leg = latest else return draw_figure(pen, :bicycle, [], yard(:home), false)
  aboard = leg.carried.filter(errand => errand.destination != leg.to)
  draw_figure(pen, :bicycle, aboard, yard(leg.to), yard(leg.to).x < yard(leg.from).x)
}

fn draw_moving(pen: Pen, course: Course, share: F64, carried: [Errand]) {
  Track { lane, from, vehicle, .. } = course.track
  faces_left = course.point(along_from(lane, from, 1.0)).x < yard(from).x
  draw_figure(pen, vehicle, carried, course.point(along_from(lane, from, share)), faces_left)
}

fn draw_figure(pen: Pen, vehicle: Vehicle, carried: [Errand], at: Point, faces_left: Bool) {
  placed(pen, Point(at.x, at.y + 6.0), 1.25, () => {
    if faces_left { pen.scale(-1, 1) }
    draw_vehicle(pen, vehicle, carried)
  })
}

fn draw_rain(pen: Pen, share: F64) {
  var rng = random.new(5)
  pen.global_alpha = min(1.0, 2.0 * (share * pi).sin())
  fill(pen, "M0 0 H{map_width} V{map_height} H0 z", "#2c405566")
  for _ in 0..260 {
    (x, y) = (rng.float() * map_width, (rng.float() + share * 2.5).floor_mod(1.0) * map_height)
    line(pen, [Point(x, y), Point(x - 4.0, y + 20.0)], "#e4f1f8b0", 1.3)
  }

  pen.global_alpha = 1.0
}
