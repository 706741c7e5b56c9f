import test_tabs { BrowserTab, css, wait }
import ../drawing/courses { Course, courses, wheels }
import ../drawing/tracks { rut_width }
import ../rules/almanac { Day, Weekday, days_of }
import ../rules/clay { Track, Vehicle }
import ../rules/evidence { left_by }
import ../rules/village { Lane }
import ../testing/canvases { color_on, is_bicycle_rut, is_blue }
import ../testing/games { ridden }
import ../testing/playing { follow, play_day, sit_down, start, start_on }

with test_tabs

fn course(lane: Lane, vehicle: Vehicle, layer: Int) -> Course {
  Course { track: Track { lane, from: lane.start, vehicle, depth: 1 }, layer }
}

// Long enough for the map to play out all that has happened, up to a whole afternoon.
const playback_time = 15s

test "where the bicycle and the van cross, the later one is drawn on top" {
  is_after_van = each(false, true)
  tab = start()
  follow(
    tab,
    if is_after_van { "green wait wait wait bakery" } else { "green wait wait bakery wait" },
  )
  (mine, vans) = if is_after_van { (1, 0) } else { (0, 1) }
  crossings = course(:bun_alley, :bicycle, mine).crossings(course(:bun_alley, :post_van, vans))
  wait(playback_time)
  color = color_on(tab, :tracks, crossings[0])
  expect color.a == 255 and is_bicycle_rut(color) == is_after_van
}

test "Undo takes a track off the map" {
  tab = start()
  follow(tab, "green")
  wait(playback_time)
  expect is_bicycle_rut(color_on(tab, :tracks, course(:cottage_lane, :bicycle, 0).point(0.5)))
  tab.click("Undo")
  wait(playback_time)
  expect color_on(tab, :tracks, course(:cottage_lane, :bicycle, 0).point(0.5)).a == 0
}

test "rain takes the same tracks from the map as from the aunt" {
  tab = start()
  for _ in 0..2 { play_day(tab, "") }
  in_the_open = course(:pudding_lane, :bicycle, 0).point(0.5)
  under_trees = course(:hollow_way, :bicycle, 0).point(0.5)
  follow(tab, "bakery green church barn")
  wait(playback_time)
  expect tab.is_visible("Rain at 12:30") and is_bicycle_rut(color_on(tab, :tracks, in_the_open))
  follow(tab, "mill")
  wait(playback_time)
  expect color_on(tab, :tracks, in_the_open).a == 0
    and is_bicycle_rut(color_on(tab, :tracks, under_trees))
  expect color_on(tab, :tracks, course(:withy_lane, :bicycle, 0).point(0.5)).a == 0

  // She finds the two lanes under the trees, and the two that are ridden after the shower.
  follow(tab, "green home")
  sit_down(tab)
  expect tab.has_text(css("#words"), "I found 4 lengths")
}

test "while the rain falls, a track in the open fades, and one under the trees doesn't" {
  tab = start_on(:wednesday)
  if each(false, true) { tab.click("My tracks") }
  follow(tab, "green church barn wait")
  wait(1s)
  tab.set_reduced_motion(false)
  follow(tab, "wait")
  var is_fading = false
  for _ in 0..16 {
    wait(250ms)
    in_the_open = color_on(tab, :tracks, course(:cottage_lane, :bicycle, 0).point(0.5))
    if 110 < in_the_open.a < 255 { is_fading = true }
    expect color_on(tab, :tracks, course(:hollow_way, :bicycle, 0).point(0.5)).a == 255
  }

  expect is_fading
}

test "an early supper doesn't save a track from the afternoon's rain" {
  tab = start()
  for _ in 0..2 { play_day(tab, "") }
  follow(tab, "green school home")
  spot = course(:conker_lane, :bicycle, 0).point(0.5)
  wait(playback_time)
  expect is_bicycle_rut(color_on(tab, :tracks, spot))
  sit_down(tab)
  wait(playback_time)
  expect color_on(tab, :tracks, spot).a == 0 and tab.has_text(css("#words"), "no trace at all")
}

test "cobbles take no track, even while they're being ridden" {
  (to, lane) = each(("green", Lane.bun_alley), ("stores", Lane.high_street))
  tab = start()
  mine = each(Seen.bicycle, :blue)
  if mine == :blue { tab.click("My tracks") }
  follow(tab, "bakery")
  wait(5s)
  tab.set_frame_rate(20)
  follow(tab, to)

  // When the cyclist is seen three quarters of the way along, look behind.
  path = course(lane, :bicycle, 0)
  for _ in 0..40 {
    if color_on(tab, :tracks, path.point(0.75)).a > 0 { break }
    wait(50ms)
  }

  expect color_on(tab, :tracks, path.point(0.75)).a > 0
  expect seen_at(tab, path.point(0.25)) == if lane == :high_street { Seen.bare } else { mine }
}

// Each ride goes both under and over the day's traffic, and loses tracks to its rain or sheep.
table busy_ride(day: Weekday) -> Str {
  :monday    => "green stores green bakery green home school home"
  :tuesday   => "green mill barn church barn mill green bakery home"
  :wednesday => "green church green wait wait mill barn wait mill green bakery home"
  :thursday  => "school green stores green bakery green stores green mill green school home"
  :friday    => "green church barn mill school green church green mill green bakery home"
}

test "each evening the map shows just the tracks that she finds, with the later on top" {
  set_time_limit(120s)
  Day { week, weekday: day } = each(days_of(1) + [Day(12, :thursday), Day(2, :friday)])
  tab = start_on(day, week: week)
  mine = each(Seen.bicycle, :blue)
  if mine == :blue { tab.click("My tracks") }
  follow(tab, busy_ride(day))
  sit_down(tab)
  wait(1s)
  legs = ridden(busy_ride(day)).legs
  found = courses(left_by(Day(week, day), legs).tracks)
  expect tab.has_text(css("#words"), "I found {found.count(it => is_mine(it))} lengths")

  // Look at each track, and at each of the bicycle's crossings, where no later track covers it.
  var orders = Set<Bool>()
  for i, upper in found {
    above = found[i + 1..].filter(it => it.track.lane == upper.track.lane)
    if ruts(upper).first_where(at => is_clear(at, above)) is some(at) {
      expect seen_at(tab, at) == if is_mine(upper) { mine } else { :traffic }
    }

    for lower in found[..i] {
      if lower.track.lane != upper.track.lane or is_mine(lower) == is_mine(upper) { continue }
      crossings = if is_mine(upper) { upper.crossings(lower) } else { lower.crossings(upper) }
      at = crossings[0]
      if not is_clear(at, above) { continue }
      expect seen_at(tab, at) == if is_mine(upper) { mine } else { :traffic }
      orders.add(is_mine(upper))
    }
  }

  expect orders.size == 2

  // Where she finds nothing, the clay is bare, whatever went by on this day or another.
  for lane in Lane.all {
    here = found.filter(it => it.track.lane == lane)
    for vehicle in [Vehicle.bicycle, :milk_cart, :post_van] {
      if ruts(course(lane, vehicle, 0)).first_where(at => is_clear(at, here)) is some(at) {
        expect seen_at(tab, at) == :bare
      }
    }
  }
}

type Seen = bare | bicycle | blue | traffic

fn seen_at(tab: BrowserTab, at: Point) -> Seen {
  color = color_on(tab, :tracks, at)
  if color.a == 0 { return :bare }
  expect color.a == 255
  if is_blue(color) { :blue } else if is_bicycle_rut(color) { :bicycle } else { :traffic }
}

fn is_mine(course: Course) -> Bool { course.track.vehicle == :bicycle }

// Some points in a track's ruts, away from the yards where the cyclist may be standing.
fn ruts(course: Course) -> List<Point> {
  wheels(course.track.vehicle).flat_map(
    wheel => [0.5, 0.45, 0.55, 0.4, 0.6, 0.35, 0.65].map(along => course.point(along, wheel: wheel))
  )
}

// Whether a point is well away from all of these tracks, with their lips and hoofprints.
fn is_clear(at: Point, others: [Course]) -> Bool {
  others.all(other => {
    Track { vehicle, depth, .. } = other.track
    reach = if vehicle == :sheep { 22.0 } else { rut_width(vehicle, depth) / 2.0 + 2.5 }
    paths = if vehicle == :milk_cart { wheels(vehicle) + [0.0] } else { wheels(vehicle) }
    paths.all(wheel => other.pressed(wheel, 1.0).all(point => point.distance(at) > reach))
  })
}
