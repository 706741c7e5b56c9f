import test_tabs { BrowserTab, TestColor, css, wait }
import ../drawing/courses { Course }
import ../playing { follow, play_day, sit_down, start }
import ../rules/clay { Track, Vehicle }
import ../rules/village { Lane }

with test_tabs

fn course(lane: Lane, vehicle: Vehicle, layer: Int) -> Course {
  Course { track: Track { lane, from: lane.start, vehicle, depth: 1 }, layer }
}

fn color_at(tab: BrowserTab, at: Point) -> TestColor {
  wait(15s)
  color_now(tab, at)
}

fn color_now(tab: BrowserTab, at: Point) -> TestColor {
  scale = tab.bounding_box(css("#tracks")).width / map_width
  tab.color_at(css("#tracks"), at.x * scale, at.y * scale)
}

// The bicycle's ruts are red-brown, and the traffic's are gray-brown.
fn is_bicycle(color: TestColor) -> Bool { color.a == 255 and color.r - color.g > 45 }

test "where the bicycle and the van cross, the later one is drawn on top" {
  is_after_van = each(false, true)
  tab = start()
  follow(
    tab,
    if is_after_van { "green wait wait wait bakery" } else { "green wait wait bakery wait" },
  )
  (mine, vans) = if is_after_van { (1, 0) } else { (0, 1) }
  crossing = course(:bun_alley, :bicycle, mine).crossing(course(:bun_alley, :post_van, vans))
  color = color_at(tab, crossing else panic("they cross"))
  expect color.a == 255 and is_bicycle(color) == is_after_van
}

test "Undo takes a track off the map" {
  tab = start()
  follow(tab, "green")
  expect is_bicycle(color_at(tab, course(:cottage_lane, :bicycle, 0).point(0.5)))
  tab.click("Undo")
  expect color_at(tab, course(:cottage_lane, :bicycle, 0).point(0.5)).a == 0
}

test "rain takes the same tracks from the map as from the aunt" {
  tab = start()
  for _ in 0..2 { play_day(tab, "") }
  in_the_open = course(:pudding_lane, :bicycle, 0).point(0.5)
  under_trees = course(:hollow_way, :bicycle, 0).point(0.5)
  follow(tab, "bakery green church barn")
  expect tab.is_visible("Rain at 12:30") and is_bicycle(color_at(tab, in_the_open))
  follow(tab, "mill")
  expect color_at(tab, in_the_open).a == 0 and is_bicycle(color_at(tab, under_trees))
  expect color_at(tab, course(:withy_lane, :bicycle, 0).point(0.5)).a == 0

  // She finds the two lanes under the trees, and the two that are ridden after the shower.
  follow(tab, "green home")
  sit_down(tab)
  expect tab.has_text(css("#words"), "I found 4 lengths")
}

test "an early supper doesn't save a track from the afternoon's rain" {
  tab = start()
  for _ in 0..2 { play_day(tab, "") }
  follow(tab, "green school home")
  spot = course(:conker_lane, :bicycle, 0).point(0.5)
  expect is_bicycle(color_at(tab, spot))
  sit_down(tab)
  expect color_at(tab, spot).a == 0 and tab.has_text(css("#words"), "no trace at all")
}

test "cobbles take no track, even while they're being ridden" {
  (to, lane) = each(("green", Lane.bun_alley), ("stores", Lane.high_street))
  tab = start()
  follow(tab, "bakery")
  wait(5s)
  tab.set_frame_rate(20)
  follow(tab, to)

  // When the cyclist is seen three quarters of the way along, look behind.
  path = course(lane, :bicycle, 0)
  for _ in 0..40 {
    if color_now(tab, path.point(0.75)).a > 0 { break }
    wait(50ms)
  }

  expect color_now(tab, path.point(0.75)).a > 0
  behind = color_now(tab, path.point(0.25))
  expect if lane == :high_street { behind.a == 0 } else { is_bicycle(behind) }
}
