import test_tabs { BrowserTab, TestColor, css, wait }
import ../drawing/courses { Course }
import ../playing { follow, start }
import ../rules/clay { Track, Vehicle }
import ../rules/village { Lane }

with test_tabs

fn course(lane: Lane, vehicle: Vehicle, layer: Int) -> Course {
  Course { track: Track { lane, from: lane.start, vehicle, depth: 1 }, layer }
}

fn color_at(tab: BrowserTab, at: Point) -> TestColor {
  wait(15s)
  scale = tab.bounding_box(css("#tracks")).width / map_width
  tab.color_at(css("#tracks"), at.x * scale, at.y * scale)
}

// The bicycle's ruts are red-brown, and the traffic's are gray-brown.
fn is_bicycle(color: TestColor) -> Bool { color.a == 255 and color.r - color.g > 45 }

test "where the bicycle and the van cross, the later one is drawn on top" {
  is_after_van = each(false, true)
  tab = start()
  follow(
    tab,
    if is_after_van { "green wait wait wait bakery" } else { "green wait wait bakery wait" },
  )
  (mine, vans) = if is_after_van { (1, 0) } else { (0, 1) }
  crossing = course(:bun_alley, :bicycle, mine).crossing(course(:bun_alley, :post_van, vans))
  color = color_at(tab, crossing else panic("they cross"))
  expect color.a == 255 and is_bicycle(color) == is_after_van
}

test "Undo takes a track off the map" {
  tab = start()
  follow(tab, "green")
  expect is_bicycle(color_at(tab, course(:cottage_lane, :bicycle, 0).point(0.5)))
  tab.click("Undo")
  expect color_at(tab, course(:cottage_lane, :bicycle, 0).point(0.5)).a == 0
}
