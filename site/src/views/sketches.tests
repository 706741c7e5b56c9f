// Reads her sketches and her arrows back from the screen, and holds them to her words and the
// tracks.
import test_tabs { BrowserTab, TestColor, css, wait }
import ../drawing/layout { Point, lane_point }
import ../drawing/sketchpad { exhibit_height, exhibit_width, middle }
import ../rules/almanac { Weekday }
import ../rules/clay { Track, Vehicle }
import ../rules/diary { Diary }
import ../rules/timetables { WeekNumber }
import ../rules/village { Lane }
import ../supper/remark { Exhibit }
import ../supper/talk { remarks }
import ../testing/canvases {
  color_on, colors_on, has_bicycle_hue, height_of, is_bicycle_rut, is_red_pencil,
}
import ../testing/games { early_buns, hollow_way_ride, late_cake, planks_ride, supper_on }
import ../testing/her_words { layer_named }
import ../testing/playing { follow, listen_until, resume, sit_down, start, start_on }
import ../testing/wandering { wandering_week }

with test_tabs

test "her close-up shows the same track on top as her words do" {
  is_late = each(false, true)
  tab = start()
  follow(tab, if is_late { late_cake } else { early_buns })
  sit_down(tab)
  listen_until(tab, "The crossing")
  expect tab.has_text(css("#words"), if is_late { "lies on top of the" } else { "lies under the" })
  expect is_bicycle_rut(color_on(tab, :exhibit, middle)) == is_late
}

test "her close-up agrees with her words for the milk cart and the tractor too" {
  (day, plan, lies) = each(
    (Weekday.thursday, "green church trestle barn mill green home", "lies under the milk cart's"),
    (
      Weekday.monday,
      "wait green stores rope green mill barn mill green home",
      "lies on top of the milk cart's",
    ),
    (Weekday.tuesday, "school mill planks barn church green home", "lies under the tractor's"),
    (
      Weekday.tuesday,
      "school mill wait wait wait planks barn church green home",
      "lies on top of the tractor's",
    ),
  )
  tab = start_on(day)
  follow(tab, plan)
  sit_down(tab)
  listen_until(tab, "The crossing")
  expect tab.has_text(css("#words"), lies)
  expect is_bicycle_rut(top_rut(tab)) == lies.contains("on top")
}

test "she rings a crossing that can be seen, and not one that a third track has run over" {
  // In Yew Walk, the child goes over the milk cart's track, and later the van goes over both.
  tab = start_on(:thursday)
  follow(tab, "wait green church wait trestle green home")
  sit_down(tab)
  listen_until(tab, "The crossing")
  expect tab.has_text(css("#words"), "In Yew Walk your second track lies on top of the milk cart's")
  expect is_bicycle_rut(top_rut(tab))
}

test "where later tracks cover a crossing, her sketch lists the lane's tracks from the bottom up" {
  tab = start_on(:tuesday)
  follow(
    tab,
    "school home bakery wait stores wait wait rope green mill green stores wait greasepaint green home",
  )
  sit_down(tab)
  listen_until(tab, "The crossing")
  expect tab.has_text(css("#words"), "In Market Row your first track lies on top of the post van's")
  expect not has_ring(tab)
  expect lettering(tab)[3..] == [
    "Layer by layer, with the latest at the top",
    "post van, underneath",
    "your first track, on top",
    "your second track",
    "your third track",
  ]

  expect layers_seen(tab) == [(false, true), (true, true), (true, false), (true, false)]
}

test "her sketch lists the lane's tracks where another of yours lies between the two she rings" {
  tab = start_on(:wednesday)
  follow(
    tab,
    "wait school mill oats planks green home school home school home wait school mill green home",
  )
  sit_down(tab)
  listen_until(tab, "The crossing")
  expect tab.has_text(css("#words"), "In School Lane your first track lies under the post van's")
  expect has_ring(tab) and lettering(tab).has("your first track, underneath")
  expect layers_seen(tab)
    == [(true, true), (true, false), (true, false), (true, false), (false, true), (true, false)]
}

test "her arrows are solid along tracks, and dotted where the rain has left her guessing" {
  tab = start_on(:wednesday)
  follow(tab, hollow_way_ride)
  sit_down(tab)
  tab.click("Skip to her theory")
  wait(1s)

  // An arrow keeps to the left verge. Hollow Way is ridden from its start, and Withy Lane to it.
  for (lane, aside, is_solid) in [(Lane.hollow_way, -22.0, true), (Lane.withy_lane, 22.0, false)] {
    points = List.filled_by(16, i => lane_point(lane, 0.4 + 0.01 * F64(i), aside: aside))
    inked = colors_on(tab, :tracing, points).count(color => color.a == 255 and color.g < 100)
    expect if is_solid { inked == 16 } else { 3 <= inked <= 10 }
  }
}

test "the two ruts that she draws are as deep as she says" {
  tab = start()
  follow(tab, planks_ride)
  sit_down(tab)
  listen_until(tab, "The depth")
  expect tab.has_text(
    css("#words"),
    "sinks 1 notch. In Withy Lane, leaving the mill, your track is 3",
  )

  // The clay's surface is at 76, and a notch is 12. Look beside each needle, between the notches.
  for (share, depth) in [(0.25, 1), (0.75, 3)] {
    for notch in 0..5 {
      at = Point(exhibit_width * share + 3.0, 76.0 + 12.0 * F64(notch) + 6.0)
      expect (color_on(tab, :exhibit, at).r < 100) == (notch < depth)
    }
  }
}

test "the lettering on her sketches gives the depths, the lanes and who is on top" {
  tab = start()
  follow(tab, early_buns)
  sit_down(tab)
  expect lettering(tab) == ["you", "milk cart", "post van"]
  listen_until(tab, "The depth")
  expect lettering(tab)
    == ["1", "Pudding Lane", "from the cottage", "2", "Bun Alley", "from the bakery"]
  listen_until(tab, "The crossing")
  expect tab.has_text(css("#words"), "In Bun Alley your track lies under the post van's")
  expect lettering(tab) == ["Bun Alley", "you, underneath", "post van, on top"] and has_ring(tab)
  listen_until(tab, "So: the stale buns")
  expect lettering(tab) == ["Bun Alley", "yours, 2 notches deep"] and not has_ring(tab)
}

test "through a week, every word and figure on her sketches agrees with the tracks" {
  set_time_limit(120s)
  (number, seed) = each((1, 1), (1, 2), (1, 3), (12, 4), (30, 5))
  var week = wandering_week(WeekNumber(number), u32(seed))
  while week.evenings.last() is some(evening) {
    tab = resume(Diary.of(week, evening.ride, true), week: week.number)
    for i, remark in remarks(evening.reading) {
      if i > 0 { tab.click("Go on, Aunt") }
      check_lettering(tab, remark.exhibit, evening.reading.evidence.tracks)
    }

    tab.close()
    week.take_back_supper()
  }
}

test "however a lane is churned, her sketch shows the order that she gives" {
  set_time_limit(120s)

  // Each lane is ridden all day long, so that it holds up to fifteen tracks, of every maker.
  (day, plan) = each(
    (
      Weekday.monday,
      "bakery buns home {"bakery home ".repeat(2)}bakery cake home {"bakery home ".repeat(3)}",
    ),
    (Weekday.monday, "green stores rope green {"stores green ".repeat(5)}home"),
    (Weekday.tuesday, "green mill planks green mill oats green {"mill green ".repeat(4)}home"),
    (Weekday.thursday, "school wait wait wait drum {"green school ".repeat(4)}home"),
    (Weekday.thursday, "green church trestle green {"church green ".repeat(5)}home"),
  )
  tab = start_on(day)
  follow(tab, plan)
  sit_down(tab)
  reading = supper_on(day, plan)
  for i, remark in remarks(reading) {
    if i > 0 { tab.click("Go on, Aunt") }
    check_lettering(tab, remark.exhibit, reading.evidence.tracks)
  }
}

fn check_lettering(tab: BrowserTab, exhibit: Exhibit, tracks: [Track]) {
  written = lettering(tab)
  match exhibit {
    :treads(_) => {
      makers = tracks.map(it => if it.vehicle == :bicycle { "you" } else { "{it.vehicle.title}" })
      expect written.sorted() == Set.of(makers).keys().sorted()
    }
    :depths(measured) => expect written
      == measured.flat_map(it => ["{it.depth}", "{it.lane.title}", "from {it.from.phrase}"])
    :lane(lane) => expect written == [lane.title]
    :track(sighting) => {
      depth = tracks.filter(it => it.lane == sighting.track.lane)[sighting.layer].depth
      expect written
        == [sighting.track.lane.title, "yours, {depth.with_noun("notch", "notches")} deep"]
    }
    :crossing(sighting, vehicle) => {
      here = tracks.filter(it => it.lane == sighting.track.lane)
      labels: List<Text> = if here[..sighting.layer].any(it => it.vehicle == vehicle) {
        ["you, on top", "{vehicle.title}, underneath"]
      } else {
        ["you, underneath", "{vehicle.title}, on top"]
      }

      expect written[..3] == ["{sighting.track.lane.title}"] + labels
      if written.size > 3 or not has_ring(tab) { check_layers(tab, here, sighting.layer, vehicle) }
    }
    :theory(theory) => expect written == if theory is none { ["?"] } else { [] }
  }
}

// The rows are the lane's tracks, by name and by rut, and just the two that she means are marked.
fn check_layers(tab: BrowserTab, here: [Track], mine: Int, vehicle: Vehicle) {
  (written, rows) = (lettering(tab), layers_seen(tab))
  expect rows.size == here.size and written.size == 4 + here.size
  theirs = here.find_where(it => it.vehicle == vehicle) else panic("it has survived")
  for layer, track in here {
    (name, place) = written[4 + layer].cut_text(", ")
    is_mine = track.vehicle == :bicycle
    expect if is_mine { layer_named(name, here) == layer } else { name == track.vehicle.title }
    expect rows[layer] == (is_mine, layer == mine or layer == theirs)
    expect (place == "on top") == (layer == max(mine, theirs))
    expect (place == "underneath") == (layer == min(mine, theirs))
  }
}

// A rut is darker than bare clay, but its tread is pale, so this takes the darkest of some points.
fn rut_among(tab: BrowserTab, points: [Point]) -> TestColor {
  colors_on(tab, :exhibit, points).min_by(color => color.g) else panic("there are some")
}

// The crossing that she means is in the middle of her close-up.
fn top_rut(tab: BrowserTab) -> TestColor {
  rut = rut_among(tab, [-2.0, 0.0, 2.0].map(x => Point(middle.x + x, middle.y)))
  expect rut.g < 120
  rut
}

// Reads the rows under her close-up, from the foot of the sketch up. Each is 22 high, and gives
// whether its rut is the bicycle's and whether it's boxed in red pencil.
fn layers_seen(tab: BrowserTab) -> List<(Bool, Bool)> {
  var rows = List<(Bool, Bool)>(), y = height_of(tab, :exhibit) - 17.0
  while y > exhibit_height + 30.0 {
    // Look beside the van's tread, and between the others'.
    rut = rut_among(tab, [80.0, 81.5, 83.0, 84.5].map(x => Point(x, y + 1.0)))
    expect rut.a == 255 and rut.g < 145
    rows.push((has_bicycle_hue(rut), is_red_pencil(color_on(tab, :exhibit, Point(8, y)))))
    y -= 22.0
  }

  rows
}

fn lettering(tab: BrowserTab) -> List<Text> {
  (tab.attribute(css("#exhibit"), "aria-description") else "").lines().map(line => "{line}")
}

// Her ring is 32 from the middle of the close-up.
fn has_ring(tab: BrowserTab) -> Bool {
  colors_on(tab, :exhibit, [-32.0, 32.0].map(x => Point(middle.x + x, middle.y))).all(is_red_pencil)
}
