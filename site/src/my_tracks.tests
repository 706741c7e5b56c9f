// The "My tracks" switch. views/map.tests checks how blue tracks are layered, laid and washed away.
import test_tabs { BrowserTab, TestColor, css, open_blank_tab, open_tab, role, wait }
import ./drawing/layout { Point }
import ./rules/village { Lane }
import ./rules/ways { way_to_win }
import ./testing/canvases {
  Canvas, across, blue_tracks, blue_widths, colors_on, height_of, is_blue,
}
import ./testing/games { oats_ride }
import ./testing/playing {
  choose_week, follow, listed_weeks, listen_until, make, play_day, sit_down, start, start_on,
  whereabouts,
}
import ./testing/screens { resize_to, usual_screens }

with test_tabs

fn every_lane(tab: BrowserTab) -> List<TestColor> { Lane.all.flat_map(lane => across(tab, lane)) }

test "it's off on a first visit, and turning it on doesn't begin the week" {
  tab = start()
  expect not tab.is_checked("My tracks")
  tab.click("My tracks")
  wait(1s)
  expect tab.is_checked("My tracks") and blue_tracks(tab) == []
  expect whereabouts(tab) == "Monday, 10:00 at the cottage"
  expect tab.is_disabled("Undo") and tab.is_disabled("Start over")
  expect listed_weeks(tab)[0] == "Week 1 Not begun"
}

test "each lane of a ride has its blue tracks, and the deeper is the wider" {
  tab = start_on(:monday, week: 30)
  tab.click("My tracks")
  follow(tab, oats_ride)
  wait(1s)
  expect blue_tracks(tab) == [(:cottage_lane, 2), (:mill_lane, 2), (:withy_lane, 2)]

  // The first track, which carried the oats, is on the left here.
  widths = blue_widths(tab, :withy_lane)
  expect widths[0] >= widths[1] + 2
}

test "turned off again, the map is as if it had never been touched" {
  set_time_limit(120s)
  (tab, untouched) = (start_on(:monday, week: 30), open_tab("/?week=30", browser: "another"))
  untouched.set_reduced_motion(true)
  tab.click("My tracks")
  for it in [tab, untouched] { follow(it, oats_ride) }
  wait(1s)
  (plain, picked_out) = (every_lane(untouched), every_lane(tab))
  expect picked_out.any(is_blue) and not plain.any(is_blue)

  // The blue covers no more of the clay than the plain tracks do.
  expect picked_out.map(color => color.a) == plain.map(color => color.a)
  tab.click("My tracks")
  wait(1s)
  expect every_lane(tab) == plain and tab.screen() == untouched.screen()
}

test "Undo takes back a blue track, and leaves the switch on" {
  tab = start_on(:monday, week: 30)
  tab.click("My tracks")
  follow(tab, "green mill")
  tab.click("Undo")
  wait(1s)
  expect blue_tracks(tab) == [(:cottage_lane, 1)] and tab.is_checked("My tracks")
}

test "at supper it turns just the bicycle's tracks blue, and she carries on as she was" {
  set_time_limit(120s)
  tab = start_on(:monday)
  follow(tab, "wait wait wait wait green mill planks barn mill green home")
  sit_down(tab)
  listen_until(tab, "The crossing")
  wait(1s)
  tab.set_reduced_motion(false)
  (said, drawn, plain) = (tab.texts(css(".deductions")), her_drawings(tab), traffic_only(tab))
  expect plain.any(color => color.a == 255)
  tab.click("My tracks")
  expect tab.texts(css(".deductions")) == said and her_drawings(tab) == drawn
  wait(1s)
  expect blue_tracks(tab) == [(:cottage_lane, 2), (:mill_lane, 2), (:withy_lane, 2)]
  expect traffic_only(tab) == plain
  tab.click("Skip to her theory")
  expect tab.texts(css(".tally li")) == [
    "A birthday party 0 clues",
    "A hidden goat 0 clues",
    "A secret raft her theory, 1 clue",
    "Joining the circus 0 clues",
  ]

  tab.click("Go to bed")
  expect tab.texts(css(".lists li", showing: "noted")) == ["Planks +2 noted ✓ at the barn"]
}

// The milk cart's tracks in Market Row, and the post van's in Bun Alley.
fn traffic_only(tab: BrowserTab) -> List<TestColor> {
  across(tab, :market_row) + across(tab, :bun_alley)
}

// A line down the middle of her sketch, and her marks on the lanes that were ridden.
fn her_drawings(tab: BrowserTab) -> List<TestColor> {
  (x, height) = (Canvas.exhibit.width / 2.0, height_of(tab, :exhibit))
  sketch = colors_on(tab, :exhibit, List.filled_by(100, i => Point(x, height * F64(i) / 100.0)))
  marks =
    [Lane.cottage_lane, :mill_lane, :withy_lane].flat_map(it => across(tab, it, canvas: :tracing))
  expect marks.any(color => color.a > 0)
  sketch + marks
}

test "it takes effect at once, with no time spent and no chosen load put back" {
  tab = start()
  follow(tab, "school")
  wait(5s)
  tab.click("Take the big drum")
  tab.click("My tracks")
  expect blue_widths(tab, :school_lane).size == 1
  wait(1s)
  expect blue_tracks(tab) == [(:school_lane, 1)]
  expect whereabouts(tab) == "Monday, 10:30 at the school"
  expect tab.has_text(css("#load"), "Carrying the big drum.")
}

test "it works from the keyboard, and keeps the focus" {
  tab = start_on(:monday)
  follow(tab, "school")
  if each(false, true) {
    follow(tab, "home")
    sit_down(tab)
    tab.click("Skip to her theory")
  }

  tab.focus("Start over")
  for _ in 0..5 {
    if not tab.is_focused("My tracks") { tab.press("tab") }
  }

  for is_on in [true, false] {
    tab.press("space")
    expect tab.is_focused("My tracks") and tab.is_checked("My tracks") == is_on
    expect across(tab, :school_lane).any(is_blue) == is_on
  }
}

test "on any screen it's just under the map, clear of the other controls" {
  tab = start_on(:monday)
  if each(false, true) { sit_down(tab) }
  for screen in usual_screens {
    resize_to(tab, screen)
    (map, switch) =
      (tab.bounding_box(css(".map")), tab.bounding_box(css("label", text: "My tracks")))
    expect tab.is_visible("My tracks") and 0.0 < switch.y - (map.y + map.height) < 12.0
    expect map.x <= switch.x and switch.x + switch.width <= map.x + map.width + 0.5
    below = tab.bounding_boxes(css(".handlebars, .tally"))
    expect below.all(box => box.y > switch.y + switch.height)
    expect not tab.overflows_horizontally(css("html"))

    // A window that's tall enough for the map still has room for the controls.
    if screen.width > 980 and screen.height >= 800 {
      expect below.all(box => box.y + box.height <= F64(screen.height))
    }
  }
}

test "it stays as it was set through another week, a reload and starting over" {
  tab = start()
  tab.click("My tracks")
  choose_week(tab, 17)
  tab.reload()
  expect tab.address() == "/?week=17" and tab.is_checked("My tracks")
  follow(tab, "wait")
  tab.click("Start over")
  tab.click("Start the week again")
  expect tab.is_checked("My tracks")
  tab.click("My tracks")
  choose_week(tab, 1)
  expect not tab.is_checked("My tracks")
  tab.reload()
  expect not tab.is_checked("My tracks")
}

test "it stays on through a day that's tried again and a new day, and a reload paints blue" {
  tab = start_on(:monday)
  tab.click("My tracks")
  sit_down(tab)
  tab.click("Skip to her theory")
  tab.click("Try Monday again")
  expect tab.is_checked("My tracks")
  play_day(tab, "")
  follow(tab, "green")
  expect tab.is_checked("My tracks")
  tab.reload()
  wait(1s)
  expect blue_tracks(tab) == [(:cottage_lane, 1)]
}

test "other tabs follow it, and keep their chosen load and their place in her speech" {
  (riding, dining, other) = (start(), start(address: "/?week=12"), start())
  follow(riding, "school")
  riding.click("Take the big drum")
  sit_down(dining)
  dining.click("Skip to her theory")
  other.click("My tracks")
  expect riding.is_checked("My tracks") and riding.has_text(css("#load"), "Carrying the big drum.")
  expect dining.is_checked("My tracks") and dining.is_visible("Go to bed")
  dining.click("My tracks")
  expect not riding.is_checked("My tracks") and not other.is_checked("My tracks")
}

test "it still works when the browser won't save it" {
  tab = start_on(:monday)
  follow(tab, "school")
  tab.set_storage_full(true)
  tab.click("My tracks")
  expect across(tab, :school_lane).any(is_blue) and tab.count(role(:alert)) == 0
  choose_week(tab, 2)
  expect tab.is_checked("My tracks")
}

test "a saved setting that can't be read counts as off" {
  tab = open_blank_tab()
  tab.store(:local, "my-tracks", "rubbish")
  tab.visit("/")
  expect not tab.is_checked("My tracks")
  tab.click("My tracks")
  tab.reload()
  expect tab.is_checked("My tracks")
}

test "a week has the same suppers, ending and record, however the switch is set" {
  set_time_limit(120s)
  (tab, untouched) = (start_on(:monday, week: 30), open_tab("/?week=30", browser: "another"))
  untouched.set_reduced_motion(true)
  for entry in way_to_win(30) {
    for move in entry.moves {
      tab.click("My tracks")
      for it in [tab, untouched] { make(it, move) }
    }

    for it in [tab, untouched] { sit_down(it, told: entry.told) }
    loop {
      tab.click("My tracks")
      expect tab.texts(css(".deductions, .tally")) == untouched.texts(css(".deductions, .tally"))
      if tab.is_visible("Go to bed") { break }
      for it in [tab, untouched] { it.click("Go on, Aunt") }
    }

    for it in [tab, untouched] { it.click("Go to bed") }
  }

  expect tab.texts(css("#outcome")) == ["The perfect crime"] and tab.screen() == untouched.screen()
  for key in ["diary/30", "record/30"] {
    expect tab.stored(:local, key) is some(saved) and untouched.stored(:local, key) == saved
  }
}
