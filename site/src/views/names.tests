import json
import test_tabs { BoundingBox, BrowserTab, css, wait }
import ../drawing/layout { Point, lane_line, lane_width, map_width }
import ../rules/almanac { Weekday, hours }
import ../rules/diary { Diary }
import ../rules/errands { Theory }
import ../rules/ride { Ride }
import ../rules/timetables { WeekNumber, week_numbers }
import ../rules/ways { moves }
import ../rules/week { Week }
import ../testing/canvases { blue_tracks, blue_widths }
import ../testing/games { buns_and_rope, oats_ride }
import ../testing/playing { follow, key_of, sit_down, start_on }
import ../testing/screens { check_notes, resize_to, shortlisted_screens, usual_screens }

with test_tabs

// A name as it lies on the screen, in pixels. Its height is the size of its type.
data Plate { lane: Lane, middle: Point, length: F64, height: F64 }

// A name's pin isn't turned with it, and so has its true size. Georgia, which most players will
// get, is wider than the font that tests have, so a name counts as a seventh longer than it is.
fn plates(tab: BrowserTab) -> List<Plate> {
  expect tab.texts(css(".lane-name")) == Lane.all.map(lane => "{lane.title}")
  turned = tab.bounding_boxes(css(".lane-name"))
  pins = tab.bounding_boxes(css(".pin:has(.lane-name)"))
  Lane.all.map(lane => {
    (box, pin) = (turned[Int(lane)], pins[Int(lane)])
    middle = Point(box.x + box.width / 2.0, box.y + box.height / 2.0)
    Plate { lane, middle, length: pin.width * 8.0 / 7.0, height: pin.height }
  })
}

// Points all along a name's top, middle and foot.
fn Plate.points(self) -> List<Point> {
  (cos, sin) = (slant(@lane).cos(), slant(@lane).sin())
  [-0.5, 0.0, 0.5].flat_map(up => List.filled_by(41, step => {
    (x, y) = (@length * (F64(step) / 40.0 - 0.5), @height * up)
    Point(@middle.x + x * cos - y * sin, @middle.y + x * sin + y * cos)
  }))
}

fn Plate.has(self, point: Point) -> Bool {
  if point.distance(@middle) > @length + @height { return false }
  (cos, sin) = (slant(@lane).cos(), slant(@lane).sin())
  (x, y) = (point.x - @middle.x, point.y - @middle.y)
  (x * cos + y * sin).abs() < @length / 2.0 and (y * cos - x * sin).abs() < @height / 2.0
}

fn is_inside(point: Point, box: BoundingBox) -> Bool {
  box.x < point.x < box.x + box.width and box.y < point.y < box.y + box.height
}

// The lanes whose names run into a note, a sign or another name, or off the map.
fn spoiled(tab: BrowserTab) -> List<Lane> {
  (names, map) = (plates(tab), tab.bounding_box(css(".map")))
  notices = css(".note, .sign")
  covers: List<BoundingBox> = if tab.is_visible(notices) { tab.bounding_boxes(notices) } else { [] }
  names
    .filter(
      name => name.points().any(
        point => not is_inside(point, map)
          or covers.any(box => is_inside(point, box))
          or names.any(other => other.lane != name.lane and other.has(point))
      )
    )
    .map(name => name.lane)
}

test "on a wide screen, the lanes' names and their times are all whole" {
  tab = start_on(:tuesday)
  resize_to(tab, :laptop)
  expect spoiled(tab) == []
  for (time, title) in [
    ("12:30", "The post van in Pudding Lane"),
    ("11:30", "The post van in Market Row"),
    ("3:30", "The sheep in Coal Hill"),
    ("1:30", "The tractor in Conker Lane"),
  ] {
    expect tab.texts(css(".due[title='{title}']")) == [time]
  }
}

test "on a phone, all sixteen names can be read, while riding and at supper" {
  tab = start_on(:tuesday)
  resize_to(tab, :phone)
  tab.click("Lane names")
  expect plates(tab).all(name => name.height >= 10.0) and spoiled(tab) == []
  follow(tab, "green home")
  sit_down(tab)
  expect tab.has_text(css("#words"), "I found 2 lengths")
  expect plates(tab).all(name => name.height >= 10.0) and spoiled(tab) == []
}

test "on a phone, the names can be read beside the blue tracks" {
  tab = start_on(:monday, week: 30)
  resize_to(tab, :phone)
  tab.click("My tracks")
  tab.click("Lane names")
  follow(tab, oats_ride)
  expect tab.is_checked("My tracks") and not tab.overflows_horizontally(css("html"))
  expect plates(tab).all(name => name.height >= 10.0) and spoiled(tab) == []
  wait(1s)
  expect blue_tracks(tab) == [(:cottage_lane, 2), (:mill_lane, 2), (:withy_lane, 2)]

  // Even the shallowest is nearly two pixels wide, where its plain rut is about one.
  scale = tab.bounding_box(css(".map")).width / map_width
  expect blue_widths(tab, :mill_lane).all(width => F64(width) * scale > 1.8)
}

test "the switch trades the times and signs for the names, and only a small map needs it" {
  tab = start_on(:tuesday)
  resize_to(tab, :phone)
  expect shown(tab) == (0, 11, 10)
  tab.click("Lane names")
  expect shown(tab) == (16, 0, 0)
  resize_to(tab, :laptop)
  expect shown(tab) == (16, 11, 10) and not tab.is_visible("Lane names")
  resize_to(tab, :phone)
  tab.click("Lane names")
  expect shown(tab) == (0, 11, 10)
}

fn shown(tab: BrowserTab) -> (Int, Int, Int) {
  (tab.texts(css(".lane-name")).size, tab.texts(css(".due")).size, tab.texts(css(".sign")).size)
}

test "every name can be read beside its own lane, on any day or screen" {
  set_time_limit(120s)

  // Monday's ride gives her clues to the goat and the raft, and the drum puts the circus at stake.
  tab = start_on(each(Weekday.all), monday: buns_and_rope)
  check_every_screen(tab)
  follow(tab, "school")
  tab.click("Take the big drum")
  check_every_screen(tab)

  // A column of notes shifts as its times go by.
  resize_to(tab, :small_window)
  for _ in 0..12 {
    tab.click("Wait")
    expect spoiled(tab) == []
  }

  follow(tab, "home")
  sit_down(tab)
  check_every_screen(tab)
}

test "on every day of the other weeks, every name can be read and no note covers another" {
  set_time_limit(120s)
  var week = Week(each(week_numbers[1..]))
  tab = start_on(:monday, week: week.number)
  for _ in Weekday.all {
    tab.store(:local, key_of(week.number), json.encode(Diary.of(week, Ride(week.number), false)))
    expect tab.count(css(".shunned")) == theories_kept(week)
    for screen in shortlisted_screens {
      resize_to(tab, screen)
      check_notes(tab)
      if screen.width >= 1000 { expect spoiled(tab) == [] }
    }

    week = with_more_theories(week)
  }

  expect theories_kept(week) == 3
  resize_to(tab, :phone)
  tab.click("Lane names")
  expect plates(tab).all(name => name.height >= 10.0) and spoiled(tab) == []
}

fn theories_kept(week: Week) -> Int { Theory.all[1..].count(it => week.notebook().keeps(it)) }

// Plays a day so as to give her as many false theories as it can, since each puts a note on the
// map.
fn with_more_theories(week: Week) -> Week {
  var best = copy week
  if not best.have_supper(Ride(week.number), none) { panic("there's a day left") }
  for plan in [
    buns_and_rope,
    "green mill oats green church tent green home",
    "school drum green mill planks green home",
    "green stores greasepaint rope green home",
    "green mill oats green home",
    "green church tent green home",
  ] {
    if theories_kept(best) == 3 { break }
    ride = ridden_patiently(week.number, plan) catch _ { continue }
    var tried = copy week
    if not tried.have_supper(ride, ride.rider.taken.first()) { panic("it ends at home") }
    if theories_kept(tried) > theories_kept(best) { best = tried }
  }

  best
}

// Waits wherever a load isn't ready.
fn ridden_patiently(number: WeekNumber, plan: Str) -> Ride {
  var ride = Ride(number)
  for move in moves(plan) {
    :ride(_, taking) = move else continue
    while taking.any(it => ride.rider.time < hours(number, it).opens) { ride.make(:wait) }
    ride.make(move)
  }

  ride
}

fn check_every_screen(tab: BrowserTab) {
  for screen in usual_screens {
    resize_to(tab, screen)
    if tab.is_visible("Lane names") and not tab.is_checked("Lane names") { tab.click("Lane names") }
    expect (screen, spoiled(tab)) == (screen, [])
    map = tab.bounding_box(css(".map"))
    for name in plates(tab) {
      expect name.height >= 10.0

      // No lane is nearer to it than its own, and it's on the verge, where it hides no track.
      scale = map_width / map.width
      middle = Point((name.middle.x - map.x) * scale, (name.middle.y - map.y) * scale)
      expect Lane.all.min_by(lane => distance_to(lane, middle)) == name.lane
      gap = distance_to(name.lane, middle) - name.height * scale / 2.0 - lane_width / 2.0
      expect 0.0 < gap < 12.0
    }
  }
}

fn distance_to(lane: Lane, point: Point) -> F64 {
  lane_line(lane).map(it => it.distance(point)).min() else panic("a lane has points")
}
