// Presses that come to a spot on the screen, whatever is there by then.
import test_tabs { BoundingBox, BrowserTab, css, wait }
import ../rules/diary { Diary }
import ../rules/timetables { WeekNumber }
import ../testing/games { early_buns }
import ../testing/playing { follow, resume, sit_down, start_on, whereabouts }
import ../testing/screens { Screen, resize_to }
import ../testing/wandering { wandering_week }

with test_tabs

fn press(tab: BrowserTab, spot: BoundingBox) {
  page = tab.bounding_box(css("html"))
  tab.point_at(css("html"), spot.x + spot.width / 2.0 - page.x, spot.y + spot.height / 2.0 - page.y)
  tab.pointer_down()
  tab.pointer_up()
}

// Scrolls to a button, if need be, and gives where it is in the window.
fn spot_of(tab: BrowserTab, button: Str) -> BoundingBox {
  tab.hover(button)
  tab.bounding_box(button)
}

fn is_at_mondays_theory(tab: BrowserTab) -> Bool {
  tab.texts(css("[aria-current=date], #heading")) == ["Monday", "My theory"]
}

test "on a phone, a second press where Skip was doesn't clear the ride" {
  tab = start_on(:monday)
  tab.resize(390, 844)
  follow(tab, early_buns)
  sit_down(tab)
  saved = tab.stored(:local, "diary")
  spot = spot_of(tab, "Skip to her theory")
  for _ in 0..2 {
    wait(1s)
    press(tab, spot)
  }

  expect is_at_mondays_theory(tab) and tab.stored(:local, "diary") == saved
  expect tab.texts(css(".tally .favorite")) == ["A hidden goat her theory, 1 clue"]
  tab.click("Try Monday again")
  expect whereabouts(tab) == "Monday, 10:00 at the cottage"
}

test "on a tablet, pressing on through her speech doesn't end the day" {
  tab = start_on(:monday)
  resize_to(tab, :tablet)
  sit_down(tab)
  spot = spot_of(tab, "Go on, Aunt")
  for _ in 0..5 {
    wait(1s)
    press(tab, spot)
  }

  expect is_at_mondays_theory(tab)
  tab.click("Go to bed")
  expect whereabouts(tab) == "Tuesday, 10:00 at the cottage"
}

// One of these may come or go as her remarks change in length, and move the buttons sideways.
const scrollbar_width = 17.0

test "on any screen, however it's scrolled, what ends supper is never where she was told to go on" {
  set_time_limit(180s)
  (number, days) = each((1, 1), (8, 3), (23, 5))
  var week = wandering_week(WeekNumber(number), u32(number))
  while week.evenings.size > days { week.take_back_supper() }
  evening = copy week.evenings[days - 1]
  tab = resume(Diary.of(week, evening.ride, true), week: week.number)
  for screen in Screen.all {
    resize_to(tab, screen)
    var spots = List<BoundingBox>()
    while tab.is_enabled("Go on, Aunt") {
      spots += ["Skip to her theory", "Go on, Aunt"].map(button => tab.bounding_box(button))
      tab.press_in("Go on, Aunt", "enter")
    }

    // Scrolling can bring a button to any height, so it has to be off to one side of every spot.
    for button in ["Try {evening.reading.evidence.day.weekday.title} again", "Go to bed"] {
      box = tab.bounding_box(button)
      expect spots.filter(spot => gap_between(spot, box) < scrollbar_width) == []
    }

    expect not spots.is_empty() and not tab.overflows_horizontally(css(".deductions"))
    while tab.is_enabled("Back") { tab.press_in("Back", "enter") }
  }
}

fn gap_between(one: BoundingBox, other: BoundingBox) -> F64 {
  max(one.x - (other.x + other.width), other.x - (one.x + one.width))
}
