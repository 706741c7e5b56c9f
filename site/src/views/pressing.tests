// Presses that come to a spot on the screen, whatever is there by then.
import test_tabs { BoundingBox, BrowserTab, css, wait }
import ../playing { follow, sit_down, start_on, whereabouts }

with test_tabs

fn press(tab: BrowserTab, spot: BoundingBox) {
  page = tab.bounding_box(css("html"))
  tab.point_at(css("html"), spot.x + spot.width / 2.0 - page.x, spot.y + spot.height / 2.0 - page.y)
  tab.pointer_down()
  tab.pointer_up()
}

// Scrolls to a button, if need be, and gives where it is in the window.
fn spot_of(tab: BrowserTab, button: Str) -> BoundingBox {
  tab.hover(button)
  tab.bounding_box(button)
}

fn is_at_mondays_theory(tab: BrowserTab) -> Bool {
  tab.texts(css("[aria-current=date], #heading")) == ["Monday", "My theory"]
}

test "on a phone, a second press where Skip was doesn't clear the ride" {
  tab = start_on(:monday)
  tab.resize(390, 844)
  follow(tab, "bakery buns green mill barn mill green home")
  sit_down(tab)
  saved = tab.stored(:local, "diary")
  spot = spot_of(tab, "Skip to her theory")
  for _ in 0..2 {
    wait(1s)
    press(tab, spot)
  }

  expect is_at_mondays_theory(tab) and tab.stored(:local, "diary") == saved
  expect tab.texts(css(".tally .favorite")) == ["A hidden goat her theory, 1 clue"]
  tab.click("Try Monday again")
  expect whereabouts(tab) == "Monday, 10:00 at the cottage"
}

test "on a tablet, pressing on through her speech doesn't end the day" {
  tab = start_on(:monday)
  tab.resize(768, 1024)
  sit_down(tab)
  spot = spot_of(tab, "Go on, Aunt")
  for _ in 0..5 {
    wait(1s)
    press(tab, spot)
  }

  expect is_at_mondays_theory(tab)
  tab.click("Go to bed")
  expect whereabouts(tab) == "Tuesday, 10:00 at the cottage"
}
