import test_tabs { css, open_blank_tab }
import ./playing { follow, play_day, sit_down, start }

with test_tabs

test "a reload keeps the week, whether it comes on the road or at supper" {
  tab = start()
  play_day(tab, "green mill planks barn mill green home")
  follow(tab, "school drum green")
  tab.reload()
  expect tab.texts(css("#whereabouts")) == ["11:00 at the green"]
  expect tab.has_text(css("#load"), "Carrying the big drum.")
  expect tab.texts(css(".standing"))[2] == "her theory, 1 clue"
  follow(tab, "home")
  sit_down(tab, told: :barrels)
  tab.reload()
  tab.click("Skip to her theory")
  expect tab.has_text(css("#words"), "Consider a fib.") and tab.is_visible("Try Tuesday again")
}

test "two tabs play the same game, and neither undoes the other's moves" {
  (first, second) = (start(), start())
  follow(first, "green")
  follow(second, "mill")
  follow(first, "barn")
  expect second.texts(css("#whereabouts")) == ["11:30 at the barn"]
}

test "a saved game that makes no sense gives a fresh Monday" {
  tab = open_blank_tab()
  tab.store(
    :local,
    "diary",
    each("rubbish", `{"is_supper":true}`, `{"today":[{"ride":["barn",[]]}]}`),
  )
  tab.visit("/")
  expect tab.texts(css("#whereabouts")) == ["10:00 at the cottage"]
}

test "starting over asks first, and drops a load that was only chosen" {
  tab = start()
  follow(tab, "school")
  tab.click("Take the big drum")
  tab.click("Start over")
  tab.click("Cancel")
  expect tab.has_text(css("#load"), "Carrying the big drum.")
  tab.click("Start over")
  tab.click("Start the week again")
  expect tab.has_text(css("#load"), "Carrying nothing.")
  tab.reload()
  expect tab.texts(css("#whereabouts")) == ["10:00 at the cottage"]
}

test "the page fits a phone, by day and at supper" {
  tab = start()
  tab.resize(360, 740)
  follow(tab, "green stores")
  expect not tab.overflows_horizontally(css("html"))
  follow(tab, "green home")
  sit_down(tab)
  expect not tab.overflows_horizontally(css("html"))
}

test "clicking about at random breaks nothing" {
  set_time_limit(120s)
  tab = start()
  tab.run_random_steps(60)
  expect tab.count(css("h1")) == 1
}
