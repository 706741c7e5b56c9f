import test_tabs { css, open_blank_tab }
import ./testing/games { planks_ride }
import ./testing/playing { follow, play_day, sit_down, start, start_on, whereabouts }
import ./testing/screens { resize_to }

with test_tabs

// If this has to change, so does README.md.
test "the README's day goes just as it's shown" {
  tab = start()
  expect whereabouts(tab) == "Monday, 10:00 at the cottage"
  follow(tab, "bakery buns green mill barn")
  expect tab.is_visible("You set down the stale buns.")
  follow(tab, "mill green home")
  expect whereabouts(tab) == "Monday, 1:30 at the cottage"
  tab.click("Stay in for supper")
  expect tab.is_checked("Say nothing")
  tab.click("Sit down")
  for i, words in [
    "The herringbone is yours, and I found 7 lengths of it.",
    "In Bun Alley, leaving the bakery, your track is 2 notches deep.",
    "In Bun Alley your track lies under the post van's, and the post van went by at 12:00. At half an hour a lane, I have you leaving the bakery no later than 11:30. That is too early for the cake.",
    "No child wants yesterday's buns. Something else does.",
    "Consider the stale buns. The vicar's goat has been missing since Sunday.",
  ] {
    if i > 0 { tab.click("Go on, Aunt") }
    expect tab.has_text(css("#words"), words)
  }

  expect tab.texts(css(".tally .favorite")) == ["A hidden goat her theory, 1 clue"]
  tab.click("Go to bed")
  expect whereabouts(tab) == "Tuesday, 10:00 at the cottage"
}

test "a reload keeps the week, whether it comes on the road or at supper" {
  set_time_limit(120s)
  tab = start()
  play_day(tab, planks_ride)
  follow(tab, "school drum green")
  tab.reload()
  expect tab.texts(css("#whereabouts")) == ["11:00 at the green"]
  expect tab.has_text(css("#load"), "Carrying the big drum.")
  expect tab.texts(css(".theory-status"))[2] == "her theory, 1 clue"
  follow(tab, "home")
  sit_down(tab, told: :barrels)
  tab.reload()
  tab.click("Skip to her theory")
  expect tab.has_text(css("#words"), "Consider a fib.") and tab.is_visible("Try Tuesday again")
}

test "two tabs play the same game, and neither undoes the other's moves" {
  (first, second) = (start(), start())
  follow(first, "green")
  follow(second, "mill")
  follow(first, "barn")
  expect second.texts(css("#whereabouts")) == ["11:30 at the barn"]
}

test "when the game changes under a tab, it shows what a tab that's opened afresh would" {
  set_time_limit(120s)
  opened = each("Errands", "Traffic", "Stay in for supper")
  change = each("ride", "go to bed", "start over")
  tab = start_on(:wednesday)
  tab.click("Errands")
  tab.click(opened)
  other = start()
  match change {
    "ride" => follow(other, "green")
    "go to bed" => play_day(other, "")
    else => {
      other.click("Start over")
      other.click("Start the week again")
    }
  }

  fresh = start()
  expect not tab.is_visible("Sit down")
  for it in [tab, fresh] {
    it.click(if opened == "Traffic" { "Traffic" } else { "Errands" })
  }

  expect tab.screen() == fresh.screen()
}

test "a saved game that makes no sense gives a fresh Monday" {
  tab = open_blank_tab()
  tab.store(
    :local,
    "diary",
    each("rubbish", `{"is_supper":true}`, `{"today":[{"ride":["barn",[]]}]}`),
  )
  tab.visit("/")
  expect tab.texts(css("#whereabouts")) == ["10:00 at the cottage"]
}

test "starting over asks first, and drops a load that was only chosen" {
  tab = start()
  follow(tab, "school")
  tab.click("Take the big drum")
  tab.click("Start over")
  tab.click("Cancel")
  expect tab.has_text(css("#load"), "Carrying the big drum.")
  tab.click("Start over")
  tab.click("Start the week again")
  expect tab.has_text(css("#load"), "Carrying nothing.")
  tab.reload()
  expect tab.texts(css("#whereabouts")) == ["10:00 at the cottage"]
}

test "wherever the page puts the focus, pressing Enter there changes nothing that's saved" {
  set_time_limit(120s)
  tab = start_on(:friday)
  follow(tab, "school drum home")
  for control in ["Start over", "Stay in for supper", "Sit down", "Go to bed"] {
    tab.click(control)
    saved = tab.stored(:local, "diary")
    expect tab.count(css(":focus")) == 1
    for _ in 0..10 { tab.press("enter") }
    expect tab.stored(:local, "diary") == saved
    if tab.is_visible("Start the week again") { tab.click("Cancel") }
  }

  expect tab.texts(css("#outcome")) == ["Not quite a party"]
}

test "the page fits a phone, by day and at supper" {
  tab = start()
  resize_to(tab, :small_phone)
  follow(tab, "green stores")
  expect not tab.overflows_horizontally(css("html"))
  follow(tab, "green home")
  sit_down(tab)
  expect not tab.overflows_horizontally(css("html"))
}

test "clicking about at random breaks nothing" {
  set_time_limit(120s)
  tab = start()
  tab.run_random_steps(60)
  expect tab.count(css("h1")) == 1
}
