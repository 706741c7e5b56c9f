// The course of supper. sketches.tests reads the pictures that go with it.
import test_tabs { css }
import ../testing/games { early_buns, hollow_way_ride, late_cake, planks_ride }
import ../testing/playing { follow, listen_until, play_day, sit_down, start }

with test_tabs

test "she goes from tread to depth to crossing to theory, and notes the clue" {
  tab = start()
  follow(tab, early_buns)
  sit_down(tab)
  expect tab.has_text(css("#words"), "I found 7 lengths")
  listen_until(tab, "The depth")
  expect tab.has_text(
    css("#words"),
    "In Bun Alley, leaving the bakery, your track is 2 notches deep.",
  )
  listen_until(tab, "So: the stale buns")
  expect tab.texts(css(".tally li"))[1] == "A hidden goat 0 clues"
  tab.click("Back")
  expect tab.texts(css("#heading")) == ["The crossing"]
  listen_until(tab, "My theory")
  expect tab.texts(css(".tally li"))[..2]
    == ["A birthday party 0 clues", "A hidden goat her theory, 1 clue"]
  tab.click("Go to bed")
  expect tab.texts(css("[aria-current=date]")) == ["Tuesday"]
  expect tab.texts(css(".lists li", showing: "noted")) == ["Stale buns +1 noted ✓ at the barn"]
  follow(tab, "bakery")
  expect tab.count(css(".offers button")) == 1
}

test "a fib that's caught counts toward the party, and trying again forgets it" {
  tab = start()
  follow(tab, late_cake)
  sit_down(tab, told: :buns)
  tab.click("Skip to her theory")
  expect tab.has_text(css("#words"), "Consider a fib and the cake.")
  tab.click("Try Monday again")
  tab.click("Errands")
  expect tab.texts(css(".theory-status")) == ["0 clues", "0 clues", "0 clues", "0 clues"]
  expect tab.texts(css(".lists li", showing: "Cake")) == ["Cake +1 Bakery, from 1:00"]
}

test "pressing Enter once too often in her speech doesn't end the day" {
  tab = start()
  follow(tab, early_buns)
  sit_down(tab)
  for _ in 0..8 { tab.press("enter") }
  expect tab.texts(css("#heading")) == ["My theory"]

  // Both choices are still within the keyboard's reach.
  tab.press("tab")
  expect tab.is_focused("Try Monday again")
  tab.press("tab")
  tab.press("enter")
  expect tab.texts(css("[aria-current=date]")) == ["Tuesday"]
}

test "a story that's chosen and then walked away from isn't told" {
  tab = start()
  tab.click("Stay in for supper")
  tab.click("I took the hay")
  tab.click("Not yet")
  play_day(tab, "green home")
  expect tab.texts(css(".theory-status"))[0] == "0 clues"
}

test "when the goat and the raft tie, she believes in the goat, though the raft came first" {
  tab = start()
  play_day(tab, planks_ride)
  expect tab.texts(css(".theory-status"))[2] == "her theory, 1 clue"
  follow(tab, early_buns)
  sit_down(tab)
  tab.click("Skip to her theory")
  expect tab.texts(css(".tally li"))[1..3]
    == ["A hidden goat her theory, 1 clue", "A secret raft 1 clue"]
  expect tab.has_text(css("#words"), "“Consider the stale buns.")
}

test "she gives up the goat when she finds a track in its lane" {
  tab = start()
  play_day(tab, early_buns)
  play_day(tab, "")
  follow(tab, hollow_way_ride)
  sit_down(tab)
  listen_until(tab, "I was wrong")
  expect tab.has_text(css("#words"), "here is your track, in Hollow Way")
  listen_until(tab, "My theory")
  expect tab.has_text(css("#words"), "I have no theory")
  expect tab.texts(css(".tally li"))[1] == "A hidden goat struck out"
}

test "her notebook shows no theory that tonight's tracks contradict, at any point of supper" {
  tab = start()
  play_day(tab, early_buns)
  play_day(tab, "")
  follow(tab, hollow_way_ride)
  sit_down(tab)
  for heading in ["The treads", "The rain", "I was wrong", "My theory"] {
    listen_until(tab, heading)
    expect tab.texts(css(".tally li"))[1] == "A hidden goat struck out"
    expect tab.count(css(".tally .favorite")) == 0
  }
}

test "a load that's brought home is warned about, and is back in its shop the next day" {
  tab = start()
  follow(tab, "school drum home")
  tab.click("Stay in for supper")
  expect tab.has_text(css("#undelivered"), "You haven't delivered the big drum.")
  tab.press("escape")
  play_day(tab, "")
  follow(tab, "school")
  expect tab.has_text(css("#load"), "Carrying nothing.") and tab.is_enabled("Take the big drum")
}
