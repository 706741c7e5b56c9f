import test_tabs { css, role }
import ../playing { follow, start }

with test_tabs

test "a load deepens the track from where it's taken to where it's set down" {
  tab = start()
  follow(tab, "green church trestle dot barn")
  expect tab.texts(css("#whereabouts")) == ["11:30 at the barn"]
  expect tab.texts(role(:status)) == ["You set down the trestle table."]
  expect tab.texts(css("#load")) == ["Carrying Dot. Your track is 2 notches deep."]
  tab.click("Undo")
  expect tab.texts(css("#whereabouts")) == ["11:00 at the church"]
  expect tab.has_text(
    css("#load"),
    "the trestle table and Dot, which is all that fits. Your track is 4",
  )
}

test "a third load doesn't fit until one is put back" {
  tab = start()
  follow(tab, "green stores")
  tab.click("Take the rope")
  tab.click("Take Pip")
  expect tab.is_disabled("Take the lanterns")
  tab.click("Take the rope")
  expect tab.is_enabled("Take the lanterns") and tab.is_disabled("Take the greasepaint")
}

test "a choice lapses if the child waits past its hours" {
  tab = start()
  follow(tab, "bakery wait")
  tab.click("Take the stale buns")
  tab.click("Wait")
  expect tab.has_text(css("#load"), "Carrying the stale buns.")
  tab.click("Wait")
  expect tab.has_text(css("#load"), "Carrying nothing.") and tab.is_disabled("Take the stale buns")
}

test "a ride that can't be made says why, and takes no time" {
  tab = start()
  expect tab.is_disabled("Undo")
  tab.click("Ride to the barn")
  expect tab.has_text(role(:status), "more than one lane away")
  follow(tab, "wait ".repeat(12) + "green mill")
  expect tab.texts(role(:status)) == ["You wouldn't be home by five."]
  expect tab.texts(css("#whereabouts")) == ["4:30 at the green"] and tab.is_disabled("Wait")
}

test "it asks for a ringed place just when there is one, at every time of day" {
  tab = start()
  follow(tab, each("", "green"))
  loop {
    expect tab.has_text(css(".offers"), "Choose a ringed place") == (tab.count(css(".next")) > 0)
    if tab.is_disabled("Wait") { break }
    tab.click("Wait")
  }
}
