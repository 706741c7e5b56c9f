import test_tabs { css, role }
import ../testing/playing { follow, play_day, start }

with test_tabs

test "a load deepens the track from where it's taken to where it's set down" {
  tab = start()
  follow(tab, "green church trestle dot barn")
  expect tab.texts(css("#whereabouts")) == ["11:30 at the barn"]
  expect tab.texts(role(:status)) == ["You set down the trestle table."]
  expect tab.texts(css("#load")) == ["Carrying Dot. Your track is 2 notches deep."]
  tab.click("Undo")
  expect tab.texts(css("#whereabouts")) == ["11:00 at the church"]
  expect tab.has_text(
    css("#load"),
    "the trestle table and Dot, which is all that fits. Your track is 4",
  )
}

test "a third load doesn't fit until one is put back" {
  tab = start()
  follow(tab, "green stores")
  tab.click("Take the rope")
  tab.click("Take Pip")
  expect tab.is_disabled("Take the lanterns")
  tab.click("Take the rope")
  expect tab.is_enabled("Take the lanterns") and tab.is_disabled("Take the greasepaint")
}

test "a choice lapses if the child waits past its hours" {
  tab = start()
  follow(tab, "bakery wait")
  tab.click("Take the stale buns")
  tab.click("Wait")
  expect tab.has_text(css("#load"), "Carrying the stale buns.")
  tab.click("Wait")
  expect tab.has_text(css("#load"), "Carrying nothing.") and tab.is_disabled("Take the stale buns")
}

test "a ride that can't be made says why, and takes no time" {
  tab = start()
  expect tab.is_disabled("Undo")
  tab.click("Ride to the barn")
  expect tab.has_text(role(:status), "more than one lane away")
  follow(tab, "wait ".repeat(12) + "green mill")
  expect tab.texts(role(:status)) == ["You wouldn't be home by five."]
  expect tab.texts(css("#whereabouts")) == ["4:30 at the green"] and tab.is_disabled("Wait")
}

test "it asks for a ringed place just when there is one, at every time of day" {
  tab = start()
  follow(tab, each("", "green"))
  loop {
    expect tab.has_text(css(".offers"), "Choose a ringed place") == (tab.count(css(".next")) > 0)
    if tab.is_disabled("Wait") { break }
    tab.click("Wait")
  }
}

test "a thing and a passenger are set down together, and only the passenger is back next day" {
  tab = start()
  follow(tab, "green stores lanterns pip green mill barn")
  expect tab.texts(role(:status)) == ["You set down the lanterns and Pip."]
  follow(tab, "mill green home")
  tab.click("Stay in for supper")
  expect tab.texts(css("#truth")) == ["Between ourselves, it was the lanterns and Pip."]
  expect tab.count(css("#undelivered")) == 0
  tab.click("Not yet")
  play_day(tab, "")
  follow(tab, "green stores")
  expect tab.is_enabled("Take Pip") and not tab.is_visible("Take the lanterns")
}

test "a day of waiting runs out at five, with nothing to own up to" {
  tab = start()
  follow(tab, "wait ".repeat(13))
  expect tab.texts(css("#whereabouts")) == ["4:30 at the cottage"]
  expect tab.texts(css(".offers p")) == ["There's no time to go out again before five."]
  tab.click("Wait")
  expect tab.texts(css("#whereabouts")) == ["5:00 at the cottage"] and tab.is_disabled("Wait")
  expect tab.texts(css(".offers p")) == ["It's five o'clock, and she's putting on her boots."]
  tab.click("Stay in for supper")
  expect tab.is_visible("Sit down") and not tab.has_text(css(".story"), "Between ourselves")
}
