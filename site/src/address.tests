import test_tabs { BrowserTab, css, open_tab, role }
import ./testing/games { early_buns }
import ./testing/playing { follow, listen_until, sit_down, start, whereabouts }

with test_tabs

fn everything_saved(tab: BrowserTab) -> List<(Text, Text?)> {
  tab.stored_keys(:local).map(key => (key, tab.stored(:local, key)))
}

test "a first visit opens week 1, which is read as it always was" {
  tab = start()
  expect tab.address() == "/?week=1" and whereabouts(tab) == "Monday, 10:00 at the cottage"
  expect tab.count(role(:alert)) == 0
  follow(tab, early_buns)
  sit_down(tab)
  listen_until(tab, "The crossing")
  expect tab.has_text(
    css("#words"),
    "In Bun Alley your track lies under the post van's, and the post van went by at 12:00.",
  )
  tab.click("Skip to her theory")
  expect tab.has_text(css("#words"), "Consider the stale buns.")
  expect tab.texts(css(".tally li")).map(it => it.ends_with(" 0 clues"))
    == [true, false, true, true]
  expect tab.address() == "/?week=1"
}

test "with no number, the page opens the week that was last opened" {
  tab = start(address: "/?week=5")
  follow(tab, "green")
  tab.visit("/?week=17")
  tab.visit("/")
  expect tab.address() == "/?week=17" and whereabouts(tab) == "Monday, 10:00 at the cottage"
  expect tab.count(role(:alert)) == 0
}

test "with a wrong number it does the same, says so, and changes nothing that's saved" {
  set_time_limit(120s)
  tab = start()
  follow(tab, "green")
  tab.visit("/?week=17")
  follow(tab, "wait school")
  saved = everything_saved(tab)
  for wrong in ["0", "31", "2.5", "goat", "-1", "%2B3", "1e1", "", "99999999999999999999"] {
    tab.visit("/?week={wrong}")
    expect tab.texts(role(:alert))
      == ["There's no such week. They go from 1 to 30, and this is week 17."]
    expect tab.address() == "/?week=17" and whereabouts(tab) == "Monday, 11:00 at the school"
    expect everything_saved(tab) == saved
  }

  tab.click("Dismiss")
  expect tab.count(role(:alert)) == 0
}

test "an address carries no moves to a friend" {
  tab = start(address: "/?week=30")
  follow(tab, "green mill")
  friend = open_tab(tab.address(), browser: "friend")
  expect friend.address() == "/?week=30" and whereabouts(friend) == "Monday, 10:00 at the cottage"
}
