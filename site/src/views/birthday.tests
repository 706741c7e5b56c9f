import test_tabs { BrowserTab, css }
import ../playing { play_day, start }
import ../rules/rides { perfect_week }

with test_tabs

fn shows_tablecloth(tab: BrowserTab) -> Bool {
  box = tab.bounding_box(css("#barn"))
  tab.color_at(css("#barn"), box.width * 0.57, box.height * 0.72).b > 230
}

test "a well covered week ends in a surprise, and both versions of it are shown" {
  set_time_limit(120s)
  tab = start()
  for (plan, told) in perfect_week { play_day(tab, plan, told: told) }
  expect tab.texts(css("#outcome")) == ["The perfect crime"] and shows_tablecloth(tab)
  expect tab.texts(css("#score"))
    == ["You fetched 5 of the 5 things, and she found 0 clues to the party."]
  expect tab.has_text(css("#last-words"), "But where is the raft?")
  expect tab.texts(css(".summing-up li")) == [
    "Monday You carried the lanterns, Pip and the planks. She read the rope and the planks.",
    "Tuesday You carried the trestle table and the gramophone. She read nothing.",
    "Wednesday You carried the fiddler. She read the big drum.",
    "Thursday You carried the cake. She read Pip.",
    "Friday You carried nothing. She read nothing.",
  ]
}

test "an idle week leaves the barn bare, and another can be played" {
  tab = start()
  for _ in 0..5 { play_day(tab, "") }
  expect tab.texts(css("#outcome")) == ["Not quite a party"] and not shows_tablecloth(tab)
  tab.click("Play the week again")
  expect tab.texts(css("[aria-current=date]")) == ["Monday"]
}
