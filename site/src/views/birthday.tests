import json
import test_tabs { BrowserTab, css }
import ../playing { play_day, resume, start, whereabouts }
import ../rules/diary { Diary }
import ../rules/rides { diary_of, perfect_week }
import ../rules/ways { way_to_win }

with test_tabs

fn shows_tablecloth(tab: BrowserTab) -> Bool {
  box = tab.bounding_box(css("#barn"))
  tab.color_at(css("#barn"), box.width * 0.57, box.height * 0.72).b > 230
}

test "a well covered week ends in a surprise, and both versions of it are shown" {
  set_time_limit(120s)
  tab = start()
  for (plan, told) in perfect_week { play_day(tab, plan, told: told) }
  expect tab.texts(css("#outcome")) == ["The perfect crime"] and shows_tablecloth(tab)
  expect tab.texts(css("#score"))
    == ["You fetched 5 of the 5 things, and she found 0 clues to the party."]
  expect tab.has_text(css("#last-words"), "But where is the raft?")
  expect tab.texts(css(".summing-up li")) == [
    "Monday You carried the lanterns, Pip and the planks. She read the rope and the planks.",
    "Tuesday You carried the trestle table and the gramophone. She read nothing.",
    "Wednesday You carried the fiddler. She read the big drum.",
    "Thursday You carried the cake. She read Pip.",
    "Friday You carried nothing. She read nothing.",
  ]
}

test "an idle week leaves the barn bare, and another can be played" {
  tab = start()
  for _ in 0..5 { play_day(tab, "") }
  expect tab.texts(css("#outcome")) == ["Not quite a party"] and not shows_tablecloth(tab)
  tab.click("Play the week again")
  expect tab.texts(css("[aria-current=date]")) == ["Monday"]
}

test "Saturday offers the next week that hasn't been won, as other tabs win them" {
  set_time_limit(120s)
  tab = resume(Diary { days: way_to_win(29) }, week: 29)
  expect tab.texts(css(".summing-up a")) == ["Go on to week 30"]
  resume(Diary { days: way_to_win(30) }, week: 30).close()
  expect tab.texts(css(".summing-up a")) == ["Go on to week 1"]

  // Week 1 was won before there were records, and hasn't been opened since.
  tab.store(:local, "diary", json.encode(diary_of(perfect_week)))
  tab.click("Go on to week 2")
  expect tab.address() == "/?week=2" and whereabouts(tab) == "Monday, 10:00 at the cottage"
  tab.back()
  expect tab.texts(css("#outcome")) == ["The perfect crime"]
  for number in 2..29 {
    tab.store(:local, "record/{number}", `{"won_with":["goat"]}`)
  }

  expect tab.count(css(".summing-up a")) == 0
}
