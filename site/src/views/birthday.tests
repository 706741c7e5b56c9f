import json
import test_tabs { BrowserTab, css }
import ../drawing/layout { Point, map_height, map_width }
import ../rules/diary { Diary, Entry }
import ../rules/ways { way_to_win }
import ../testing/canvases { color_on }
import ../testing/games { lanterns_ride }
import ../testing/playing {
  listed_weeks, play_day, play_days, resume, start, start_on, whereabouts,
}

with test_tabs

fn shows_tablecloth(tab: BrowserTab) -> Bool {
  color_on(tab, :barn, Point(0.57 * map_width, 0.72 * map_height)).b > 230
}

test "a well covered week ends in a surprise, and both versions of it are shown" {
  set_time_limit(120s)
  tab = start()
  play_days(tab, way_to_win(1))
  expect tab.texts(css("#outcome")) == ["The perfect crime"] and shows_tablecloth(tab)
  expect tab.texts(css("#score"))
    == ["You fetched 5 of the 5 things, and she found 0 clues to the party."]
  expect tab.has_text(css("#last-words"), "But where is the raft?")
  expect tab.texts(css(".summing-up li")) == [
    "Monday You carried the lanterns, Pip and the planks. She read the rope and the planks.",
    "Tuesday You carried the trestle table and the gramophone. She read nothing.",
    "Wednesday You carried the fiddler. She read the big drum.",
    "Thursday You carried the cake. She read Pip.",
    "Friday You carried nothing. She read nothing.",
  ]
}

test "an idle week leaves the barn bare, and another can be played" {
  tab = start()
  for _ in 0..5 { play_day(tab, "") }
  expect tab.texts(css("#outcome")) == ["Not quite a party"] and not shows_tablecloth(tab)
  tab.click("Play the week again")
  expect tab.texts(css("[aria-current=date]")) == ["Monday"]
}

test "if she believes in the party, she knew all along, and the week isn't won" {
  set_time_limit(120s)
  tab = start_on(:monday)
  play_days(tab, way_to_win(1).map(day => Entry { ..day, told: none }))
  expect tab.texts(css("#outcome")) == ["She knew all along"]
  expect tab.texts(css("#score"))
    == ["You fetched 5 of the 5 things, and she found 2 clues to the party."]
  expect tab.has_text(css("#last-words"), "“Good heavens, a party!")
  expect tab.texts(css(".summing-up li"))[2]
    == "Wednesday You carried the fiddler. She read the fiddler."
  expect listed_weeks(tab)[0] == "Week 1 She knew all along"
}

test "if she has no theory, she looks in the barn, and the week isn't won" {
  set_time_limit(120s)
  tab = start_on(:monday)
  play_day(tab, lanterns_ride, told: :pip)
  play_days(tab, way_to_win(1)[1..])
  expect tab.texts(css("#outcome")) == ["She looked in the barn"]
  expect tab.texts(css("#score"))
    == ["You fetched 5 of the 5 things, and she found 0 clues to the party."]
  expect tab.has_text(css("#last-words"), "“I confess that I came and looked last night.")
  expect listed_weeks(tab)[0] == "Week 1 She looked in the barn"
}

test "if the party isn't ready, she says what it lacks" {
  set_time_limit(120s)
  tab = start_on(:monday)
  play_days(tab, way_to_win(1)[..2])
  for _ in 0..3 { play_day(tab, "") }
  expect tab.texts(css("#outcome")) == ["Not quite a party"]
  expect tab.texts(css("#score"))
    == ["You fetched 3 of the 5 things, and she found 0 clues to the party."]
  expect tab.has_text(css("#last-words"), "It lacks only the cake and the fiddler.")
}

test "Saturday offers the next week that hasn't been won, as other tabs win them" {
  set_time_limit(120s)
  tab = resume(Diary { days: way_to_win(29) }, week: 29)
  expect tab.texts(css(".summing-up a")) == ["Go on to week 30"]
  resume(Diary { days: way_to_win(30) }, week: 30).close()
  expect tab.texts(css(".summing-up a")) == ["Go on to week 1"]

  // Week 1 was won before there were records, and hasn't been opened since.
  tab.store(:local, "diary", json.encode(Diary { days: way_to_win(1) }))
  tab.click("Go on to week 2")
  expect tab.address() == "/?week=2" and whereabouts(tab) == "Monday, 10:00 at the cottage"
  tab.back()
  expect tab.texts(css("#outcome")) == ["The perfect crime"]
  for number in 2..29 {
    tab.store(:local, "record/{number}", `{"won_with":["goat"]}`)
  }

  expect tab.count(css(".summing-up a")) == 0
}
