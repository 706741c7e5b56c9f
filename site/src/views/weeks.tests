import json
import test_tabs { BrowserTab, css, open_blank_tab }
import ../rules/diary { Diary }
import ../rules/timetables { week_numbers }
import ../rules/ways { way_to_win }
import ../testing/games { at_fridays_supper, goat_week, old_game }
import ../testing/playing {
  choose_week, follow, key_of, listed_weeks, play_day, play_days, resume, sit_down, start, start_on,
  whereabouts,
}
import ../testing/screens { resize_to }

with test_tabs

test "an old game is listed as week 1's, and the rest as not begun" {
  tab = open_blank_tab()
  tab.store(:local, "diary", old_game)
  tab.visit("/")
  expect listed_weeks(tab) == ["Week 1 Tuesday"] + List.filled_by(29, i => "Week {i + 2} Not begun")
}

test "an old game that was won is on the record, whichever week is opened first" {
  tab = open_blank_tab()
  tab.store(:local, "diary", json.encode(Diary { days: goat_week }))
  tab.visit("/?week=17")
  expect listed_weeks(tab)[0] == "Week 1 Surprise! Won with the goat"
  choose_week(tab, 1)
  tab.click("Play the week again")
  tab.reload()
  expect listed_weeks(tab)[0] == "Week 1 Not begun Won with the goat"
}

test "changing weeks in mid-ride loses no move" {
  tab = start()
  follow(tab, "bakery buns green")
  tab.visit("/?week=17")
  follow(tab, "wait wait")
  tab.reload()
  expect tab.texts(css("#week")) == ["Week 17"]
  expect whereabouts(tab) == "Monday, 11:00 at the cottage"
  choose_week(tab, 1)
  expect tab.texts(css("#week")) == ["Week 1"] and tab.address() == "/?week=1"
  expect whereabouts(tab) == "Monday, 11:00 at the green"
  expect tab.has_text(css("#load"), "Carrying the stale buns.")
  tab.click("Undo")
  expect whereabouts(tab) == "Monday, 10:30 at the bakery"
  tab.back()
  expect tab.texts(css("#week")) == ["Week 17"]
  expect whereabouts(tab) == "Monday, 11:00 at the cottage"
}

test "changing weeks at supper loses no move, even if the browser has saved nothing" {
  tab = start_on(:tuesday, week: 9)
  tab.set_storage_full(each(false, true))
  follow(tab, "green home")
  sit_down(tab, told: :hay)
  choose_week(tab, 10)
  expect whereabouts(tab) == "Monday, 10:00 at the cottage"
  expect listed_weeks(tab)[8..10] == ["Week 9 Tuesday", "Week 10 Not begun"]
  choose_week(tab, 9)
  tab.click("Skip to her theory")
  expect tab.has_text(css("#words"), "Consider a fib.") and tab.is_visible("Try Tuesday again")
}

test "a week that's won twice shows both theories, and the perfect crime" {
  set_time_limit(180s)
  tab = start_on(:monday)
  play_days(tab, way_to_win(1))
  expect tab.texts(css("#outcome")) == ["The perfect crime"]
  expect listed_weeks(tab)[0] == "Week 1 The perfect crime Won with the raft Perfect crime"
  tab.click("Play the week again")
  play_days(tab, goat_week)
  expect tab.texts(css("#outcome")) == ["Surprise!"]
  tab.reload()
  expect listed_weeks(tab)[..2]
    == ["Week 1 Surprise! Won with the goat and the raft Perfect crime", "Week 2 Not begun"]
}

test "a win isn't on the record until Friday's supper is over" {
  tab = resume(at_fridays_supper(way_to_win(5)), week: 5)
  tab.click("Skip to her theory")
  tab.click("Try Friday again")
  expect listed_weeks(tab)[4] == "Week 5 Friday"
}

test "starting over clears only the week that it was asked of" {
  tab = start_on(:wednesday, week: 3)
  choose_week(tab, 4)
  follow(tab, "green")
  tab.click("Start over")
  tab.back()
  expect not tab.is_visible("Start the week again")
  expect listed_weeks(tab)[2..4] == ["Week 3 Wednesday", "Week 4 Monday"]
  tab.click("Start over")
  tab.click("Start the week again")
  expect listed_weeks(tab)[2..4] == ["Week 3 Not begun", "Week 4 Monday"]
}

test "an open list follows another tab's game, and a chosen week is the last opened" {
  tab = start()
  tab.click("Week 1")
  other = start()
  choose_week(other, 8)
  play_day(other, "")
  expect tab.texts(css(".weeks li"))[7] == "Week 8 Tuesday"
  expect start().address() == "/?week=8" and tab.address() == "/?week=1"
}

test "on a phone, a week is chosen without scrolling sideways, and its shower has one time" {
  set_time_limit(120s)
  tab = start_on(:monday)
  resize_to(tab, :phone)
  tab.click("Week 1")
  box = tab.bounding_box(css(".weeks"))
  expect box.x >= 0.0 and box.x + box.width <= 390.0
  expect not tab.overflows_horizontally(css(".weeks"))
  tab.click(css(".weeks a[href='?week=12']"))
  expect not tab.overflows_horizontally(css("html"))
  for _ in 0..2 {
    expect tab.texts(css(".weather")) == ["No rain today"] and not is_marked_rainy(tab)
    play_day(tab, "")
  }

  expect whereabouts(tab) == "Wednesday, 10:00 at the cottage" and is_marked_rainy(tab)
  expect tab.texts(css(".weather")) == ["Rain at 12:00"]
  tab.click("Traffic")
  expect tab.texts(css("#forecast")) == ["A shower at 12:00"]
  sit_down(tab)
  tab.click("Go on, Aunt")
  expect tab.has_text(css("#words"), "It rained at 12:00,")
}

fn is_marked_rainy(tab: BrowserTab) -> Bool {
  tab.count(css("[aria-current=date] [title=Rain]")) == 1
}

test "when every week has been won by its way, the list says so, and there's no next one" {
  set_time_limit(300s)
  tab = start_on(:monday)
  for week in week_numbers {
    tab.store(:local, key_of(week), json.encode(Diary { days: way_to_win(week) }))
    choose_week(tab, week)
    expect tab.texts(css("#outcome")) == ["The perfect crime"]
    expect tab.count(css(".summing-up a")) == if week < 30 { 1 } else { 0 }
  }

  for i, row in listed_weeks(tab) {
    expect row.starts_with("Week {i + 1} The perfect crime Won with the ")
  }
}
