// Plays the game on the page, by its controls.
import json
import test_tabs { BrowserTab, css, open_blank_tab, open_tab }
import ../rules/almanac { Weekday }
import ../rules/diary { Diary, Entry }
import ../rules/errands { Errand }
import ../rules/ride { Move }
import ../rules/timetables { WeekNumber }
import ../rules/ways { moves }
import ./games { entry }

pub fn start(address: Str = "/") -> BrowserTab {
  tab = open_tab(address)
  tab.set_frame_rate(4)
  tab
}

// Opens a saved game in which the child has stayed in on the earlier days, but for any plan for
// Monday. Moves aren't animated.
pub fn start_on(day: Weekday, monday: Str = "", week: WeekNumber = 1) -> BrowserTab {
  days = List.filled_by(Int(day), i => entry(if i == 0 { monday } else { "" }))
  resume(Diary { days }, week: week)
}

pub fn key_of(week: WeekNumber) -> Text {
  if week == 1 { "diary" } else { "diary/{week}" }
}

// Opens a saved game.
pub fn resume(diary: Diary, week: WeekNumber = 1) -> BrowserTab {
  tab = open_blank_tab()
  tab.store(:local, key_of(week), json.encode(diary))
  tab.set_reduced_motion(true)
  tab.visit("/?week={week}")
  tab.set_frame_rate(4)
  tab
}

// The day, the time and the place, as in "Monday, 10:00 at the cottage".
pub fn whereabouts(tab: BrowserTab) -> Text {
  tab.texts(css("[aria-current=date], #whereabouts")).join(", ")
}

pub fn choose_week(tab: BrowserTab, week: WeekNumber) {
  tab.click(css("#week"))
  tab.click(css(".weeks a[href='?week={week}']"))
}

// Opens the list of weeks, reads it and closes it again.
pub fn listed_weeks(tab: BrowserTab) -> List<Text> {
  tab.click(css("#week"))
  rows = tab.texts(css(".weeks li"))
  tab.click("Close")
  rows
}

pub fn follow(tab: BrowserTab, plan: Str) {
  for move in moves(plan) { make(tab, move) }
}

pub fn make(tab: BrowserTab, move: Move) {
  match move {
    :wait => tab.click("Wait")
    :ride(to, taking) => {
      for errand in taking { tab.click("Take {errand.phrase}") }
      tab.click("Ride to {to.phrase}")
    }
  }
}

pub fn sit_down(tab: BrowserTab, told: Errand? = none) {
  tab.click("Stay in for supper")
  if told is some(errand) { tab.click("I took {errand.phrase}") }
  tab.click("Sit down")
}

pub fn listen_until(tab: BrowserTab, heading: Str) {
  while tab.texts(css("#heading")) != [heading] { tab.click("Go on, Aunt") }
}

pub fn play_day(tab: BrowserTab, plan: Str, told: Errand? = none) {
  play_days(tab, [entry(plan, told: told)])
}

pub fn play_days(tab: BrowserTab, days: [Entry]) {
  for day in days {
    for move in day.moves { make(tab, move) }
    sit_down(tab, told: day.told)
    tab.click("Skip to her theory")
    tab.click("Go to bed")
  }
}
