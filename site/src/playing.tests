// Steps that the page tests share.
import json
import test_tabs { BrowserTab, open_blank_tab, open_tab }
import ./rules/almanac { Weekday }
import ./rules/diary { Diary, Entry }
import ./rules/errands { Errand }
import ./rules/ways { moves }

pub fn start() -> BrowserTab {
  tab = open_tab("/")
  tab.set_frame_rate(4)
  tab
}

// Opens a saved game in which the child has stayed in on the earlier days, but for any plan for
// Monday. Moves aren't animated.
pub fn start_on(day: Weekday, monday: Str = "") -> BrowserTab {
  days = List.filled_by(Int(day), i => Entry {
    moves: moves(if i == 0 { monday } else { "" }),
    told: none,
  })

  resume(Diary { days })
}

// Opens a saved game.
pub fn resume(diary: Diary) -> BrowserTab {
  tab = open_blank_tab()
  tab.store(:local, "diary", json.encode(diary))
  tab.set_reduced_motion(true)
  tab.visit("/")
  tab.set_frame_rate(4)
  tab
}

pub fn follow(tab: BrowserTab, plan: Str) {
  for move in moves(plan) {
    match move {
      :wait => tab.click("Wait")
      :ride(to, taking) => {
        for errand in taking { tab.click("Take {errand.phrase}") }
        tab.click("Ride to {to.phrase}")
      }
    }
  }
}

pub fn sit_down(tab: BrowserTab, told: Errand? = none) {
  tab.click("Stay in for supper")
  if told is some(errand) { tab.click("I took {errand.phrase}") }
  tab.click("Sit down")
}

pub fn play_day(tab: BrowserTab, plan: Str, told: Errand? = none) {
  follow(tab, plan)
  sit_down(tab, told: told)
  tab.click("Skip to her theory")
  tab.click("Go to bed")
}
