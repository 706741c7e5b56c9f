// Steps that the page tests share.
import test_tabs { BrowserTab, open_tab }
import ./rules/errands { Errand }
import ./rules/rides { moves }

pub fn start() -> BrowserTab {
  tab = open_tab("/")
  tab.set_frame_rate(4)
  tab
}

pub fn follow(tab: BrowserTab, plan: Str) {
  for move in moves(plan) {
    match move {
      :wait => tab.click("Wait")
      :ride(to, taking) => {
        for errand in taking { tab.click("Take {errand.phrase}") }
        tab.click("Ride to {to.phrase}")
      }
    }
  }
}

pub fn sit_down(tab: BrowserTab, told: Errand? = none) {
  tab.click("Stay in for supper")
  if told is some(errand) { tab.click("I took {errand.phrase}") }
  tab.click("Sit down")
}

pub fn play_day(tab: BrowserTab, plan: Str, told: Errand? = none) {
  follow(tab, plan)
  sit_down(tab, told: told)
  tab.click("Skip to her theory")
  tab.click("Go to bed")
}
