// Steps that the page tests share.
import test_tabs { BrowserTab, open_tab }
import ./rules/rides { moves }

pub fn start() -> BrowserTab {
  tab = open_tab("/")
  tab.set_frame_rate(4)
  tab
}

pub fn follow(tab: BrowserTab, plan: Str) {
  for move in moves(plan) {
    match move {
      :wait => tab.click("Wait")
      :ride(to, taking) => {
        for errand in taking { tab.click("Take {errand.phrase}") }
        tab.click("Ride to {to.phrase}")
      }
    }
  }
}
