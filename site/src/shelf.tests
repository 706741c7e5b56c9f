import test_tabs { css, open_blank_tab, role }
import ./playing { follow, listed_weeks, play_day, resume, sit_down, start, whereabouts }
import ./rules/diary { Entry }
import ./rules/ways { way_to_win }

with test_tabs

// The page wrote this when there was only one week.
pub const old_game = `{"days":[{"moves":[{"ride":["bakery",[]]},{"ride":["green",["buns"]]},{"ride":["mill",[]]},{"ride":["barn",[]]},{"ride":["mill",[]]},{"ride":["green",[]]},{"ride":["home",[]]}]}],"today":[{"ride":["school",[]]}],"is_supper":false}`

test "a game from before there were thirty weeks opens as week 1, where it was left" {
  tab = open_blank_tab()
  tab.store(:local, "diary", old_game)
  tab.visit("/")
  expect tab.address() == "/?week=1" and whereabouts(tab) == "Tuesday, 10:30 at the school"
  expect tab.texts(css(".lists li", showing: "noted")) == ["Stale buns +1 noted ✓ at the barn"]
}

test "two tabs on different weeks each keep their own game" {
  (first, second) = (start(address: "/?week=3"), start(address: "/?week=4"))
  play_day(first, "")
  follow(second, "green")
  first.reload()
  second.reload()
  expect first.address() == "/?week=3" and whereabouts(first) == "Tuesday, 10:00 at the cottage"
  expect second.address() == "/?week=4" and whereabouts(second) == "Monday, 10:30 at the green"
}

test "moves in one week don't disturb a chosen load or her speech in another" {
  (first, second) = (start(), start(address: "/?week=12"))
  follow(first, "school")
  first.click("Take the big drum")
  follow(second, "green home")
  expect first.has_text(css("#load"), "Carrying the big drum.")
  sit_down(second)
  second.click("Skip to her theory")
  follow(first, "green")
  first.click("Start over")
  first.click("Start the week again")
  expect second.texts(css("#heading")) == ["My theory"]
}

test "the page says when the browser won't save a move, until it has" {
  tab = start(address: "/?week=2")
  tab.set_storage_full(true)
  follow(tab, "green")
  expect tab.texts(role(:alert)) == ["Your changes couldn't be saved on this device."]
  tab.set_storage_full(false)
  follow(tab, "mill")
  expect tab.count(role(:alert)) == 0
  tab.reload()
  expect whereabouts(tab) == "Monday, 11:00 at the mill"
}

test "a saved game that can't be read is set aside at the next move" {
  tab = open_blank_tab()
  tab.store(:local, "diary", "rubbish")
  tab.visit("/")
  follow(tab, "green mill")
  expect tab.stored(:local, "diary.unread") == "rubbish"
}

// A game that has only to go to bed on Friday.
fn last_supper(days: [Entry]) -> Diary { Diary { days, today: days[4].moves, is_supper: true } }

test "a win that the browser refused is saved by the next move, once there's room" {
  set_time_limit(120s)
  tab = resume(last_supper(way_to_win(1)))
  tab.click("Skip to her theory")
  tab.set_storage_full(true)
  tab.click("Go to bed")
  expect tab.texts(css("#outcome")) == ["The perfect crime"]
  expect tab.texts(role(:alert)) == ["Your changes couldn't be saved on this device."]
  tab.set_storage_full(false)
  tab.click("Play the week again")
  follow(tab, "green")
  expect tab.count(role(:alert)) == 0
  tab.reload()
  expect whereabouts(tab) == "Monday, 10:30 at the green"
  expect listed_weeks(tab)[0] == "Week 1 Monday Won with the raft Perfect crime"
}
