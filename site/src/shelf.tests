import random
import test_tabs { BrowserTab, css, open_blank_tab, role }
import ./rules/errands { Theory }
import ./rules/ways { way_to_win }
import ./testing/games { at_fridays_supper, goat_week, old_game }
import ./testing/playing {
  choose_week, follow, key_of, listed_weeks, play_day, resume, sit_down, start, start_on,
  whereabouts,
}

with test_tabs

test "a game from before there were thirty weeks opens as week 1, where it was left" {
  tab = open_blank_tab()
  tab.store(:local, "diary", old_game)
  tab.visit("/")
  expect tab.address() == "/?week=1" and whereabouts(tab) == "Tuesday, 10:30 at the school"
  expect tab.texts(css(".lists li", showing: "noted")) == ["Stale buns +1 noted ✓ at the barn"]
}

test "two tabs on different weeks each keep their own game" {
  (first, second) = (start(address: "/?week=3"), start(address: "/?week=4"))
  play_day(first, "")
  follow(second, "green")
  first.reload()
  second.reload()
  expect first.address() == "/?week=3" and whereabouts(first) == "Tuesday, 10:00 at the cottage"
  expect second.address() == "/?week=4" and whereabouts(second) == "Monday, 10:30 at the green"
}

test "moves in one week don't disturb a chosen load or her speech in another" {
  (first, second) = (start(), start(address: "/?week=12"))
  follow(first, "school")
  first.click("Take the big drum")
  follow(second, "green home")
  expect first.has_text(css("#load"), "Carrying the big drum.")
  sit_down(second)
  second.click("Skip to her theory")
  follow(first, "green")
  first.click("Start over")
  first.click("Start the week again")
  expect second.texts(css("#heading")) == ["My theory"]
}

test "the page says when the browser won't save a move, until it has" {
  tab = start(address: "/?week=2")
  tab.set_storage_full(true)
  follow(tab, "green")
  expect tab.texts(role(:alert)) == ["Your changes couldn't be saved on this device."]
  tab.set_storage_full(false)
  follow(tab, "mill")
  expect tab.count(role(:alert)) == 0
  tab.reload()
  expect whereabouts(tab) == "Monday, 11:00 at the mill"
}

test "a saved game that can't be read is set aside at the next move" {
  tab = open_blank_tab()
  tab.store(:local, "diary", "rubbish")
  tab.visit("/")
  follow(tab, "green mill")
  expect tab.stored(:local, "diary.unread") == "rubbish"
}

test "a win that the browser refused is saved by the next move, once there's room" {
  set_time_limit(120s)
  tab = resume(at_fridays_supper(way_to_win(1)))
  tab.click("Skip to her theory")
  tab.set_storage_full(true)
  tab.click("Go to bed")
  expect tab.texts(css("#outcome")) == ["The perfect crime"]
  expect tab.texts(role(:alert)) == ["Your changes couldn't be saved on this device."]
  tab.set_storage_full(false)
  tab.click("Play the week again")
  follow(tab, "green")
  expect tab.count(role(:alert)) == 0
  tab.reload()
  expect whereabouts(tab) == "Monday, 10:30 at the green"
  expect listed_weeks(tab)[0] == "Week 1 Monday Won with the raft Perfect crime"
}

type Deed = win | play_on | change_week | fill_or_free
data Win { week: WeekNumber, theory: Theory, is_perfect: Bool }

const winning_games = [
  (Win { week: 1, theory: :raft, is_perfect: true }, way_to_win(1)),
  (Win { week: 1, theory: :goat, is_perfect: false }, goat_week),
  (Win { week: 2, theory: :circus, is_perfect: true }, way_to_win(2)),
]

// One of two tabs, with the wins and the weeks that the browser has refused it.
type Player { tab: BrowserTab, week: WeekNumber = 1, wins: List<Win> = [], unsaved: List<Int> = [] }

test "whatever two tabs do, a win is safe once there's room and its week has been played on" {
  set_time_limit(180s)
  var rng = random.new(each(1..=6))
  var players = [Player { tab: start_on(:monday) }, Player { tab: start_on(:monday) }]
  var is_full = true, safe = List<Win>()
  players[0].tab.set_storage_full(is_full)
  for step in 0..30 {
    at = rng.below(2)
    tab = players[at].tab
    deeds: List<Deed> = [:win, :play_on, :play_on, :play_on, :change_week, :fill_or_free]
    deed = if step < 2 { :win } else { rng.choice(deeds) else panic("there are some") }
    match deed {
      :win => {
        (win, days) = winning_games[rng.below(winning_games.size)]
        tab.store(:local, key_of(win.week), json.encode(at_fridays_supper(days)))
        tab.visit("/?week={win.week}")
        tab.click("Skip to her theory")
        tab.click("Go to bed")
        players[at] = Player { tab, week: win.week, wins: [win] }
      }
      :play_on => play_on(tab)
      :change_week => {
        players[at].week = if players[at].week == 1 { 2 } else { 1 }
        choose_week(tab, players[at].week)
      }
      :fill_or_free => {
        is_full = not is_full
        tab.set_storage_full(is_full)
      }
    }

    week = players[at].week
    if deed is :win | :play_on {
      players[at].unsaved.retain(it => it != week)
      if is_full {
        players[at].unsaved.push(week)
      } else {
        for player in players { safe += player.wins.filter(win => win.week == week) }
      }
    }

    for win in safe {
      saved = json.decode<Record>(tab.stored(:local, "record/{win.week}") else "\{}")
      expect saved.won_with.has(win.theory) and (saved.has_perfect_crime or not win.is_perfect)
    }

    for player in players {
      expect (player.tab.count(role(:alert)) == 0) == player.unsaved.is_empty()
    }
  }
}

// Makes whichever move comes next, short of winning.
fn play_on(tab: BrowserTab) {
  if tab.count(css("#outcome")) == 1 {
    tab.click("Play the week again")
  } else if tab.count(css("#heading")) == 1 {
    tab.click("Skip to her theory")
    tab.click("Try Friday again")
  } else {
    tab.click(if tab.is_enabled("Undo") { "Undo" } else { "Wait" })
  }
}

// Wins week 1 with the raft, while the browser has no room.
fn refused_win() -> BrowserTab {
  tab = resume(at_fridays_supper(way_to_win(1)))
  tab.click("Skip to her theory")
  tab.set_storage_full(true)
  tab.click("Go to bed")
  tab.set_storage_full(false)
  tab
}

test "the warning stays while another week has something unsaved" {
  set_time_limit(120s)
  tab = refused_win()
  choose_week(tab, 2)
  follow(tab, "green")
  expect tab.count(role(:alert)) == 1 and tab.stored(:local, "record/1") is none
  choose_week(tab, 1)
  tab.click("Play the week again")
  expect tab.count(role(:alert)) == 0
}

test "a refused win joins one that another tab has saved, though this tab didn't hear of it" {
  set_time_limit(120s)
  tab = refused_win()
  goat = Record { won_with: [:goat], last_ending: :surprise }
  tab.store(:local, "record/1", json.encode(goat), is_heard: false)
  both = "Won with the goat and the raft Perfect crime"
  expect listed_weeks(tab)[0] == "Week 1 The perfect crime {both}"
  tab.click("Play the week again")
  tab.reload()
  expect listed_weeks(tab)[0] == "Week 1 Not begun {both}"
}

test "a refused win is saved when another tab plays on, whose game keeps its own ending" {
  set_time_limit(120s)
  first = refused_win()
  if each(false, true) { choose_week(first, 2) }
  second = resume(at_fridays_supper(goat_week))
  second.click("Skip to her theory")
  second.click("Go to bed")
  first.close()
  expect listed_weeks(second)[0] == "Week 1 Surprise! Won with the goat and the raft Perfect crime"
}

// Chromium keeps this many characters for a site, counting the keys.
const quota = 5 * 1024 * 1024

test "in a browser that's really full, a refused win takes the room that starting again makes" {
  set_time_limit(120s)
  tab = resume(Diary { days: goat_week })
  tab.store(:local, "record/1", none, is_heard: false)
  used = tab.stored_keys(:local).sum(key => key.size + (tab.stored(:local, key)?.size else 0))
  tab.store(:local, "x", "x".repeat(quota - used - 1), is_heard: false)
  tab.reload()
  expect tab.count(role(:alert)) == 1
  tab.click("Play the week again")
  expect tab.count(role(:alert)) == 0
  tab.reload()
  expect listed_weeks(tab)[0] == "Week 1 Not begun Won with the goat"
}
