import test_tabs { BrowserTab, css }
import ../rules/diary { Diary }
import ../rules/errands { Errand }
import ../rules/timetables { week_numbers }
import ../rules/village { Place }
import ../testing/playing {
  choose_week, listed_weeks, make, play_day, resume, sit_down, start, start_on, whereabouts,
}
import ../testing/screens { resize_to }

with test_tabs

// What a player makes of one step's words.
fn moves_in(words: Str) -> List<Move> {
  if words.strip_prefix("Wait ") is some(rest) {
    count = if rest.starts_with("once, ") {
      1
    } else {
      rest.cut(' ').0.to_int() else panic("a count")
    }

    return List.filled(count, Move.wait)
  }

  (loads, stops) = words.cut_text("ide to ")
  var taking = Errand.all.filter(it => loads.contains(it.phrase)), found = List<Move>()
  taking.sort_by(it => loads.cut_text(it.phrase).0.size)
  for stop in (stops else return []).replace(" and ", ", ").replace(".", "").split_text(", ") {
    to = Place.all.first_where(it => it.phrase == stop) else panic("it's a place")
    found.push(:ride(to, replace(edit taking, [])))
  }

  found
}

fn story_in(words: Str) -> Errand? {
  Errand.all.first_where(it => words == "Say that you took {it.phrase}.")
}

test "in every week, the words give back just the way's moves, times and stories" {
  for entry in week_numbers.flat_map(way_to_win) {
    steps = directions(entry)
    var moves = List<Move>()
    for step in steps[..steps.size - 1] {
      expect step.when == clock.show(moves.size)
      moves += moves_in(step.words)
      if step.words.starts_with("Wait") {
        expect step.words.ends_with(", until {clock.show(moves.size)}.")
      }
    }

    expect Entry { moves, told: story_in(steps[steps.size - 1].words) } == entry
  }
}

// Does what one day's directions on the page say, by the page's controls.
fn obey(tab: BrowserTab, day: Int) {
  for line in tab.texts(css(".way ol:nth-of-type({day + 1}) li")) {
    (when, rest) = line.cut(' ')
    words = rest else panic("it says what to do")
    if when == "Supper" { return play_day(tab, "", told: story_in(words)) }
    expect tab.texts(css("#whereabouts"))[0].starts_with("{when} at ")
    for move in moves_in(words) { make(tab, move) }
  }
}

test "a week that's lost offers a way, which wins it, and is on offer from then on" {
  set_time_limit(180s)
  tab = start_on(:monday, week: 30)
  for _ in 0..5 {
    expect not tab.is_visible("Show me a way")
    sit_down(tab)
    tab.click("Skip to her theory")
    expect not tab.is_visible("Show me a way")
    tab.click("Go to bed")
  }

  expect tab.texts(css("#outcome")) == ["Not quite a party"] and tab.is_visible("Go on to week 1")
  expect tab.count(css(".way li")) == 0
  resize_to(tab, :laptop)
  tab.click("Show me a way")
  box = tab.bounding_box(css(".way-days"))
  expect box.y + box.height <= 801.0
  tab.click("Play the week again")
  expect tab.texts(css(".way h3")) == ["Monday", "Tuesday", "Wednesday", "Thursday", "Friday"]
  for day in 0..5 { obey(tab, day) }
  expect tab.texts(css("#outcome")) == ["The perfect crime"]

  tab.click("Start over")
  tab.click("Start the week again")
  expect whereabouts(tab) == "Monday, 10:00 at the cottage"
  tab.click("Errands")
  expect not tab.has_text(css(".lists"), "✓") and tab.is_visible("Show me a way")
  expect listed_weeks(tab)[29] == "Week 30 Not begun Won with the goat Perfect crime"
  choose_week(tab, 29)
  expect not tab.is_visible("Show me a way")
  choose_week(tab, 30)
  expect tab.is_visible("Show me a way") and tab.count(css(".way li")) == 0
}

test "the way is on offer after a reload, in another tab and at supper, and fits a phone" {
  set_time_limit(120s)
  tab = resume(Diary { days: way_to_win(1) })
  other = start()
  tab.click("Play the week again")
  expect other.is_visible("Show me a way")
  tab.reload()
  resize_to(tab, :small_phone)
  tab.click("Show me a way")
  expect tab.texts(css(".way ol:nth-of-type(3) li")) == [
    "10:00 Ride to the school and the mill.",
    "11:00 Wait 6 times, until 2:00.",
    "2:00 Take the fiddler, and ride to the barn, the mill, the school and the cottage.",
    "Supper Say that you took the big drum.",
  ]

  expect tab.texts(css(".way ol:nth-of-type(5) li"))
    == ["10:00 Stay in all day.", "Supper Say nothing."]
  expect not tab.overflows_horizontally(css("html"))
  sit_down(tab)
  expect tab.texts(css(".way ol:nth-of-type(5) li"))[0] == "10:00 Stay in all day."
}
