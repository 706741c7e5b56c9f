import test_tabs { css }
import ../rules/almanac { hours }
import ../rules/timetables { week_numbers }
import ../testing/games { early_buns }
import ../testing/playing { follow, sit_down, start_on }

with test_tabs

test "the tip about the goat is given in week 1, and wherever it's given, it works" {
  set_time_limit(120s)
  tab = start_on(:monday, week: each(week_numbers.filter(buns_start_the_goat)))
  expect buns_start_the_goat(1) and tab.has_text(css(".guide"), "To start her on the goat")
  follow(tab, early_buns)
  sit_down(tab)
  tab.click("Skip to her theory")
  expect tab.texts(css(".tally .favorite")) == ["A hidden goat her theory, 1 clue"]
}

test "it's left out where Monday's rain would take the tracks, or the buns aren't ready" {
  tab = start_on(:monday, week: each(2, 3))
  expect tab.has_text(css(".guide"), "Stale buns and cake")
  expect not tab.has_text(css(".guide"), "To start her on the goat")
}

test "it says what the My tracks switch does" {
  tab = start_on(:monday)
  expect tab.has_text(css(".guide"), "Turn on My tracks, under the map, to see your ride in blue.")
}

test "in every week, the stale buns and the cake keep different hours" {
  for week in week_numbers {
    (buns, cake) = (hours(week, :buns), hours(week, :cake))
    expect buns.closes < cake.opens or cake.closes < buns.opens
  }
}

test "it says that the simplest ride can outweigh her theory" {
  tab = start_on(:monday)
  expect tab.has_text(
    css(".guide"),
    "the simplest ride, with few loads and few lanes that she can't see",
  )
  expect tab.has_text(css(".guide"), "can outweigh her theory")
}
