import test_tabs { css }
import ../rules/almanac { days_of }
import ../rules/timetables { week_numbers }
import ../testing/games { buns_and_rope }
import ../testing/playing { choose_week, follow, play_day, start, start_on }
import ../testing/screens { check_notes, resize_to, usual_screens }

with test_tabs

test "an errand's row follows it from its shop to the barn" {
  tab = start()
  tab.click("Show me the errands")
  row = css(".lists li", showing: "Oats")
  expect tab.texts(row) == ["Oats +3 Mill, until 12:00"]
  expect tab.texts(css(".lists li", showing: "Bunce"))
    == ["Mrs Bunce +3 Station to Farm, from 1:00"]
  follow(tab, "green mill oats green")
  expect tab.texts(row) == ["Oats +3 on the bicycle"]
  expect tab.texts(css(".shunned")) == ["spoils the goat"]
  follow(tab, "mill barn")
  expect tab.texts(row) == ["Oats +3 ✓ at the barn"]
}

test "the traffic list has the whole day, and the map has what's still to come" {
  tab = start()
  follow(tab, "wait wait wait wait")
  expect tab.count(css(".due")) == 3
  for (lane, time) in [("Bun Alley", "12:00"), ("Pudding Lane", "12:30"), ("School Lane", "1:00")] {
    expect tab.attribute(css(".due", text: time), "title") == "The post van in {lane}"
  }

  tab.click("Traffic")
  expect tab.texts(css(".lists li:not(.struck)"))
    == ["Bun Alley 12:00", "Pudding Lane 12:30", "School Lane 1:00"]
  expect tab.count(css(".lists li")) == 9
  tab.type("Day", "Friday")
  expect tab.texts(css("#forecast")) == ["A shower at 2:00"]
  expect tab.count(css(".lists li:not(.struck)")) == 11
}

test "the traffic list says what each of the day's vehicles leaves, and has no others" {
  tab = start()
  play_day(tab, "")
  tab.click("Traffic")
  expect tab.texts(css("#forecast")) == ["Dry all day"]
  expect tab.texts(css(".lists .group h3, .lists .group p")) == [
    "The post van",
    "Leaves square blocks.",
    "The tractor",
    "Leaves slanted bars.",
    "The sheep",
    "They trample out every earlier track.",
  ]
}

test "the warning about Muck Lane doesn't hide when the sheep are due there" {
  tab = start_on(:tuesday)
  follow(tab, "green mill planks green")
  warning = tab.bounding_box(css(".shunned"))
  expect not warning.overlaps(tab.bounding_box(css(".due", text: "4:30")))
}

test "no note on the map covers another, or a sign, on any day or screen" {
  set_time_limit(120s)
  day = each(Weekday.all)

  // Monday's ride gives her clues to the goat and the raft, and the drum puts the circus at stake.
  tab = start_on(day, monday: buns_and_rope)
  follow(tab, "school")
  tab.click("Take the big drum")
  expect tab.count(css(".shunned")) == if day == :monday { 1 } else { 3 }
  for screen in usual_screens {
    resize_to(tab, screen)
    check_notes(tab)
  }
}

test "the errands warn that a track counts against a theory on the very day of its first clue" {
  // The child is out of Hollow Way an hour before touching the hay, and she has no clue till
  // supper.
  tab = start()
  tab.click("Show me the errands")
  expect tab.is_visible("From the day of its first clue, leave no track in Hollow Way.")
  play_day(tab, "green church barn farm hay barn mill green home")
  expect tab.texts(css(".theory-status"))[1] == "struck out"
}

test "after starting over, the traffic list is Monday's" {
  tab = start_on(:wednesday)
  tab.click("Traffic")
  tab.click("Start over")
  tab.click("Start the week again")
  expect tab.texts(css("#forecast")) == ["Dry all day"] and tab.count(css(".lists li")) == 9
}

test "the hours in the lists, on the signs, on the controls and at supper are the week's own" {
  tab = start_on(:monday, week: 3)
  tab.click("Show me the errands")
  expect tab.texts(css(".lists .where"))[..8] == [
    "Bakery, until 12:30", "Stores, until 11:30", "Church, from 1:30", "Station, from 1:00",
    "Mill, until 12:00", "Bakery, from 1:30", "Mill, from 2:00", "Farm, all day",
  ]

  expect tab.count(css(".sign .shut[title='Stale buns, from 1:30']")) == 1
  expect tab.count(css(".sign :not(.shut)[title='Cake, until 12:30']")) == 1
  follow(tab, "bakery")
  expect tab.texts(css(".offers small")) == ["+1, until 12:30", "+1, from 1:30"]
  expect tab.is_enabled("Take the cake") and tab.is_disabled("Take the stale buns")
  follow(tab, "home")
  tab.click("Stay in for supper")
  expect tab.texts(css(".stories small"))[0] == "+1, Bakery, from 1:30"
}

test "as each week is chosen, the header, the map and the traffic list go by its timetable" {
  set_time_limit(300s)
  tab = start_on(:monday)
  for week in week_numbers {
    choose_week(tab, week)
    tab.click("Traffic")
    days = days_of(week)
    expect tab.texts(css(".due")).sorted()
      == days[0].traffic().map(it => clock.show(it.time)).sorted()
    for i, day in days {
      marks =
        ["Rain", "Sheep"].map(it => tab.count(css(".days li:nth-child({i + 1}) [title={it}]")))
      expect (marks[0] == 1) == (day.shower() is not none)
      expect (marks[1] == 1) == day.traffic().any(it => it.track.vehicle == :sheep)
      tab.type("Day", day.weekday.title)
      expect tab.texts(css("#forecast")) == [
        if day.shower() is some(time) { "A shower at {clock.show(time)}" } else { "Dry all day" },
      ]
      expect tab.texts(css(".lists li"))
        == day.traffic()
          .sorted_by(it => Int(it.track.vehicle))
          .map(it => "{it.track.lane.title} {clock.show(it.time)}")
    }
  }
}
