import ./almanac { hours }
import ./diary { Diary }
import ./errands { Theory }
import ./timetables { week_numbers }

fn wins(way: List<Entry>, number: WeekNumber) -> Bool {
  (week, _) = Diary { days: way }.replay(number) else return false
  week.today() is none and week.outcome() is :surprised(_)
}

test "each week's way wins it, and wins no other" {
  number = each(week_numbers)
  expect week_numbers.filter(other => wins(way_to_win(number), other)) == [number]
}

// So it's no use to follow it as far as the other week allows, and leave out what isn't there.
test "in any other week, a way never comes for one of the party things in its hours" {
  number = each(week_numbers)
  for other in week_numbers.filter(it => it != number) {
    var fetched = Set<Errand>()
    for entry in way_to_win(number) {
      for time, move in entry.moves {
        :ride(_, taking) = move else continue
        for errand in taking {
          if errand.theory == Theory.party and hours(other, errand).has(time) {
            fetched.add(errand)
          }
        }
      }
    }

    expect fetched.size < 5
  }
}

test "a way tells only stories that the page offers" {
  expect way_to_win(each(week_numbers)).all(entry => entry.told?.theory != Theory.party)
}
