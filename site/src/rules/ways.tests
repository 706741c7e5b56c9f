import ./almanac { hours }
import ./diary { Diary }
import ./errands { Theory }
import ./timetables { week_numbers }

fn wins(way: List<Entry>, number: WeekNumber) -> Bool {
  (week, _) = Diary { days: way }.replay(number) else return false
  week.today() is none and week.outcome() is :surprised(_)
}

test "each week's way wins it, and wins no other" {
  number = each(week_numbers)
  expect week_numbers.filter(other => wins(way_to_win(number), other)) == [number]
}

// So it's no use to follow it as far as the other week allows, and leave out what isn't there.
test "in any other week, a way never comes for one of the party things in its hours" {
  number = each(week_numbers)
  for other in week_numbers.filter(it => it != number) {
    var fetched = Set<Errand>()
    for entry in way_to_win(number) {
      for time, move in entry.moves {
        :ride(_, taking) = move else continue
        for errand in taking {
          if errand.theory == Theory.party and hours(other, errand).has(time) {
            fetched.add(errand)
          }
        }
      }
    }

    expect fetched.size < 5
  }
}

test "a way tells only stories that the page offers" {
  expect way_to_win(each(week_numbers)).all(entry => entry.told?.theory != Theory.party)
}

// Each line has a week, a theory that its way doesn't win with, and five days that do. A day is its
// plan and any story, or a dash for staying in.
const other_wins: [u8] = embed "other_wins.txt"

// Week 1's three wins are in week.tests.
test "each of the other weeks can be won with each of the three false theories" {
  number = each(week_numbers[1..])
  lines = other_wins.utf8_lossy().lines().map(line => "{line}")
  games = lines.filter(line => line.starts_with("{number} ")).map(days_in) + [way_to_win(number)]
  outcomes = games.map(days => Diary { days }.replay(number)?.0.outcome())
  expect games.all(days => days.size == 5)
  for theory in [Theory.goat, :raft, :circus] { expect outcomes.has(some(:surprised(theory))) }
}

fn days_in(line: Text) -> List<Entry> {
  (line.cut_text(": ").1 else panic("it has days")).split_text("; ").list().map(day => {
    (plan, story) = day.cut_text(", ")
    Entry {
      moves: moves(if plan == "-" { "" } else { plan }),
      told: Errand.from_name(story else ""),
    }
  })
}
