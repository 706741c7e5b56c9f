import ../testing/games { entry, goat_week, played }
import ./diary { Entry }
import ./ways { way_to_win }

const idle_week = List.filled(5, entry(""))

fn after(games: [List<Entry>]) -> Record {
  var record = Record {}
  for days in games { record.add(played(days)) }
  record
}

test "a record keeps each theory once, and the perfect crime, through any later game" {
  (raft, goat, idle) = (way_to_win(1), goat_week, idle_week)
  expect after([idle]) == Record { last_ending: :unready }
  expect after([goat]) == Record { won_with: [:goat], last_ending: :surprise }
  expect after([raft, goat, goat, idle])
    == Record { won_with: [:raft, :goat], has_perfect_crime: true, last_ending: :unready }
}

fn progress(diary: Diary) -> Progress { Standing.of(1, diary, Record {}).progress }

test "a game stands at the day that's being ridden or talked over, and ends only on Saturday" {
  expect progress(Diary {}) == :not_begun
  expect progress(Diary { today: [:wait] }) == :reached(:monday)
  expect progress(Diary { days: idle_week[..1], is_supper: true }) == :reached(:monday)
  expect progress(Diary { days: idle_week[..1] }) == :reached(:tuesday)
  expect progress(Diary { days: idle_week, is_supper: true }) == :reached(:friday)
  expect progress(Diary { days: idle_week }) == :ended(:unready)
}

test "a diary with too many days, or a supper on none, is a game that's not begun" {
  expect progress(Diary { is_supper: true }) == :not_begun
  expect progress(Diary { days: idle_week + idle_week }) == :not_begun
}

test "a game that was won before there were records is on the record, unless it's still at supper" {
  won = Diary { days: way_to_win(1) }
  expect Standing.of(1, won, Record {}).record == after([won.days])
  expect Standing.of(1, Diary { ..won, is_supper: true }, Record {}).record == Record {}
}

fn next_after(number: WeekNumber, unwon: [Int]) -> WeekNumber? {
  standings = List.filled_by(30, i => Standing {
    progress: :not_begun,
    record: Record { won_with: if unwon.has(i + 1) { [] } else { [:goat] } },
  })

  next_to_win(number, standings)
}

test next_after {
  7, [3, 7, 12, 13]  => 12
  13, [3, 7, 12, 13] => 3
  30, [1, 29, 30]    => 1
  1, [30]            => 30
  7, [7]             => none
  7, []              => none
}
