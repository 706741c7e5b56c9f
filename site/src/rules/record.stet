// What a week remembers of all its games, and how its present one stands.
import json { Json }
import ./almanac { Weekday }
import ./diary { Diary }
import ./errands { Theory }
import ./timetables { WeekNumber, week_count }
import ./week { Week }

pub table Ending | title: Str {
  perfect_crime  | "The perfect crime"
  surprise       | "Surprise!"
  guessed        | "She knew all along"
  peeked         | "She looked in the barn"
  unready        | "Not quite a party"
}

pub fn ending_of(week: Week) -> Ending {
  match week.outcome() {
    :surprised(_) if week.notebook().support(:party) == 0 => :perfect_crime
    :surprised(_) => :surprise
    :guessed => :guessed
    :peeked => :peeked
    :unready => :unready
  }
}

// The last ending is none until the week has been played to Saturday.
pub data Record {
  won_with: List<Theory> = [],
  has_perfect_crime: Bool = false,
  last_ending: Ending? = none,
}

pub Record is Json { is_saved = true }

pub fn Record.is_won(self) -> Bool { not @won_with.is_empty() }

// Adds a game that has reached Saturday.
pub fn Record.add(edit self, week: Week) {
  // It gains the theory of a game that was won, and no other, and it loses none.
  claim every theory: Theory {
    @won_with.has(theory) == ((old @won_with).has(theory) or week.outcome() == :surprised(theory))
  }

  claim @has_perfect_crime
    == (old @has_perfect_crime
      or (week.outcome() is :surprised(_) and week.notebook().support(:party) == 0))

  claim @last_ending == ending_of(week)

  if week.outcome() is :surprised(theory) and not @won_with.has(theory) { @won_with.push(theory) }
  if ending_of(week) == :perfect_crime { @has_perfect_crime = true }
  @last_ending = ending_of(week)
}

// Two tabs' records of one week, as one. It ends as the later does, if that has an ending.
pub fn merged(earlier: Record, later: Record) -> Record {
  claim every theory: Theory {
    result.won_with.has(theory) == (earlier.won_with.has(theory) or later.won_with.has(theory))
  }

  claim result.has_perfect_crime == (earlier.has_perfect_crime or later.has_perfect_crime)

  Record {
    won_with: earlier.won_with + later.won_with.filter(theory => not earlier.won_with.has(theory)),
    has_perfect_crime: earlier.has_perfect_crime or later.has_perfect_crime,
    last_ending: later.last_ending else earlier.last_ending,
  }
}

pub type Progress = not_begun | reached(Weekday) | ended(Ending)

pub data Standing { progress: Progress, record: Record }

// Having her read thirty weeks again would take seconds, so an ending comes from the record. Only a
// game that ended before there were records has to be replayed.
pub fn Standing.of(number: WeekNumber, diary: Diary, take record: Record) -> Standing {
  days_done = diary.days.size - if diary.is_supper { 1 } else { 0 }
  if diary != Diary {} and Weekday.all.get(days_done) is some(weekday) {
    return Standing { progress: :reached(weekday), record }
  }

  if days_done != Weekday.all.size { return Standing { progress: :not_begun, record } }
  if record.last_ending is some(ending) { return Standing { progress: :ended(ending), record } }
  (week, _) = diary.replay(number) else return Standing { progress: :not_begun, record }
  var added = record
  added.add(week)
  Standing { progress: :ended(ending_of(week)), record: added }
}

// The next other week that hasn't been won, going round from the last to the first. There's a
// standing for each week, in order.
pub fn next_to_win(number: WeekNumber, standings: [Standing]) -> WeekNumber? {
  require standings.size == week_count
  claim if result is some(next) { next != number and not standings[next - 1].record.is_won() }
  claim every other in 1..=week_count {
    if other != number and not standings[other - 1].record.is_won() {
      result is some(next) and weeks_ahead(number, next) <= weeks_ahead(number, other)
    }
  }

  for step in 1..week_count {
    index = (number - 1 + step) % week_count
    if not standings[index].record.is_won() { return WeekNumber(index + 1) }
  }

  none
}

spec fn weeks_ahead(from: Int, to: Int) -> Int {
  if to > from { to - from } else { to + 30 - from }
}
