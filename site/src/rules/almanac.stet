// Each day's traffic and weather, and each week's hours. The whole village knows these, and so the
// aunt has been told them.
import ./clay { Track }
import ./clock { day_length }
import ./errands { Errand }
import ./timetables { Round, Schedule, Timetable, WeekNumber, timetables, week_count, week_numbers }
import ./village { lane_between }

pub table Weekday | title: Str {
  monday          | "Monday"
  tuesday         | "Tuesday"
  wednesday       | "Wednesday"
  thursday        | "Thursday"
  friday          | "Friday"
}

pub data Day { week: WeekNumber, weekday: Weekday }

pub fn Day.new(week: WeekNumber, weekday: Weekday) -> Day { Day { week, weekday } }

pub fn days_of(week: WeekNumber) -> List<Day> { Weekday.all.map(weekday => Day(week, weekday)) }

// A shower comes at its time exactly, before anyone who sets out then.
pub fn Day.shower(self) -> Int? { timetables[@week - 1].days[Int(@weekday)].shower }

// When an errand can be carried off. Its hours hold all week.
pub data Hours { opens: Int, closes: Int } where 0 <= opens <= closes < day_length

pub fn Hours.has(self, time: Int) -> Bool { @opens <= time <= @closes }

pub fn hours(week: WeekNumber, errand: Errand) -> Hours { all_hours[week - 1][Int(errand)] }

const all_hours: List<List<Hours>> =
  timetables.map(timetable => Errand.all.map(errand => hours_in(timetable, errand)))

fn hours_in(timetable: Timetable, errand: Errand) -> Hours {
  Hours {
    opens: timetable.from.first_where(it => it.0 == errand)?.1 else 0,
    closes: timetable.until.first_where(it => it.0 == errand)?.1 else day_length - 1,
  }
}

// One vehicle's trip along one lane.
pub data Passing { track: Track, time: Int }

// The day's traffic, with the earliest first.
pub fn Day.traffic(self) -> List<Passing> {
  claim every passing in result {
    0 <= passing.time < day_length and passing.track.vehicle != :bicycle
  }

  claim every later in 0..result.size {
    every earlier in 0..later { goes_first(result[earlier], result[later]) }
  }

  prove is_traffic_orderly
  all_traffic[@week - 1][Int(@weekday)]
}

// Two vehicles may set off together, but not into one lane, where neither track would be the later.
pub fn goes_first(one: Passing, another: Passing) -> Bool {
  one.time < another.time or (one.time == another.time and one.track.lane != another.track.lane)
}

// The build works these out, so that proofs can rely on them.
const all_traffic: List<List<List<Passing>>> = timetables.map(it => it.days.map(traffic_of))

const is_traffic_orderly: Bool = all_traffic.size == week_count
  and all_traffic.all(week => week.size == Weekday.all.size and week.all(is_orderly))

fn is_orderly(traffic: [Passing]) -> Bool {
  for later, passing in traffic {
    if not (0 <= passing.time < day_length) or passing.track.vehicle == :bicycle { return false }
    if not traffic[..later].all(earlier => goes_first(earlier, passing)) { return false }
  }

  true
}

fn traffic_of(schedule: Schedule) -> List<Passing> {
  schedule.rounds.flat_map(((round, start)) => passings(round, start)).sorted_by(it => it.time)
}

fn passings(round: Round, start: Int) -> List<Passing> {
  (vehicle, stops) = (round.vehicle, round.stops)
  List.filled_by(stops.size - 1, i => {
    lane = lane_between(stops[i], stops[i + 1]) else panic("traffic keeps to the lanes")
    Passing {
      track: Track { lane, from: stops[i], vehicle, depth: vehicle.depth },
      time: start + i,
    }
  })
}

test "no two vehicles are in a lane at once, and all are done by five" {
  traffic = Day(each(week_numbers), each(Weekday.all)).traffic()
  expect Set.of(traffic.map(passing => (passing.track.lane, passing.time))).size == traffic.size
  expect traffic.all(passing => 0 <= passing.time < 14)
}

// Her words and close-ups name a crossing by its lane and its vehicle alone.
test "no vehicle takes a lane twice in a day" {
  traffic = Day(each(week_numbers), each(Weekday.all)).traffic()
  expect Set.of(traffic.map(it => (it.track.lane, it.track.vehicle))).size == traffic.size
}
