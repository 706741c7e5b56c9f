// Each day's traffic and weather. The whole village knows these, and so the aunt has been told
// them.
import ./clay { Track, Vehicle }
import ./clock { day_length }
import ./village { Place, lane_between }

// A shower comes at its time exactly, before anyone who sets out then.
pub table Day | title: Str  | shower: Int? {
  monday      | "Monday"    | none
  tuesday     | "Tuesday"   | none
  wednesday   | "Wednesday" | some(5)
  thursday    | "Thursday"  | none
  friday      | "Friday"    | some(8)
}

// One vehicle's trip along one lane.
pub data Passing { track: Track, time: Int }

// The day's traffic, with the earliest first.
pub fn Day.traffic(self) -> List<Passing> {
  claim every passing in result {
    0 <= passing.time < day_length and passing.track.vehicle != :bicycle
  }

  claim every later in 0..result.size {
    every earlier in 0..later { goes_first(result[earlier], result[later]) }
  }

  prove is_timetable_orderly
  timetable[Int(self)]
}

// Two vehicles may set off together, but not into one lane, where neither track would be the later.
pub fn goes_first(one: Passing, another: Passing) -> Bool {
  one.time < another.time or (one.time == another.time and one.track.lane != another.track.lane)
}

// The build works these out, so that proofs can rely on them.
const timetable: List<List<Passing>> = Day.all.map(day => day.rounds())
const is_timetable_orderly: Bool = timetable.size == Day.all.size and timetable.all(is_orderly)

fn is_orderly(traffic: [Passing]) -> Bool {
  for later, passing in traffic {
    if not (0 <= passing.time < day_length) or passing.track.vehicle == :bicycle { return false }
    if not traffic[..later].all(earlier => goes_first(earlier, passing)) { return false }
  }

  true
}

fn Day.rounds(self) -> List<Passing> {
  passings = match self {
    :monday => round(:milk_cart, 0, [:farm, :station, :stores, :green, :home])
      + round(:post_van, 2, [:station, :church, :green, :bakery, :home, :school])
    :tuesday => round(:post_van, 2, [:station, :stores, :green, :bakery, :home])
      + round(:tractor, 4, [:farm, :barn, :mill, :green, :school])
      + round(:sheep, 11, [:station, :church, :barn, :farm])
    :wednesday => round(:milk_cart, 1, [:farm, :station, :church, :green, :home])
      + round(:post_van, 5, [:station, :stores, :green, :bakery, :home, :school])
      + round(:tractor, 7, [:farm, :barn, :mill, :green])
    :thursday => round(:milk_cart, 2, [:farm, :barn, :church, :green, :home])
      + round(:sheep, 4, [:school, :green, :stores, :station])
      + round(:tractor, 6, [:farm, :barn, :mill, :green, :bakery])
      + round(:post_van, 7, [:station, :church, :green, :school, :home])
    :friday => round(:milk_cart, 4, [:farm, :barn, :church, :green, :home])
      + round(:post_van, 8, [:station, :stores, :green, :bakery, :home])
      + round(:tractor, 9, [:farm, :barn, :mill, :green])
  }

  passings.sorted_by(passing => passing.time)
}

fn round(vehicle: Vehicle, start: Int, stops: [Place]) -> List<Passing> {
  List.filled_by(stops.size - 1, i => {
    lane = lane_between(stops[i], stops[i + 1]) else panic("traffic keeps to the lanes")
    Passing {
      track: Track { lane, from: stops[i], vehicle, depth: vehicle.depth },
      time: start + i,
    }
  })
}

test "no two vehicles are in a lane at once, and all are done by five" {
  traffic = each(Day.all).traffic()
  expect Set.of(traffic.map(passing => (passing.track.lane, passing.time))).size == traffic.size
  expect traffic.all(passing => 0 <= passing.time < 14)
}

// Her words and close-ups name a crossing by its lane and its vehicle alone.
test "no vehicle takes a lane twice in a day" {
  traffic = each(Day.all).traffic()
  expect Set.of(traffic.map(it => (it.track.lane, it.track.vehicle))).size == traffic.size
}
