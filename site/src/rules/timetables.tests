import codec
import sha256
import ./almanac { Day, Hours, Passing, days_of, hours }
import ./errands { Theory, errands_for }
import ./evidence { left_by }

fn round_of(day: Day, vehicle: Vehicle) -> List<Passing> {
  day.traffic().filter(it => it.track.vehicle == vehicle)
}

fn has_sheep(day: Day) -> Bool { not round_of(day, :sheep).is_empty() }

test "every day has at least two of the three vehicles, each on an unbroken round" {
  for day in week_numbers.flat_map(days_of) {
    expect [Vehicle.milk_cart, :post_van, :tractor].count(it => round_of(day, it).size > 0) >= 2
    for vehicle in Vehicle.all {
      round = round_of(day, vehicle)
      for i in 1..round.size {
        (last, next) = (round[i - 1], round[i])
        expect next.time == last.time + 1
          and last.track.lane.joins(last.track.from, next.track.from)
      }
    }
  }
}

test "every week has a day with a shower, one with sheep, and one with neither" {
  days = days_of(each(week_numbers))
  expect days.any(day => day.shower() is not none) and days.any(has_sheep)
  expect days.any(day => day.shower() is none and not has_sheep(day))
}

test "no two days have the same traffic, even leaving out the sheep" {
  expect timetables.size == 30 and timetables.all(it => it.days.size == 5)
  days = week_numbers.flat_map(days_of)
  expect Set.of(days.map(day => day.traffic().filter(it => it.track.vehicle != :sheep))).size == 150
}

test "any two weeks differ in the hours of at least two party things" {
  for i, one in week_numbers {
    for another in week_numbers[..i] {
      expect errands_for(Theory.party).count(it => hours(one, it) != hours(another, it)) >= 2
    }
  }
}

test "an errand's hours are from a time, until one or all day, and leave time to run it" {
  week = each(week_numbers)
  for errand in Errand.all {
    Hours { opens, closes } = hours(week, errand)
    expect opens == 0 or closes == 13
    start = max(opens, errand.source.lanes_from_home)
    expect start <= closes
    expect start + distance(errand.source, errand.destination) + errand.destination.lanes_from_home
      <= 14
  }
}

fn distance(from: Place, to: Place) -> Int {
  var reached: List<Place> = [from], lanes = 0
  while not reached.has(to) {
    reached = Place.all.filter(place => place.neighbors().any(it => reached.has(it)))
    lanes += 1
  }

  lanes
}

// She opens each supper with the treads that she knows, and shows where the sheep have been.
test "every evening has a vehicle's track, and all of the sheep's" {
  for day in week_numbers.flat_map(days_of) {
    tracks = left_by(day, []).tracks
    expect tracks.any(it => it.vehicle != :sheep)
    expect round_of(day, :sheep).all(it => tracks.has(it.track))
  }
}

// A week's hours, and then each day's shower and rounds, with a line to each.
fn written_out(week: WeekNumber) -> List<Text> {
  limited = Errand.all.filter(it => hours(week, it) != Hours { opens: 0, closes: 13 })
  var lines = limited.map(it => "{it.name} {hours(week, it).opens} to {hours(week, it).closes}")
  for day in days_of(week) {
    lines.push(
      "{day.weekday.title}{if day.shower() is some(time) { " shower {time}" } else { "" }}"
    )
    for vehicle in Vehicle.all {
      round = round_of(day, vehicle)
      first = round.first() else continue
      lanes = round.map(it => "{it.track.lane.name}").join(" ")
      lines.push("{vehicle.name} {first.time} {first.track.from.name}: {lanes}")
    }
  }

  lines
}

test "week 1 is the week that the game began with" {
  expect written_out(1) == [
    "cake 6 to 13",
    "lanterns 0 to 4",
    "trestle 0 to 4",
    "gramophone 6 to 13",
    "fiddler 8 to 13",
    "buns 0 to 3",
    "oats 0 to 4",
    "barrels 0 to 4",
    "greasepaint 6 to 13",
    "tent 6 to 13",
    "mrs_bunce 6 to 13",
    "Monday",
    "milk_cart 0 farm: long_drove station_road market_row cottage_lane",
    "post_van 2 station: coal_hill yew_walk bun_alley pudding_lane school_lane",
    "Tuesday",
    "post_van 2 station: station_road market_row bun_alley pudding_lane",
    "tractor 4 farm: muck_lane withy_lane mill_lane conker_lane",
    "sheep 11 station: coal_hill hollow_way muck_lane",
    "Wednesday shower 5",
    "milk_cart 1 farm: long_drove coal_hill yew_walk cottage_lane",
    "post_van 5 station: station_road market_row bun_alley pudding_lane school_lane",
    "tractor 7 farm: muck_lane withy_lane mill_lane",
    "Thursday",
    "milk_cart 2 farm: muck_lane hollow_way yew_walk cottage_lane",
    "post_van 7 station: coal_hill yew_walk conker_lane school_lane",
    "tractor 6 farm: muck_lane withy_lane mill_lane bun_alley",
    "sheep 4 school: conker_lane market_row station_road",
    "Friday shower 8",
    "milk_cart 4 farm: muck_lane hollow_way yew_walk cottage_lane",
    "post_van 8 station: station_road market_row bun_alley pudding_lane",
    "tractor 9 farm: muck_lane withy_lane mill_lane",
  ]
}

// If this fails, a week has changed under the games that people have saved and shared.
test "a number always means the same week" {
  everything = week_numbers.flat_map(written_out).join("\n")
  expect codec.hex(sha256.sha256(everything.bytes))
    == "16b61c82dc90c3f2a3be7f96ff8d81f363b79d00c8d6b6f6e5522586c83b82a5"
}
