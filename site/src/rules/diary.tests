import json
import ../testing/wandering { wandering_week }

fn reloaded(week: Week, ride: Ride, is_supper: Bool) -> (Week, Ride)? {
  json.decode<Diary>(json.encode(Diary.of(week, ride, is_supper))).replay(week.number)
}

test "a saved week comes back the same, at supper or on the road" (
  number: WeekNumber,
  seed: u32,
  day: u8,
) {
  set_time_limit(120s)
  var week = wandering_week(number, seed)
  for _ in 0..day % 5 { week.take_back_supper() }
  ride = copy week.evenings[week.evenings.size - 1].ride
  expect reloaded(week, ride, true) == some((week, ride))
  week.take_back_supper()
  expect reloaded(week, ride, false) == some((week, ride))
}
