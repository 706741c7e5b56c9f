import ../testing/games { ridden }
import ../testing/wandering { wander }

test "a track is deeper by all that's carried, until it's delivered" {
  ride = ridden("green church trestle dot barn farm station")
  expect ride.legs.map(leg => leg.track().depth) == [1, 1, 4, 2, 1]
  expect ride.delivered() == [:trestle, :dot]
}

test "a load that's brought home isn't delivered" {
  ride = ridden("bakery buns home")
  expect ride.rider.aboard == [:buns] and ride.delivered().is_empty()
}

test "a thing can be taken only from its place, in its hours, and once" {
  expect ridden("green buns church") fails Refusal.not_there
  expect ridden("bakery wait wait buns green").rider.aboard == [:buns]
  expect ridden("bakery wait wait wait buns green") fails Refusal.not_there
  expect ridden("bakery wait wait wait wait cake green") fails Refusal.not_there
  expect ridden("bakery wait wait wait wait wait cake green").rider.aboard == [:cake]
  expect ridden("bakery buns buns green") fails Refusal.not_there
  expect ridden("green mill planks barn mill planks barn") fails Refusal.not_there
}

test "a thing keeps the hours of the week that's being played" {
  // In week 3 the cake is there until 12:30, and the stale buns from 1:30.
  expect ridden("bakery cake green", week: 3).rider.aboard == [:cake]
  expect ridden("bakery buns green", week: 3) fails Refusal.not_there
  expect ridden("bakery {"wait ".repeat(5)}cake green", week: 3) fails Refusal.not_there
  expect ridden("bakery {"wait ".repeat(6)}buns green", week: 3).rider.aboard == [:buns]
}

expect ridden("barn") fails Refusal.no_lane
expect ridden("bakery buns stores rope pip green") fails Refusal.no_room
expect ridden("wait ".repeat(12) + "green home").rider.time == 14
expect ridden("wait ".repeat(12) + "green wait") fails Refusal.too_late
expect ridden("wait ".repeat(13) + "green") fails Refusal.too_late

test "however the child wanders, there's a way home" (week: WeekNumber, choices: [u8; 14]) {
  expect wander(week, choices).rider.place == :home
}
