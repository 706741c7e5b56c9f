import ../testing/games { late_cake, oats_ride, planks_ride, tracks_on }
import ../testing/wandering { wander, wandering_week }
import ./almanac { Day, Weekday }
import ./doubt { doubts_of, total_doubt }
import ./notebook { Notebook, Reading }
import ./week { Evening }

fn read_as(
  day: Weekday,
  plan: Str,
  leaning: Leaning = Leaning {},
  told: Errand? = none,
) -> List<Errand>? {
  reconstruct(tracks_on(day, plan), leaning, told)?.rider.taken
}

const cake_by_the_cobbles =
  "bakery wait wait wait wait wait cake stores green mill barn mill green home"

const fiddler_at_two = "school mill wait wait wait wait wait wait fiddler barn mill school home"

test "a day at home needs no explaining" {
  account =
    reconstruct(left_by(Day(1, :friday), []), Leaning {}, none) else panic("it has an account")
  expect account.legs.is_empty()
}

test "depth tells the planks from the oats" {
  expect read_as(:monday, planks_ride) == [:planks]
  expect read_as(:monday, oats_ride, told: :planks) is none
}

test "a track on top of the noon van's is too late for stale buns, whatever she'd like to think" {
  expect read_as(:monday, late_cake, leaning: Leaning { favorite: :goat }) == [:cake]
  expect read_as(:monday, late_cake, told: :buns) is none
  expect read_as(:monday, cake_by_the_cobbles, told: :buns) == [:buns]
}

test "where the tracks allow either, she suspects a party unless she has another theory" {
  goat = Leaning { favorite: :goat }
  expect read_as(:monday, fiddler_at_two) == [:fiddler]
  expect read_as(:monday, fiddler_at_two, leaning: goat) == [:oats]
  expect read_as(:tuesday, fiddler_at_two, leaning: goat) == [:fiddler]
}

test "Pip and the lanterns weigh as much as the rope, but she won't believe in two ropes" {
  plan = "green stores lanterns pip green church barn church green home"
  expect read_as(:monday, plan) == [:rope]
  expect read_as(:monday, plan, leaning: Leaning { noted: [:rope] }) == [:lanterns, :pip]
}

test "she knows nothing of an errand that the rain washed away" {
  expect read_as(:friday, planks_ride) == []
}

test "she can explain any day, and never calls a true story a fib" (day: Day, choices: [u8; 14]) {
  set_time_limit(120s)
  ride = wander(day.week, choices)
  evidence = left_by(day, ride.legs)
  told = ride.rider.taken.last()
  account = reconstruct(evidence, Leaning {}, told) else panic("the truth is one explanation")
  expect left_by(day, account.legs).tracks == evidence.tracks
  if told is some(errand) { expect account.rider.taken.has(errand) }
  expect total_doubt(day, account) <= total_doubt(day, ride)
}

test "whatever is in her notebook, her account is no more doubtful than the truth" (
  number: WeekNumber,
  seed: u32,
) {
  set_time_limit(120s)
  for Evening { ride, reading, .. } in wandering_week(number, seed).evenings {
    // A false story that she believes may well be more doubtful.
    if reading.story is :believed(errand) and not ride.rider.taken.has(errand) { continue }
    leaning = leaning_at(reading)
    day = reading.evidence.day
    expect total_doubt(day, reading.account, leaning: leaning)
      <= total_doubt(day, ride, leaning: leaning)
  }
}

test "her search comes to the same doubt of a ride as her objections go by" (
  day: Day,
  choices: [u8; 14],
  leaning: Leaning,
) {
  set_time_limit(120s)
  evidence = left_by(day, wander(day.week, choices).legs)
  best = Inquiry(evidence, leaning: leaning).search() else panic("the truth is one explanation")
  ride = Ride.of(day.week, best.moves)
  expect best.doubt == total_doubt(day, ride, leaning: leaning)
  expect best.doubt == doubts_of(ride, day, leaning).total
}

pub fn leaning_at(reading: Reading) -> Leaning {
  Leaning {
    favorite: Notebook { ..reading.before, struck_out: reading.after.struck_out }.favorite(),
    noted: Errand.all.filter(errand => reading.before.clues.has(:errand(errand))),
  }
}

// How much more there is of each thing in another ride than in her account.
pub data Excess { intricacy: Int, fetched_twice: Int, doubt: Int }

// Compares her account with the one that she'd have given if she had to make a swap. It's none if
// there's no such ride that keeps to the story that she believed.
pub fn cost_of(swap: Swap, reading: Reading) -> Excess? {
  (leaning, day) = (leaning_at(reading), reading.evidence.day)
  told: Errand? = if reading.story is :believed(errand) { errand } else { none }
  inquiry = Inquiry(reading.evidence, leaning: leaning, told: told, swap: swap)
  [hers, other] = [reading.account, try inquiry.account(reading.evidence)].map(ride => Excess {
    intricacy: 5 * ride.rider.taken.size
      + 3 * ride.rider.aboard.size
      + ride.legs.count(leg => leg.time < kept_from(day, leg.lane)),
    fetched_twice: ride.rider.taken.count(errand => leaning.noted.has(errand)),
    doubt: total_doubt(day, ride, leaning: leaning),
  }) else panic("there are two")

  Excess {
    intricacy: other.intricacy - hers.intricacy,
    fetched_twice: other.fetched_twice - hers.fetched_twice,
    doubt: other.doubt - hers.doubt,
  }
}
