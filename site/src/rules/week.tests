import ../testing/games { entry, goat_week, lanterns_ride, played, ridden }
import ../testing/wandering { wandering_week }
import ./diary { Entry }
import ./ways { way_to_win }

test "the whole party can be fetched without giving her a clue" {
  week = played(way_to_win(1))
  expect week.outcome() == :surprised(:raft) and week.notebook().support(:party) == 0
  expect week.today() is none
}

test "she can be led to the goat, whether the cake goes in the open or by the cobbles as Pip" {
  var days = copy goat_week
  by_the_cobbles = "bakery wait wait wait wait wait cake stores green mill barn mill green home"
  if each(false, true) { days[3] = entry(by_the_cobbles, told: :pip) }
  expect played(days).outcome() == :surprised(:goat)
}

test "she can be led to the circus" {
  week = played([
    entry("school drum green church barn church wait tent barn church green home", told: :tent),
    way_to_win(1)[1],
    entry("bakery wait wait wait wait wait cake stores green church barn church green home"),
    entry("school mill wait wait wait wait wait wait fiddler green church barn church green home"),
    entry(lanterns_ride),
  ])
  expect week.outcome() == :surprised(:circus)
}

test "without the stories, week 1's way gives the party away" {
  expect played(way_to_win(1).map(day => Entry { ..day, told: none })).outcome() == :guessed
}

test "an aunt with no theory looks in the barn" {
  var days = way_to_win(1)
  days[0] = entry(lanterns_ride, told: :pip)
  expect played(days).outcome() == :peeked
}

test "a party with no cake isn't ready" {
  var days = way_to_win(1)
  days[3] = entry("bakery wait wait wait wait wait cake home")
  week = played(days)
  expect week.missing() == [:cake] and week.outcome() == :unready
}

test "there's no supper away from home, or for fetching what's already in the barn" {
  monday = way_to_win(1)[0]
  var week = played([monday])
  expect not week.have_supper(ridden("green"), none)
  expect not week.have_supper(Ride.of(1, monday.moves), none)
  expect week.today() == Day(1, :tuesday)
}

test "there's no supper for a ride that kept another week's hours" {
  var week = Week(1)
  expect not week.have_supper(ridden("bakery cake home", week: 3), none)
}

test "through any week, her notebook agrees with a plain tally" (number: WeekNumber, seed: u32) {
  set_time_limit(120s)
  var noted = Set<Errand>(), fibs = 0, struck_out = Set<Theory>()
  for Evening { ride, told, reading } in wandering_week(number, seed).evenings {
    tracks = reading.evidence.tracks
    if reading.story is :disproved(errand) {
      expect told == errand and not ride.rider.taken.has(errand)
      fibs += 1
    }

    for leg in reading.account.legs {
      // A track has survived if the day would have left fewer without it.
      without = left_by(reading.evidence.day, reading.account.legs.filter(other => other != leg))
      if without.tracks.size == tracks.size { continue }
      for errand in leg.carried { noted.add(errand) }
    }

    var best: Theory? = none, most = 0
    for theory in [Theory.party, :goat, :raft, :circus] {
      clues = errands_for(theory).count(it => noted.has(it))
        + if theory == :party { fibs } else { 0 }
      is_seen = tracks.any(track => track.vehicle == :bicycle and theory.shunned == track.lane)
      if clues > 0 and is_seen { struck_out.add(theory) }
      if clues > most and not struck_out.has(theory) { (best, most) = (theory, clues) }
      expect reading.after.support(theory) == clues
      expect reading.after.struck_out.count(it => it == theory)
        == if struck_out.has(theory) { 1 } else { 0 }
    }

    expect reading.after.favorite() == best
  }
}

// Without this, a change to the generator could leave the tests of whole weeks with little to
// check.
test "generated weeks hold, strike out and outlive every false theory, and have fibs and repeats" {
  readings = List
    .filled_by(30, seed => wandering_week(1, u32(seed)))
    .flat_map(week => week.evenings.map(evening => evening.reading))
  for theory in [Theory.goat, :raft, :circus] {
    expect readings.any(it => it.before.favorite() == theory and it.after.favorite() == theory)
    expect readings.any(it => it.before.keeps(theory) and not it.after.keeps(theory))
    expect readings.any(
      it => it.before.struck_out.has(theory)
        and it.after.support(theory) > it.before.support(theory)
    )
  }

  expect readings.any(it => it.before.clues.has(:fib) and it.story is :disproved(_))
  expect readings.any(
    it => it.account.rider.taken.any(errand => it.before.clues.has(:errand(errand)))
  )
}

test "a fib that's caught on Monday is still a clue on Friday, beside Tuesday's" {
  fibbing = [Errand.hay, :rope].map(story => entry("green home", told: story))
  week = played(fibbing[..] + List.filled(3, entry("")))
  expect week.notebook().clues == [:fib, :fib]
}

test "taking back a supper leaves the week as it was that morning" {
  var week = played(way_to_win(1)[..3])
  week.take_back_supper()
  expect week == played(way_to_win(1)[..2])
}
