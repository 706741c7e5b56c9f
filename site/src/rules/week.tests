import ./rides { perfect_week, ridden, wandering_week }

fn played(days: [(Text, Errand?)]) -> Week {
  var week = Week(1)
  for (plan, told) in days { expect week.have_supper(ridden(plan), told) }
  week
}

test "the whole party can be fetched without giving her a clue" {
  week = played(perfect_week)
  expect week.outcome() == :surprised(:raft) and week.notebook().support(:party) == 0
  expect week.today() is none
}

test "she can be led to the goat" {
  week = played([
    ("bakery buns green mill barn farm hay barn mill green home", none),
    perfect_week[1],
    ("school mill wait wait wait wait wait wait fiddler barn mill school home", some(:oats)),
    ("bakery wait wait wait wait wait cake stores green mill barn mill green home", some(:pip)),
    ("green stores lanterns green mill barn mill green home", none),
  ])
  expect week.outcome() == :surprised(:goat)
}

test "she can be led to the circus" {
  week = played([
    ("school drum green church barn church wait tent barn church green home", some(:tent)),
    perfect_week[1],
    ("bakery wait wait wait wait wait cake stores green church barn church green home", none),
    ("school mill wait wait wait wait wait wait fiddler green church barn church green home", none),
    ("green stores lanterns green mill barn mill green home", none),
  ])
  expect week.outcome() == :surprised(:circus)
}

test "without the stories, the same rides give the party away" {
  expect played(perfect_week.map(((plan, _)) => (plan, none))).outcome() == :guessed
}

test "an aunt with no theory looks in the barn" {
  var days = copy perfect_week
  days[0] = ("green stores lanterns green mill barn mill green home", some(:pip))
  expect played(days).outcome() == :peeked
}

test "a party with no cake isn't ready" {
  var days = copy perfect_week
  days[3] = ("bakery wait wait wait wait wait cake home", none)
  week = played(days)
  expect week.missing() == [:cake] and week.outcome() == :unready
}

test "there's no supper away from home, or for fetching what's already in the barn" {
  var week = played(perfect_week[..1])
  expect not week.have_supper(ridden("green"), none)
  expect not week.have_supper(ridden(perfect_week[0].0), none)
  expect week.today() == Day(1, :tuesday)
}

test "there's no supper for a ride that kept another week's hours" {
  var week = Week(1)
  expect not week.have_supper(ridden("bakery cake home", week: 3), none)
}

test "through any week, her notebook agrees with a plain tally" (number: WeekNumber, seed: u32) {
  set_time_limit(120s)
  var noted = Set<Errand>(), fibs = 0, struck_out = Set<Theory>()
  for Evening { ride, told, reading } in wandering_week(number, seed).evenings {
    tracks = reading.evidence.tracks
    if reading.story is :disproved(errand) {
      expect told == errand and not ride.rider.taken.has(errand)
      fibs += 1
    }

    for leg in reading.account.legs {
      // A track has survived if the day would have left fewer without it.
      without = left_by(reading.evidence.day, reading.account.legs.filter(other => other != leg))
      if without.tracks.size == tracks.size { continue }
      for errand in leg.carried { noted.add(errand) }
    }

    var best: Theory? = none, most = 0
    for theory in [Theory.party, :goat, :raft, :circus] {
      clues = errands_for(theory).count(it => noted.has(it))
        + if theory == :party { fibs } else { 0 }
      is_seen = tracks.any(track => track.vehicle == :bicycle and theory.shunned == track.lane)
      if clues > 0 and is_seen { struck_out.add(theory) }
      if clues > most and not struck_out.has(theory) { (best, most) = (theory, clues) }
      expect reading.after.support(theory) == clues
      expect reading.after.struck_out.count(it => it == theory)
        == if struck_out.has(theory) { 1 } else { 0 }
    }

    expect reading.after.favorite() == best
  }
}

// Without this, a change to the generator could leave the tests of whole weeks with little to
// check.
test "generated weeks hold, strike out and outlive every false theory, and have fibs and repeats" {
  readings = List
    .filled_by(30, seed => wandering_week(1, u32(seed)))
    .flat_map(week => week.evenings.map(evening => evening.reading))
  for theory in [Theory.goat, :raft, :circus] {
    expect readings.any(it => it.before.favorite() == theory and it.after.favorite() == theory)
    expect readings.any(it => it.before.keeps(theory) and not it.after.keeps(theory))
    expect readings.any(
      it => it.before.struck_out.has(theory)
        and it.after.support(theory) > it.before.support(theory)
    )
  }

  expect readings.any(it => it.before.clues.has(:fib) and it.story is :disproved(_))
  expect readings.any(
    it => it.account.rider.taken.any(errand => it.before.clues.has(:errand(errand)))
  )
}

test "a fib that's caught on Monday is still a clue on Friday, beside Tuesday's" {
  week = played([
    ("green home", some(:hay)), ("green home", some(:rope)), ("", none), ("", none), ("", none),
  ])
  expect week.notebook().clues == [:fib, :fib]
}

test "taking back a supper leaves the week as it was that morning" {
  var week = played(perfect_week[..3])
  week.take_back_supper()
  expect week == played(perfect_week[..2])
}
