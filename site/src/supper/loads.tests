// Reads the figures back out of her words, and checks them against the tracks and the timetable.
import ../rules/errands { Theory }
import ../rules/evidence { kept_from }
import ../rules/reconstruction { cost_of, leaning_at }
import ../rules/timetables { WeekNumber, week_numbers }
import ../rules/village { Lane }
import ../rules/week { Evening, Week }
import ../testing/her_words { check_crossing, layer_named }
import ../testing/wandering { wandering_week }
import ./talk { remarks }

test "through any week, all that she says of depths, times and loads is so" (
  number: WeekNumber,
  seed: u32,
) {
  set_time_limit(120s)
  check_loads(wandering_week(number, seed))
}

test "in each of the thirty weeks, all that she says of depths, times and loads is so" {
  number = each(week_numbers)
  check_loads(wandering_week(number, u32(number)))
}

test "what she says of loads is so in a week when she mistakes the big drum for something else" {
  check_loads(wandering_week(1, 1151414853))
}

test "whatever tells against a load of her own theory, she says so, and truly" {
  (seed, reason) = each(
    (0, "the planks, but the rope makes the simpler ride."),
    (22, "Pip, but I have my theory to go on. And the lanterns make a simpler ride than the cake."),
    (13, "buns, but I have you fetching the lanterns on an earlier day, and I doubt"),
    (171, "buns, but with the cake, the day would take in more that you had fetched before."),
    (24, "but the trestle table wouldn't square with what you have told me."),
    (812, "Pip, but with the stale buns, the rest of the day would suit my suspicions less."),
    (1209, "Pip, but between the stale buns and the lanterns, one has to choose."),
  )
  week = wandering_week(WeekNumber(seed % 30 + 1), u32(seed))
  check_loads(week)
  expect week.evenings.any(evening => remarks(evening.reading).any(it => it.words.contains(reason)))
}

fn check_loads(week: Week) {
  for evening in week.evenings {
    reading = evening.reading
    talk = remarks(reading)
    expect Set.of(talk.map(it => it.words)).size == talk.size
    var concluded = List<Errand>()
    for i, remark in talk {
      if remark.heading is not ("The depth" | "The crossing")
          and not remark.heading.starts_with("So: ") {
        continue
      }

      // Each remark leads up to the next conclusion.
      heading = talk[i..].first_where(it => it.heading.starts_with("So: "))?.heading
      errand =
        Errand.all.first_where(it => heading == "So: {it.phrase}") else panic("she concludes")
      if remark.heading == "The depth" {
        check_depths(remark, errand, reading)
      } else if remark.heading == "The crossing" {
        check_times(remark, errand, reading, talk[..i])
      } else {
        check_conclusion(remark, errand, reading)
        check_against_truth(talk[i - 1], remark, errand, evening)
        if talk[i - 1].heading != "The crossing" { check_silence(errand, reading, talk[..i]) }
        concluded.push(errand)
      }
    }

    // She speaks once of each load that left a track, and so of each that goes in her notebook.
    for errand in Errand.all {
      is_seen = surviving_legs(reading).any(leg => leg.carried.has(errand))
      expect concluded.count(it => it == errand) == if is_seen { 1 } else { 0 }
      expect is_seen or not reading.after.clues[reading.before.clues.size..].has(:errand(errand))
    }
  }
}

fn check_depths(remark: Remark, errand: Errand, reading: Reading) {
  legs = surviving_legs(reading)
  first = legs.find_where(leg => leg.carried.has(errand)) else panic("a track bears it")
  measured = legs[max(first - 1, 0)..first + 1]
  tracks = measured.map(leg => leg.track())
  expect remark.exhibit == :depths(tracks) and remark.route == measured
  expect tracks.all(track => reading.evidence.tracks.has(track))

  sentences = remark.words.split_text(". ").list()
  expect sentences.size == measured.size + 2
  for i, leg in measured {
    (place, depth) = if i == measured.size - 1 {
      ("leaving {leg.from.phrase}", between(sentences[i], " track is ", " notch"))
    } else {
      ("going to {leg.to.phrase}", between(sentences[i], "sinks ", " notch"))
    }

    expect sentences[i].starts_with("In {leg.lane.title}, {place}, ")
    expect depth.to_int() == tracks[i].depth
  }

  // If she says which of the lane's tracks she measured, it's the right one.
  if not remark.words.contains("your track is ") {
    here = reading.evidence.tracks.filter(it => it.lane == legs[first].lane)
    layer = layer_named(remark.words, here) else panic("she names one")
    expect here[..layer].count(it => it.vehicle == :bicycle)
      == legs[..first].count(it => it.lane == legs[first].lane)
  }

  // She gives each weight, and names each place once.
  (carried, shares) = (legs[first].carried, between(remark.words, "I make it ", "."))
  if carried is [one, other] and one.source == other.source {
    expect shares == "two loads from {one.source.phrase}, weighing {one.weight} and {other.weight}"
  } else {
    expect shares == carried.map(it => "{it.weight} from {it.source.phrase}").join(" and ")
  }

  expect remark.words.contains("You and the bicycle account for 1.")
}

fn check_times(remark: Remark, errand: Errand, reading: Reading, earlier: [Remark]) {
  words = remark.words
  :crossing(sighting, vehicle) = remark.exhibit else panic("she shows the crossing")
  lane = sighting.track.lane
  passing = reading.evidence.day.traffic()
      .first_where(it => it.track.lane == lane and it.track.vehicle == vehicle)
    else panic("it's in the timetable")
  expect reading.evidence.tracks.has(passing.track)

  // Find the leg of her account that she's pointing at, and the one on which the load was taken.
  under = reading.evidence.tracks.filter(it => it.lane == lane)[..sighting.layer]
  crossing =
    surviving_legs(reading).filter(it => it.lane == lane)[under.count(it => it.vehicle == :bicycle)]
  departure =
    reading.account.legs.first_where(it => it.taken.has(errand)) else panic("it was taken")
  is_on_top = crossing.time >= passing.time
  check_crossing(words, remark.exhibit, reading.evidence, earlier: earlier)
  given = earlier.filter(it => it.exhibit == remark.exhibit)
  if given.is_empty() {
    lies = if is_on_top { "on top of" } else { "under" }
    expect words.starts_with("In {lane.title} your ")
      and words.contains(" track lies {lies} the {vehicle.title}'s, ")
    expect time_of(between(words, "the {vehicle.title} went by at ", ".")) == passing.time
  }

  limit = if is_on_top {
    passing.time + reading.account.legs.count(it => crossing.time <= it.time < departure.time)
  } else {
    passing.time - reading.account.legs.count(it => departure.time <= it.time <= crossing.time)
  }

  expect if is_on_top { limit <= departure.time } else { limit >= departure.time }

  // She gives that place and time once, and comes back to them only to rule something out.
  leaving = "leaving {errand.source.phrase} no {if is_on_top { "earlier" } else { "later" }} than "
  too = " too {if is_on_top { "late" } else { "early" }} for "
  if given.any(it => it.words.contains("{leaving}{clock.show(limit)}.")) {
    expect not words.contains(" than ") and words.contains("leaving {errand.source.phrase}{too}")
  } else {
    expect time_of(between(words, leaving, ".")) == limit
  }

  // She rules out just the things of that place and weight whose hours are past the limit.
  ruled_out = words.cut_text(too).1 else ""
  for other in Errand.all {
    is_alike = (other.source, other.weight, other.destination)
      == (errand.source, errand.weight, errand.destination)
    open = hours(reading.evidence.day.week, other)
    is_past = if is_on_top { open.closes < limit } else { open.opens > limit }
    expect ruled_out.contains(other.phrase) == (is_alike and is_past)
  }
}

// If she cites no crossing for a load, then none rules anything out, and any that would date it
// has.
fn check_silence(errand: Errand, reading: Reading, earlier: [Remark]) {
  departure = reading.account.legs.find_where(it => it.taken.has(errand)) else panic("it was taken")
  week = reading.evidence.day.week
  limits = bounds(seen_legs(reading), departure)
  expect not limits.any(limit => twins(errand).any(twin => limit.rules_out(hours(week, twin))))
  expect limits.is_empty()
    or limits.any(
      limit => earlier.any(
        it => it.exhibit == :crossing(limit.sighting, limit.passing.track.vehicle)
          and it.words.contains("leaving {errand.source.phrase} no ")
          and it.words.contains(" than {clock.show(limit.time)}.")
      )
    )
}

fn check_conclusion(remark: Remark, errand: Errand, reading: Reading) {
  words = remark.words
  route = reading.account.legs.filter(leg => leg.carried.has(errand))
  is_delivered = route.last()?.to == errand.destination
  end = if is_delivered { "to {errand.destination.phrase}" } else { "all the way home" }
  lanes = between(words, "I say you took {errand.phrase} {end}, by ", ".")
  expect lanes_named(lanes) == route.map(leg => leg.lane)
  expect remark.route == route

  :track(sighting) = remark.exhibit else panic("she shows its track")
  expect reading.evidence.tracks.has(sighting.track)
  expect route.any(leg => leg.track() == sighting.track)

  expect words.contains("Again!") == reading.before.clues.has(:errand(errand))
  expect (words.contains("your story") or words.contains("your word"))
    == (reading.story == :believed(errand))
  if not words.contains("would do for ") { return }
  rivals = Errand.all.filter(it => between(words, "would do for ", ", but").contains(it.phrase))
  own = rivals.filter(it => it.theory is not none and it.theory == leaning_at(reading).favorite)
  if own.is_empty() or reading.story == :believed(errand) {
    check_reason(words, errand, rivals, reading)
    return
  }

  // For each load of her own theory that she passes over, she says what really told against it.
  var explained = List<Errand>()
  for reason in between(words, ", but ", ". I say").split_text(". And ") {
    if reason == "I have my theory to go on" {
      check_reason(reason, errand, rivals, reading)
      continue
    }

    singled_out = rivals.filter(it => reason.contains(it.phrase))
    for rival in if singled_out.is_empty() { rivals } else { singled_out } {
      expect is_why_it_lost(reason, Swap { sighting, rival, errand }, reading)
      explained.push(rival)
    }
  }

  expect own.all(rival => explained.has(rival))
}

fn is_why_it_lost(reason: Str, swap: Swap, reading: Reading) -> Bool {
  cost = cost_of(swap, reading) else return reason.ends_with("square with what you have told me")
  noted = leaning_at(reading).noted
  if reason.contains("simpler ride") {
    reason.starts_with("{swap.errand.phrase} make") and cost.intricacy > 0
  } else if reason.ends_with("on an earlier day, and I doubt that you'd do so twice") {
    cost.fetched_twice > 0 and noted.has(swap.rival) and not noted.has(swap.errand)
  } else if reason.contains("you had fetched before") {
    cost.fetched_twice > 0
  } else if reason.contains("suit my suspicions less") {
    cost.doubt > 0 and cost.intricacy <= 0 and cost.fetched_twice <= 0
  } else {
    reason.ends_with("one has to choose") and cost.doubt == 0
  }
}

// Reads a list such as "Bun Alley and Mill Lane (twice)", in which no lane may follow itself.
fn lanes_named(list: Str) -> List<Lane> {
  counts = "twice three four five six seven eight nine ten eleven twelve thirteen".split(' ').list()
  var lanes = List<Lane>()
  for item in list.replace(" and ", ", ").split_text(", ") {
    (title, times) = item.cut_text(" (")
    lane = Lane.all.first_where(it => it.title == title) else panic("it's a lane")
    expect lanes.last() != lane
    count = if times is some(said) {
      2
        + (counts.find_where(it => said == "{it})" or said == "{it} times)")
          else panic("it's a count"))
    } else {
      1
    }

    lanes += List.filled(count, lane)
  }

  lanes
}

// A reason for picking a load is true of that load, and tells it from one that she passes over.
fn check_reason(words: Str, errand: Errand, rivals: [Errand], reading: Reading) {
  is_set_apart = rivals.any(rival => rival.theory != errand.theory)
  if words.contains("my theory") {
    held = leaning_at(reading).favorite
    expect held is not none and errand.theory == held and is_set_apart
  }

  if words.contains("suspicious mind") { expect errand.theory == Theory.party and is_set_apart }
  expect ["your word", "my theory", "suspicious mind", "has to choose", "on an earlier day"].count(
    reason => words.contains(reason)
  ) == 1
  if words.contains("on an earlier day") {
    expect words.contains("I doubt that you'd do so twice")
    expect rivals.all(rival => reading.before.clues.has(:errand(rival)))
    expect not reading.before.clues.has(:errand(errand))
  }
}

// If the track that she shows was really made by another load of the same weight, for the same
// place, then she owns that it might have been, and hasn't just said that it couldn't.
fn check_against_truth(previous: Remark, conclusion: Remark, errand: Errand, evening: Evening) {
  evidence = evening.reading.evidence
  :track(sighting) = conclusion.exhibit else panic("she shows its track")
  lane = sighting.track.lane
  under = evidence.tracks.filter(it => it.lane == lane)[..sighting.layer]
  [real, hers] = [evening.ride, evening.reading.account].map(ride => {
    legs = ride.legs.filter(it => it.lane == lane and it.time >= kept_from(evidence.day, lane))
    legs[under.count(it => it.vehicle == :bicycle)].carried
  }) else panic("there are two")

  if real.has(errand) { return }
  ruled_out = previous.words.cut_text(" too ").1 else ""
  for other in real {
    if hers.has(other) or (other.weight, other.destination) != (errand.weight, errand.destination) {
      continue
    }

    expect between(conclusion.words, "would do for ", ", but").contains(other.phrase)
    expect not ruled_out.contains(other.phrase) or ruled_out.contains("unless")
  }
}

fn surviving_legs(reading: Reading) -> List<Leg> {
  reading.account.legs.filter(leg => leg.time >= kept_from(reading.evidence.day, leg.lane))
}

fn between(words: Str, start: Str, end: Str) -> Text {
  expect words.contains(start)
  (words.cut_text(start).1 else "").cut_text(end).0
}

// Reads a time such as "1:30" as half hours since ten.
fn time_of(shown: Str) -> Int {
  (hour, minutes) = shown.cut(':')
  expect minutes == "00" or minutes == "30"
  ((hour.to_int() else panic("it's a time")) + 2) % 12 * 2 + if minutes == "30" { 1 } else { 0 }
}
