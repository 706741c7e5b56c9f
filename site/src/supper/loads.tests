// Reads the figures back out of her words, and checks them against the tracks and the timetable.
import ../rules/evidence { kept_from }
import ../rules/notebook { Notebook }
import ../rules/rides { wandering_week }
import ../rules/week { Evening, Week }
import ./remark { check_crossing }

test "through any week, all that she says of depths, times and loads is so" (seed: u32) {
  set_time_limit(120s)
  check_loads(wandering_week(seed))
}

test "so it is in a week when she mistakes the big drum for something else" {
  check_loads(wandering_week(1151414853))
}

fn check_loads(week: Week) {
  for evening in week.evenings {
    reading = evening.reading
    remarks = about_loads(reading)
    var concluded = List<Errand>()
    for i, remark in remarks {
      // Each remark leads up to the next conclusion.
      heading = remarks[i..].first_where(it => it.heading.starts_with("So: "))?.heading
      errand =
        Errand.all.first_where(it => heading == "So: {it.phrase}") else panic("she concludes")
      if remark.heading == "The depth" {
        check_depths(remark, errand, reading)
      } else if remark.heading == "The crossing" {
        check_times(remark, errand, reading)
      } else {
        check_conclusion(remark, errand, reading)
        check_against_truth(remarks[i - 1], remark, errand, evening)
        concluded.push(errand)
      }
    }

    // She speaks once of each load that left a track, and so of each that goes in her notebook.
    for errand in Errand.all {
      is_seen = surviving_legs(reading).any(leg => leg.carried.has(errand))
      expect concluded.count(it => it == errand) == if is_seen { 1 } else { 0 }
      expect is_seen or not reading.after.clues[reading.before.clues.size..].has(:errand(errand))
    }
  }
}

fn check_depths(remark: Remark, errand: Errand, reading: Reading) {
  legs = surviving_legs(reading)
  first = legs.find_where(leg => leg.carried.has(errand)) else panic("a track bears it")
  measured = legs[max(first - 1, 0)..first + 1]
  tracks = measured.map(leg => leg.track())
  expect remark.exhibit == :depths(tracks) and remark.route == measured
  expect tracks.all(track => reading.evidence.tracks.has(track))

  sentences = remark.words.split_text(". ").list()
  expect sentences.size == measured.size + 2
  for i, leg in measured {
    (place, depth) = if i == measured.size - 1 {
      ("leaving {leg.from.phrase}", between(sentences[i], "your track is ", " notch"))
    } else {
      ("going to {leg.to.phrase}", between(sentences[i], "sinks ", " notch"))
    }

    expect sentences[i].starts_with("In {leg.lane.title}, {place}, ")
    expect depth.to_int() == tracks[i].depth
  }

  shares = legs[first].carried.map(it => "{it.weight} from {it.source.phrase}")
  expect between(remark.words, "I make it ", ".") == shares.join(" and ")
  expect remark.words.contains("You and the bicycle account for 1.")
}

fn check_times(remark: Remark, errand: Errand, reading: Reading) {
  words = remark.words
  :crossing(sighting, vehicle) = remark.exhibit else panic("she shows the crossing")
  lane = sighting.track.lane
  passing = reading.evidence.day.traffic()
      .first_where(it => it.track.lane == lane and it.track.vehicle == vehicle)
    else panic("it's in the timetable")
  expect reading.evidence.tracks.has(passing.track)
  expect time_of(between(words, "the {vehicle.title} went by at ", ".")) == passing.time

  // Find the leg of her account that she's pointing at, and the one on which the load was taken.
  under = reading.evidence.tracks.filter(it => it.lane == lane)[..sighting.layer]
  crossing =
    surviving_legs(reading).filter(it => it.lane == lane)[under.count(it => it.vehicle == :bicycle)]
  departure =
    reading.account.legs.first_where(it => it.taken.has(errand)) else panic("it was taken")
  is_on_top = crossing.time >= passing.time
  lies = if is_on_top { "on top of" } else { "under" }
  expect words.starts_with("In {lane.title} your ")
    and words.contains(" track lies {lies} the {vehicle.title}'s, ")
  check_crossing(words, sighting, vehicle, reading.evidence)

  limit = time_of(
    between(
      words,
      "leaving {errand.source.phrase} no {if is_on_top { "earlier" } else { "later" }} than ",
      ".",
    )
  )
  if is_on_top {
    lanes = reading.account.legs.count(it => crossing.time <= it.time < departure.time)
    expect limit == passing.time + lanes and limit <= departure.time
  } else {
    lanes = reading.account.legs.count(it => departure.time <= it.time <= crossing.time)
    expect limit == passing.time - lanes and limit >= departure.time
  }

  // She rules out just the things of that place and weight whose hours are past the limit.
  ruled_out =
    words.cut_text(" That is too {if is_on_top { "late" } else { "early" }} for ").1 else ""
  for other in Errand.all {
    is_alike = (other.source, other.weight, other.destination)
      == (errand.source, errand.weight, errand.destination)
    is_past = if is_on_top { other.closes < limit } else { other.opens > limit }
    expect ruled_out.contains(other.phrase) == (is_alike and is_past)
  }
}

fn check_conclusion(remark: Remark, errand: Errand, reading: Reading) {
  words = remark.words
  route = reading.account.legs.filter(leg => leg.carried.has(errand))
  is_delivered = route.last()?.to == errand.destination
  end = if is_delivered { "to {errand.destination.phrase}" } else { "all the way home" }
  lanes = between(words, "I say you took {errand.phrase} {end}, by ", ".")
  expect lanes.replace(" and ", ", ") == route.map(leg => leg.lane.title).join(", ")
  expect remark.route == route

  :track(sighting) = remark.exhibit else panic("she shows its track")
  expect reading.evidence.tracks.has(sighting.track)
  expect route.any(leg => leg.track() == sighting.track)

  expect words.contains("Again!") == reading.before.clues.has(:errand(errand))
  expect (words.contains("your story") or words.contains("your word"))
    == (reading.story == :believed(errand))
  if words.contains("would do for ") { check_reason(words, errand, reading) }
}

// A reason for picking a load is true of that load, and tells it from one that she passes over.
fn check_reason(words: Str, errand: Errand, reading: Reading) {
  names = between(words, "would do for ", ", but")
  rivals = Errand.all.filter(it => names.contains(it.phrase))
  is_set_apart = rivals.any(rival => rival.theory != errand.theory)
  if words.contains("my theory") {
    held = Notebook { ..reading.before, struck_out: reading.after.struck_out }.favorite()
    expect held is not none and errand.theory == held and is_set_apart
  }

  if words.contains("suspicious mind") { expect errand.theory == Theory.party and is_set_apart }
  if words.contains("in my notebook already") {
    expect rivals.all(rival => reading.before.clues.has(:errand(rival)))
    expect not reading.before.clues.has(:errand(errand))
  }
}

// If the track that she shows was really made by another load of the same weight, for the same
// place, then she owns that it might have been, and hasn't just said that it couldn't.
fn check_against_truth(previous: Remark, conclusion: Remark, errand: Errand, evening: Evening) {
  evidence = evening.reading.evidence
  :track(sighting) = conclusion.exhibit else panic("she shows its track")
  lane = sighting.track.lane
  under = evidence.tracks.filter(it => it.lane == lane)[..sighting.layer]
  [real, hers] = [evening.ride, evening.reading.account].map(ride => {
    legs = ride.legs.filter(it => it.lane == lane and it.time >= kept_from(evidence.day, lane))
    legs[under.count(it => it.vehicle == :bicycle)].carried
  }) else panic("there are two")

  if real.has(errand) { return }
  ruled_out = previous.words.cut_text("That is too ").1 else ""
  for other in real {
    if hers.has(other) or (other.weight, other.destination) != (errand.weight, errand.destination) {
      continue
    }

    expect between(conclusion.words, "would do for ", ", but").contains(other.phrase)
    expect not ruled_out.contains(other.phrase) or ruled_out.contains("unless")
  }
}

fn surviving_legs(reading: Reading) -> List<Leg> {
  reading.account.legs.filter(leg => leg.time >= kept_from(reading.evidence.day, leg.lane))
}

fn between(words: Str, start: Str, end: Str) -> Text {
  expect words.contains(start)
  (words.cut_text(start).1 else "").cut_text(end).0
}

// Reads a time such as "1:30" as half hours since ten.
fn time_of(shown: Str) -> Int {
  (hour, minutes) = shown.cut(':')
  expect minutes == "00" or minutes == "30"
  ((hour.to_int() else panic("it's a time")) + 2) % 12 * 2 + if minutes == "30" { 1 } else { 0 }
}
