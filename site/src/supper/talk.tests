import ../rules/almanac { Day, Weekday }
import ../rules/evidence { Sighting, left_by }
import ../rules/notebook { Clue, Notebook, read_lanes }
import ../rules/ride { Leg }
import ../rules/timetables { WeekNumber, week_numbers }
import ../rules/village { lane_between }
import ../rules/week { Week }
import ../testing/games {
  early_buns, entry, hollow_way_ride, late_cake, oats_ride, played, supper_on,
}
import ../testing/her_words { check_crossing }
import ../testing/wandering { wander, wandering_week }

const two_from_the_stores = "wait green stores rope pip green church barn church green home"
const to_and_fro = "bakery stores rope bakery home bakery stores bakery cake home bakery home"
const barrels_by_the_church = "green church station barrels church barn church green home"

test "she dates a load by a crossing, and counts the lanes in between" {
  words = said("The crossing", supper_on(:monday, late_cake))
  expect words.contains("In Bun Alley your track lies on top of the post van's")
  expect words.ends_with("no earlier than 12:00. That is too late for the stale buns.")
  expect said("The crossing", supper_on(:monday, early_buns))
    .ends_with("no later than 11:30. That is too early for the cake.")

  // The milk cart takes Cottage Lane at 11:30, and the mill is left two lanes later.
  expect said(
    "The crossing",
    supper_on(:monday, "wait wait wait green mill planks barn mill green home"),
  ).ends_with("leaving the mill no earlier than 12:30.")
}

test "she counts back from a crossing that comes later in the ride" {
  // The van takes Yew Walk at 11:30, so the child was in it by 11:00, and in Conker Lane before
  // that.
  expect said("The crossing", supper_on(:monday, "school drum green church barn church green home"))
    == "In Yew Walk your first track lies under the post van's, and the post van went by at 11:30. At half an hour a lane, I have you leaving the school no later than 10:30."
}

test "where several of your tracks survive, she says which one is at the crossing" {
  // Pudding Lane holds three of the child's tracks, then the van's, and then three more.
  crossings = said("The crossing", supper_on(:tuesday, to_and_fro)).lines()
  expect crossings[0].starts_with("In Pudding Lane your second track lies under the post van's")
  expect crossings[1].starts_with("In Pudding Lane your fourth track lies on top of the post van's")
}

test "she says which track it is that gives a story away" {
  expect said(
    "Your story",
    supper_on(:monday, "wait wait wait wait wait bakery cake home", told: :buns),
  ).contains("in Pudding Lane, leaving the bakery, your second track lies on top of the post van's")
  expect said("Your story", supper_on(:monday, "bakery buns home", told: :cake))
    .contains("in Pudding Lane, leaving the bakery, your second track lies under the post van's")
}

test "she doesn't count a track that the rain has taken" {
  // Pudding Lane is ridden before Wednesday's shower, and again after the van.
  expect said("The crossing", supper_on(:wednesday, "bakery {"wait ".repeat(8)}cake home"))
    .starts_with("In Pudding Lane your track lies on top of the post van's")
}

test "she gives a crossing once, though it dates two loads" {
  expect said("The crossing", supper_on(:monday, two_from_the_stores))
    == "In Market Row your second track lies on top of the milk cart's, and the milk cart went by at 11:00. At half an hour a lane, I have you leaving the stores no earlier than 11:00."
  expect supper_on(:monday, two_from_the_stores).after.clues == [:errand(:lanterns), :errand(:rope)]

  plan = "school drum mill planks barn mill school home"
  expect said("The crossing", supper_on(:monday, plan))
    == "In School Lane your second track lies under the post van's, and the post van went by at 1:00. At half an hour a lane, I have you leaving the mill no later than 11:00. That is too early for the fiddler."
  expect supper_on(:monday, plan).after.clues == [:errand(:oats), :errand(:planks)]
}

test "she goes back to a crossing for what it rules out of a later load" {
  plan = "wait wait wait wait wait green stores rope greasepaint green home"
  expect said("The crossing", supper_on(:wednesday, plan)).lines() == [
    "In Market Row your second track lies on top of the post van's, and the post van went by at 1:00. At half an hour a lane, I have you leaving the stores no earlier than 1:00.",
    "Look again at where your second track crosses the post van's in Market Row. That has you leaving the stores too late for the lanterns.",
  ]
}

test "she goes back to a crossing to date a load from another place, or after a story" {
  plan = "bakery wait buns green church trestle station stores bakery home"
  expect said("The crossing", supper_on(:wednesday, plan)).lines() == [
    "In Pudding Lane your track lies under the post van's, and the post van went by at 2:00. At half an hour a lane, I have you leaving the bakery no later than 11:00. That is too early for the cake.",
    "Look again at where your track crosses the post van's in Pudding Lane. At half an hour a lane, I have you leaving the church no later than 12:00. That is too early for the tent.",
  ]

  expect said("The crossing", supper_on(:monday, late_cake, told: :buns))
    == "Look again at where your track crosses the post van's in Bun Alley. At half an hour a lane, I have you leaving the bakery no earlier than 12:00. That is too late for the stale buns."
}

test "two trips that left the same tracks don't get the same remark" {
  plan = "{early_buns} bakery cake green mill barn mill green home"
  depths = said("The depth", supper_on(:monday, plan)).lines()
  expect depths[0].contains("In Bun Alley, leaving the bakery, your track is 2 notches deep.")
  expect depths[1].contains(
    "In Bun Alley, leaving the bakery, your second track is 2 notches deep."
  )
}

test "a lane that's ridden several times running is named once" {
  expect said("So: the rope", supper_on(:tuesday, to_and_fro))
    .contains("all the way home, by High Street and Pudding Lane (five times).")
  expect said("So: the big drum", supper_on(:monday, "school drum green mill green school home"))
    .contains("by Conker Lane, Mill Lane (twice), Conker Lane and School Lane.")
}

test "she names the place once for two loads that come from it" {
  expect said("The depth", supper_on(:monday, two_from_the_stores))
    .ends_with("I make it two loads from the stores, weighing 1 and 2.")
}

test "she says why it counts that a load is in her notebook" {
  week = played([
    entry("school drum green mill barn mill green home"),
    entry("school mill oats barn mill school home"),
  ])
  expect said("So: the oats", week.evenings[1].reading).starts_with(
    "The same tracks would do for the big drum, but I have you fetching that on an earlier day, and I doubt that you'd do so twice. I say you took the oats to the barn"
  )
}

test "she gives each lane its own depth, and shares out the load" {
  plan = "school drum green church dot barn farm barn mill green home"
  expect said("The depth", supper_on(:monday, plan)).lines() == [
    "In School Lane, going to the school, my knitting needle sinks 1 notch. In Conker Lane, leaving the school, your track is 4 notches deep. You and the bicycle account for 1. The rest is load, and I make it 3 from the school.",
    "In Yew Walk, going to the church, my knitting needle sinks 4 notches. In Hollow Way, leaving the church, your track is 5 notches deep. You and the bicycle account for 1. The rest is load, and I make it 3 from the school and 1 from the church.",
  ]
}

test "she doesn't rule out by a crossing what a washed-out detour would allow" {
  plan = "green church wait wait wait wait tent barn church green home"
  expect said("The crossing", supper_on(:friday, plan, told: :tent))
    .ends_with("too late for the trestle table, unless you went some way that I can't see.")
}

test "she owns up to a guess, and only to a guess" {
  expect said("So: the fiddler", supper_on(:monday, oats_ride)).starts_with(
    "The same tracks would do for the oats or the big drum, but I have a suspicious mind."
  )
  expect said("So: the hay", supper_on(:monday, "green church barn farm hay barn mill green home"))
    .starts_with("Of all that weighs so much, one answer fits best.")
}

test "she doesn't pass a load over for being in her notebook, and then pick one that's there too" {
  plan = "green church trestle barn mill green home"
  one = Notebook { clues: [:errand(:tent)] }
  expect said("So: the trestle table", supper_on(:monday, plan, notebook: one)).starts_with(
    "The same tracks would do for the tent, but I have you fetching that on an earlier day, "
  )

  both = Notebook { clues: [:errand(:trestle), :errand(:tent)] }
  expect said("So: the trestle table", supper_on(:monday, plan, notebook: both))
    .starts_with("The same tracks would do for the tent, but I have my theory to go on.")
}

test "she offers no other load for a track unless that very track could have borne it" {
  // The hay could have gone to the barn under Tuesday's sheep, but never along Yew Walk.
  expect said(
    "So: the trestle table",
    supper_on(:tuesday, "wait wait green church trestle green home"),
  ).starts_with("The same tracks would do for the tent, but ")
}

test "she doesn't flatly rule out the real load because she has it on another trip too" {
  plan = "bakery buns green mill oats green bakery home school mill barn church dot tent barn church green home"
  expect said("The crossing", supper_on(:friday, plan, told: :oats))
    .contains("too late for the oats, unless you went some way that I can't see.")
}

test "she does flatly rule a load out of one trip, though the child fetched it on another" {
  plan = "green stores pip green home bakery stores greasepaint green home bakery green bakery stores bakery home"
  expect said("The crossing", supper_on(:tuesday, plan))
    .lines()[0]
    .ends_with("no later than 11:00. That is too early for the greasepaint.")
}

test "in week 1, she has rain on Wednesday and on Friday" {
  expect Weekday.all.map(day => "{said("The rain", supper_on(day, "")).cut(',').0}")
    == ["", "", "It rained at 12:30", "", "It rained at 2:00"]
}

test "she goes by the hours and the traffic of the week that's being played" {
  // In week 2 the trestle table isn't free until 1:30, and Monday's milk cart is in Hollow Way
  // at 1.
  plan = "green church tent barn church green home"
  talk = remarks(supper_on(:monday, plan, told: :trestle, week: 2))
  expect words_under("The rain", talk).starts_with("It rained at 2:00,")
  expect words_under("Your story", talk).contains(
    "You had to wait until 1:30 for that. But in Hollow Way, leaving the church, your first track lies under the milk cart's, from 1:00."
  )
  expect words_under("The crossing", talk).ends_with("That is too early for the trestle table.")
}

test "she says what's wrong with a story" {
  expect said("Your story", supper_on(:monday, early_buns, told: :hay))
    .contains("no track of yours leaving the farm")
  expect said("Your story", supper_on(:monday, early_buns, told: :planks))
    .contains("3 notches deep, and none of yours leaves the mill deeper than 2")
  expect said("Your story", supper_on(:monday, late_cake, told: :buns))
    .contains("on top of the post van's, from 12:00")
}

test "she doesn't call a story a fib by one track's hour, when another was laid in good time" {
  // The child leaves the bakery at 11:30, under the van, and again at 1:30, on top of it.
  plan = "school drum home bakery home bakery stores rope bakery home"
  expect said("Your story", supper_on(:monday, plan, told: :buns))
    .contains("is deep enough. But I have tried")
}

test "a shallow track doesn't settle a story by itself, if the load could have left unseen" {
  // The mill can be left by the cobbles, and the church can't.
  expect said("Your story", supper_on(:monday, hollow_way_ride, told: :planks))
    .contains("Nor is there a gap in your day")
  expect not said("Your story", supper_on(:monday, hollow_way_ride, told: :tent)).contains("gap")
}

test "she doesn't deny that a track bears a true story, when her account just doesn't use it" {
  wednesday = "green stores pip green school wait wait mill planks school home"
  week = played([entry(""), entry(""), entry(wednesday, told: :planks)], week: 8)
  reading = week.evenings[2].reading
  expect said("Your story", reading)
    == "You say you took the planks, and no track says otherwise. But my own account of the day has the planks going where no track survives, and hearsay doesn't go in my notebook."
  expect reading.after.clues == [:errand(:fiddler)] and reading.after.favorite() == Theory.party
}

test "she says when it's a simpler ride that has outweighed her own theory" {
  days = [
    entry("school drum green church barn church green home", told: :drum),
    entry(""),
    entry("green stores greasepaint green church barn mill school home"),
  ]

  reading = played(days, week: 6).evenings[2].reading
  expect reading.before.favorite() == Theory.circus
  expect said("So: the cake", reading).starts_with(
    "The same tracks would do for the greasepaint or Pip, but the cake makes the simpler ride. I say"
  )
  expect reading.after.clues == [:errand(:drum), :errand(:cake)]
  expect reading.after.favorite() == Theory.party
}

test "with no theory yet, she still has a suspicious mind" {
  expect said("So: the gramophone", supper_on(:monday, barrels_by_the_church, told: :dot))
    .starts_with("The same tracks would do for the barrels, but I have a suspicious mind.")
}

test "she counts her fibs together, where the first of them comes" {
  week = played([entry(barrels_by_the_church, told: :dot), entry("", told: :oats)])
  (monday, tuesday) = (week.evenings[0].reading, week.evenings[1].reading)
  expect said("My theory", monday).starts_with("Consider a fib and the gramophone.")
  expect said("My theory", tuesday).starts_with("Consider two fibs and the gramophone.")
  expect tuesday.after.support(:party) == 3
}

test "she can count a fib for every day of the week" {
  week = played(List.filled(5, entry("", told: :tent)))
  expect said("My theory", week.evenings[4].reading).starts_with("Consider five fibs.")
}

test "whatever the story, a crossing that she cites against it is one that a player can find" (
  day: Day,
  choices: [u8; 14],
) {
  evidence = left_by(day, wander(day.week, choices).legs)
  for errand in Errand.all {
    (words, exhibit) = refutation(evidence, errand)
    if exhibit is :crossing(_, _) { check_crossing(words, exhibit, evidence) }
  }
}

test "whatever she's told, she shows only tracks that are there" (
  day: Day,
  choices: [u8; 14],
  told: Errand?,
) {
  set_time_limit(120s)
  evidence = left_by(day, wander(day.week, choices).legs)
  talk = remarks(read_lanes(Notebook {}, evidence, told))
  for i, remark in talk {
    match remark.exhibit {
      :depths(tracks) => expect tracks.all(track => evidence.tracks.has(track))
      :track(sighting) => expect evidence.tracks.has(sighting.track)
      :crossing(sighting, vehicle) => {
        here = evidence.tracks.filter(track => track.lane == sighting.track.lane)
        expect here[sighting.layer] == sighting.track and here.any(it => it.vehicle == vehicle)
        check_crossing(remark.words, remark.exhibit, evidence, earlier: talk[..i])
      }
      else => {}
    }
  }
}

test "through any week, what she says of the day, the story and her theories is so" (
  number: WeekNumber,
  seed: u32,
) {
  set_time_limit(120s)
  check_talk(wandering_week(number, seed))
}

test "in each of the thirty weeks, what she says of the day, the story and her theories is so" {
  number = each(week_numbers)
  check_talk(wandering_week(number, u32(number)))
}

fn said(heading: Str, reading: Reading) -> Text { words_under(heading, remarks(reading)) }

fn words_under(heading: Str, talk: [Remark]) -> Text {
  talk.filter(it => it.heading == heading).map(it => it.words).join("\n")
}

fn check_talk(week: Week) {
  for evening in week.evenings {
    talk = remarks(evening.reading)
    check_the_day(talk, evening.reading.evidence)
    check_the_story(talk, evening.reading)
    check_theories(talk, evening.reading)
    expect talk.filter(it => it.heading.starts_with("So: "))
      == about_loads(evening.reading).filter(it => it.heading.starts_with("So: "))
  }
}

fn check_the_day(talk: [Remark], evidence: Evidence) {
  treads = words_under("The treads", talk)
  for vehicle in Vehicle.all[1..] {
    expect treads.contains("the {vehicle.title} by {vehicle.tread}")
      == evidence.tracks.any(it => it.vehicle == vehicle)
  }

  mine = evidence.tracks.filter(it => it.vehicle == :bicycle)
  expect treads.contains(
    if mine.is_empty() { "no trace at all" } else { "I found {mine.size} length" }
  )
  expect treads.contains("None is deeper") == (mine.map(it => it.depth).max() == 1)

  rain = words_under("The rain", talk)
  expect match evidence.day.shower() {
    some(time) => rain.starts_with("It rained at {clock.show(time)},")
    none => rain.is_empty()
  }

  sheep = words_under("The sheep", talk)
  for lane in Lane.all {
    expect sheep.contains(lane.title)
      == evidence.tracks.any(it => it.lane == lane and it.vehicle == :sheep)
  }
}

fn check_the_story(talk: [Remark], reading: Reading) {
  words = words_under("Your story", talk)
  match reading.story {
    :untold => expect words.is_empty()
    :believed(errand) => {
      is_borne_out = talk.any(it => it.heading == "So: {errand.phrase}")
      expect if is_borne_out { words.is_empty() } else { words.contains("hearsay") }

      // Some track may well bear it, so she can speak only for her own account.
      if not is_borne_out {
        route = reading.account.legs.filter(leg => leg.carried.has(errand))
        expect not route.is_empty() and left_by(reading.evidence.day, route).sightings().is_empty()
        expect words.contains("my own account of the day has {errand.phrase} going where no track")
        expect not words.contains("I find")
      }
    }
    :disproved(errand) => {
      expect words.starts_with("You say you took {errand.phrase}.") and words.contains("A fib")
      exhibit =
        talk.first_where(it => it.heading == "Your story")?.exhibit else panic("she says so")
      check_refutation(words, exhibit, errand, reading.evidence)
    }
  }
}

fn check_refutation(words: Str, exhibit: Exhibit, errand: Errand, evidence: Evidence) {
  Hours { opens, closes } = hours(evidence.day.week, errand)
  leaving = evidence.tracks.filter(it => it.vehicle == :bicycle and it.from == errand.source)
  deepest = leaving.map(it => it.depth).max() else {
    expect words.contains("no track of yours leaving {errand.source.phrase}")
    return
  }

  // If the trip could have begun without leaving a track, she has to answer that too.
  could_leave_unseen = errand.source.neighbors().any(to => {
    lane = lane_between(errand.source, to) else panic("they're neighbors")
    leg = Leg { time: opens, lane, from: errand.source, to, taken: [], carried: [] }
    left_by(evidence.day, [leg]).sightings().is_empty()
  })

  if exhibit is not :track(_) {
    expect words.contains("gap in your day") == could_leave_unseen
  }

  needed = 1 + errand.weight
  match exhibit {
    :depths([track]) => {
      expect leaving.has(track) and track.depth == deepest and deepest < needed
      expect words.contains("a track {needed} notches deep")
        and words.contains("deeper than {deepest}.")
    }
    :crossing(sighting, vehicle) => {
      here = evidence.tracks.filter(it => it.lane == sighting.track.lane)
      passing = evidence.day.traffic()
          .first_where(it => here.has(it.track) and it.track.vehicle == vehicle)
        else panic("its track is there")
      expect leaving.has(sighting.track)
        and here[sighting.layer] == sighting.track
        and deepest >= needed
      check_crossing(words, exhibit, evidence)
      at = "the {vehicle.title}'s, from {clock.show(passing.time)}."
      if here[..sighting.layer].has(passing.track) {
        expect closes < passing.time and words.contains("on top of {at}")
        expect words.contains("off by {clock.show(closes)} ")
      } else {
        expect passing.time <= opens and words.contains("under {at}")
        expect words.contains("wait until {clock.show(opens)} ")
      }
    }
    :track(sighting) => {
      expect leaving.has(sighting.track) and sighting.track.depth >= needed
      expect words.contains("is deep enough")
    }
    else => panic("she has a track to show")
  }
}

// A word that she uses of this theory, and of no other.
table telltale(theory: Theory) -> Str {
  :party  => "planning a party"
  :goat   => "goat"
  :raft   => "raft"
  :circus => "circus"
}

fn check_theories(talk: [Remark], reading: Reading) {
  (before, after) = (reading.before, reading.after)
  last = talk[talk.size - 1]
  expect last.heading == "My theory" and last.exhibit == :theory(after.favorite())
  expect last.route == reading.account.legs
  expect last.words.contains("I have no theory") == (after.favorite() is none)
  for theory in Theory.all {
    expect last.words.contains(telltale(theory)) == (after.favorite() == theory)

    // She takes a theory back once, on the evening that it falls, and shows the track that felled
    // it.
    retractions =
      talk.filter(it => it.heading == "I was wrong" and it.words.contains(telltale(theory)))
    has_fallen = after.struck_out.has(theory) and not before.struck_out.has(theory)
    expect retractions.size == if has_fallen { 1 } else { 0 }
    for remark in retractions {
      :track(Sighting { track, .. }) = remark.exhibit else panic("she shows the track")
      expect reading.evidence.tracks.has(track) and track.vehicle == :bicycle
      expect theory.shunned == track.lane and remark.words.contains("in {track.lane.title}.")
    }
  }

  // Her grounds are all her clues to that theory, from every evening, and no others.
  grounds = last.words.cut('.').0
  for errand in Errand.all {
    expect grounds.contains(errand.phrase)
      == (after.clues.has(:errand(errand)) and errand.theory == after.favorite())
  }

  // Read back, they come to just those clues, with none named twice, in the order she found them.
  if after.favorite() is none { return }
  list = grounds.strip_prefix("Consider ") else panic("she gives her grounds")
  items = list.replace(" and ", ", ").split_text(", ").list().map(item => clues_named(item))
  clues = after.clues.filter(clue => clue.theory() == after.favorite())
  expect items.map(item => item[0]) == Set.of(clues).keys()
  for item in items { expect item == clues.filter(clue => clue == item[0]) }
}

fn clues_named(words: Str) -> List<Clue> {
  if Errand.all.first_where(it => it.phrase == words) is some(errand) { return [:errand(errand)] }
  counts = ["a fib", "two fibs", "three fibs", "four fibs", "five fibs"]
  List.filled(1 + (counts.find_where(it => it == words) else panic("it's a clue")), Clue.fib)
}
