import ../rules/almanac { Day }
import ../rules/evidence { left_by }
import ../rules/notebook { Notebook, read_lanes }
import ../rules/rides { ridden, wander }

fn said(day: Day, plan: Str, heading: Str, told: Errand? = none) -> Text {
  reading = read_lanes(Notebook {}, left_by(day, ridden(plan).legs), told)
  remarks(reading)
    .filter(remark => remark.heading == heading)
    .map(remark => remark.words)
    .join("\n")
}

const late_cake = "wait wait wait wait wait bakery cake green mill barn mill green home"
const early_buns = "bakery buns green mill barn mill green home"

test "she dates a load by a crossing, and counts the lanes in between" {
  words = said(:monday, late_cake, "The crossing")
  expect words.contains("In Bun Alley your track lies on top of the post van's")
  expect words.ends_with("no earlier than 12:00. That is too late for the stale buns.")
  expect said(:monday, early_buns, "The crossing")
    .ends_with("no later than 11:30. That is too early for the cake.")

  // The milk cart takes Cottage Lane at 11:30, and the mill is left two lanes later.
  expect said(:monday, "wait wait wait green mill planks barn mill green home", "The crossing")
    .ends_with("leaving the mill no earlier than 12:30.")
}

test "she counts back from a crossing that comes later in the ride" {
  // The van takes Yew Walk at 11:30, so the child was in it by 11:00, and in Conker Lane before
  // that.
  expect said(:monday, "school drum green church barn church green home", "The crossing")
    == "In Yew Walk your track lies under the post van's, and the post van went by at 11:30. At half an hour a lane, I have you leaving the school no later than 10:30."
}

test "she gives each lane its own depth, and shares out the load" {
  plan = "school drum green church dot barn farm barn mill green home"
  expect said(:monday, plan, "The depth").lines() == [
    "In School Lane, going to the school, my knitting needle sinks 1 notch. In Conker Lane, leaving the school, your track is 4 notches deep. You and the bicycle account for 1. The rest is load, and I make it 3 from the school.",
    "In Yew Walk, going to the church, my knitting needle sinks 4 notches. In Hollow Way, leaving the church, your track is 5 notches deep. You and the bicycle account for 1. The rest is load, and I make it 3 from the school and 1 from the church.",
  ]
}

test "she doesn't rule out by a crossing what a washed-out detour would allow" {
  plan = "green church wait wait wait wait tent barn church green home"
  expect said(:friday, plan, "The crossing", told: :tent)
    .ends_with("too late for the trestle table, unless you went some way that I can't see.")
}

test "she owns up to a guess, and only to a guess" {
  plan = "green mill oats barn mill green home"
  expect said(:monday, plan, "So: the fiddler").starts_with(
    "The same tracks would do for the oats or the big drum, but I have a suspicious mind."
  )
  expect said(:monday, "green church barn farm hay barn mill green home", "So: the hay")
    .starts_with("Of all that weighs so much, one answer fits best.")
}

test "she says what's wrong with a story" {
  expect said(:monday, early_buns, "Your story", told: :hay)
    .contains("no track of yours leaving the farm")
  expect said(:monday, early_buns, "Your story", told: :planks)
    .contains("3 notches deep, and none of yours leaves the mill deeper than 2")
  expect said(:monday, late_cake, "Your story", told: :buns)
    .contains("on top of the post van's, from 12:00")
}

test "whatever she's told, she shows only tracks that are there" (
  day: Day,
  choices: [u8; 14],
  told: Errand?,
) {
  set_time_limit(120s)
  evidence = left_by(day, wander(choices).legs)
  for remark in remarks(read_lanes(Notebook {}, evidence, told)) {
    match remark.exhibit {
      :depths(tracks) => expect tracks.all(track => evidence.tracks.has(track))
      :track(sighting) => expect evidence.tracks.has(sighting.track)
      :crossing(sighting, vehicle) => {
        here = evidence.tracks.filter(track => track.lane == sighting.track.lane)
        layer = here.find_where(track => track.vehicle == vehicle) else panic("it was washed away")
        expect here[sighting.layer] == sighting.track
        expect remark.words.contains("on top of") == (sighting.layer > layer)
      }
      else => {}
    }
  }
}
