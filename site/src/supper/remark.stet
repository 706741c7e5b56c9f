// One step of the aunt's reasoning, with the evidence that's drawn beside it.
import ../rules/clay { Track, Vehicle, stack }
import ../rules/errands { Errand, Theory }
import ../rules/evidence { Sighting }
import ../rules/ride { Leg }
import ../rules/village { Lane }

pub type Exhibit =
  | treads(List<Vehicle>)
  | depths(List<Track>)
  | lane(Lane)
  | track(Sighting)
  | crossing(Sighting, Vehicle)
  | theory(Theory?)

// The route is the part of her account that she traces on the map as she speaks.
pub data Remark { heading: Text, words: Text, exhibit: Exhibit, route: List<Leg> = [] }

pub fn notches(depth: Int) -> Text { depth.with_noun("notch", "notches") }

// A day has fourteen half hours, so no lane is ridden more often than that.
const ordinals: List<Text> = [
  "first", "second", "third", "fourth", "fifth", "sixth", "seventh", "eighth", "ninth", "tenth",
  "eleventh", "twelfth", "thirteenth", "fourteenth",
]

const repeats: List<Text> = [
  "twice", "three times", "four times", "five times", "six times", "seven times", "eight times",
  "nine times", "ten times", "eleven times", "twelve times", "thirteen times", "fourteen times",
]

// What she calls the child's track at one layer of a lane. If several survive there, she counts
// them from the bottom.
pub fn your_track(tracks: [Track], lane: Lane, layer: Int) -> Text {
  here = stack(tracks, lane)
  if here.count(it => it.vehicle == :bicycle) == 1 { return "your track" }
  "your {ordinals[here[..layer].count(it => it.vehicle == :bicycle)]} track"
}

// A lane that's ridden several times running is named once, with how many times.
pub fn lanes_of(route: [Leg]) -> Text {
  var names = List<Text>(), run = 0
  for i, leg in route {
    run += 1
    if route.get(i + 1)?.lane == leg.lane { continue }
    names.push(if run == 1 { leg.lane.title } else { "{leg.lane.title} ({repeats[run - 2]})" })
    run = 0
  }

  listed(names)
}

pub fn listed(items: [Text], last: Str = "and") -> Text {
  if items.size < 2 { return items.join("") }
  "{items[..items.size - 1].join(", ")} {last} {items[items.size - 1]}"
}

pub fn named(errands: [Errand], last: Str = "and") -> Text {
  listed(errands.map(errand => "{errand.phrase}"), last: last)
}

expect named([:cake, :pip, :rope], last: "or") == "the cake, Pip or the rope"
