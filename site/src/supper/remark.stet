// One step of the aunt's reasoning, with the evidence that's drawn beside it.
import ../rules/clay { Track, Vehicle, stack }
import ../rules/errands { Errand, Theory }
import ../rules/evidence { Sighting }
import ../rules/ride { Leg }
import ../rules/village { Lane }

pub type Exhibit =
  | treads(List<Vehicle>)
  | depths(List<Track>)
  | lane(Lane)
  | track(Sighting)
  | crossing(Sighting, Vehicle)
  | theory(Theory?)

// The route is the part of her account that she traces on the map as she speaks.
pub data Remark { heading: Text, words: Text, exhibit: Exhibit, route: List<Leg> = [] }

pub fn notches(depth: Int) -> Text { depth.with_noun("notch", "notches") }

// A day has fourteen half hours, so no lane is ridden more often than that.
const ordinals: List<Text> = [
  "first", "second", "third", "fourth", "fifth", "sixth", "seventh", "eighth", "ninth", "tenth",
  "eleventh", "twelfth", "thirteenth", "fourteenth",
]

// What she calls the child's track at one layer of a lane. If several survive there, she counts them
// from the bottom.
pub fn your_track(tracks: [Track], lane: Lane, layer: Int) -> Text {
  here = stack(tracks, lane)
  if here.count(it => it.vehicle == :bicycle) == 1 { return "your track" }
  "your {ordinals[here[..layer].count(it => it.vehicle == :bicycle)]} track"
}

pub fn listed(items: [Text], last: Str = "and") -> Text {
  if items.size < 2 { return items.join("") }
  "{items[..items.size - 1].join(", ")} {last} {items[items.size - 1]}"
}

pub fn named(errands: [Errand], last: Str = "and") -> Text {
  listed(errands.map(errand => "{errand.phrase}"), last: last)
}

expect named([:cake, :pip, :rope], last: "or") == "the cake, Pip or the rope"
