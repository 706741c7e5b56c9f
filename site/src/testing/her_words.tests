// Reads her words back, as a player would who has only those and the lanes to go by.
import ../rules/clay { Track }
import ../rules/evidence { Evidence }
import ../supper/remark { Exhibit, Remark }

const places_in_order: List<Text> = [
  "first", "second", "third", "fourth", "fifth", "sixth", "seventh", "eighth", "ninth", "tenth",
  "eleventh", "twelfth", "thirteenth", "fourteenth",
]

// The layer of the track that some words call yours. It's none if they don't pick out just one, or
// if they count where there's only one.
pub fn layer_named(words: Str, here: [Track]) -> Int? {
  var mine = List<Int>()
  for layer, track in here {
    if track.vehicle == :bicycle { mine.push(layer) }
  }

  if mine.size == 1 {
    return if words.contains("your track") { mine[0] } else { none }
  }

  mine.get(try places_in_order.find_where(word => words.contains("your {word} track")))
}

// The words name the lane and the two tracks of the sketch. They give their real order and the
// traffic's time, unless one of the earlier remarks has.
pub fn check_crossing(words: Str, exhibit: Exhibit, evidence: Evidence, earlier: [Remark] = []) {
  :crossing(sighting, vehicle) = exhibit else panic("she shows the crossing")
  here = evidence.tracks.filter(it => it.lane == sighting.track.lane)
  expect words.contains(sighting.track.lane.title) and layer_named(words, here) == sighting.layer
  theirs = here.find_where(it => it.vehicle == vehicle) else panic("it has survived")
  if earlier.any(it => it.exhibit == exhibit) {
    expect words.contains(" track crosses the {vehicle.title}'s")
    expect not words.contains(" lies ") and not words.contains("went by")
  } else {
    lies = if sighting.layer > theirs { "on top of" } else { "under" }
    expect words.contains(" track lies {lies} the {vehicle.title}'s")
  }
}
