// What the aunt says about each load: how heavy it was, when it was fetched, and so what it was.
import ../rules/almanac { hours }
import ../rules/clock
import ../rules/errands { Errand }
import ../rules/notebook { Reading }
import ../rules/reconstruction { Swap, reconstruct_with }
import ../rules/ride { Leg }
import ./dating { SeenLeg, bounds, seen_legs }
import ./reasons { Choice }
import ./remark { Exhibit, Remark, lanes_of, listed, named, notches, your_track }

// She's given the remarks that she has made earlier in the supper, so as not to repeat them.
pub fn about_loads(reading: Reading, earlier: [Remark] = []) -> List<Remark> {
  seen = seen_legs(reading)
  var said: List<Remark> = earlier
  for i, witness in seen {
    fresh =
      witness.leg.carried.filter(errand => not seen[..i].any(it => it.leg.carried.has(errand)))
    if fresh.is_empty() { continue }

    // Two trips can leave tracks that are just alike, and then she says which one she's measuring.
    var depth = about_depth(seen.get(i - 1)?.leg, witness.leg, "your track")
    if said.any(it => it.words == depth.words) {
      yours = your_track(reading.evidence.tracks, witness.leg.lane, witness.sighting.layer)
      depth = about_depth(seen.get(i - 1)?.leg, witness.leg, yours)
    }

    said.push(depth)
    for errand in fresh {
      if about_time(reading, seen, witness, errand, said) is some(remark) { said.push(remark) }
      said.push(conclusion(reading, witness, errand))
    }
  }

  said[earlier.size..]
}

fn about_depth(previous: read Leg?, leg: Leg, yours: Str) -> Remark {
  var words = "", route = List<Leg>()
  if previous is some(earlier) {
    words += "In {earlier.lane.title}, going to {earlier.to.phrase}, my knitting needle sinks {notches(earlier.track().depth)}. "
    route.push(earlier)
  }

  shares = if leg.carried is [one, other] and one.source == other.source {
    "two loads from {one.source.phrase}, weighing {one.weight} and {other.weight}"
  } else {
    listed(leg.carried.map(errand => "{errand.weight} from {errand.source.phrase}"))
  }

  words += "In {leg.lane.title}, leaving {leg.from.phrase}, {yours} is {notches(leg.track().depth)} deep. "
  words += "You and the bicycle account for 1. The rest is load, and I make it {shares}."
  route.push(leg)
  Remark { heading: "The depth", words, exhibit: :depths(route.map(it => it.track())), route }
}

// The errands that differ from this one only in their hours, as far as a track can show.
fn twins(errand: Errand) -> List<Errand> {
  lookalikes(errand).filter(other => other.source == errand.source)
}

fn lookalikes(errand: Errand) -> List<Errand> {
  Errand.all.filter(
    other => other != errand
      and other.weight == errand.weight
      and other.destination == errand.destination
  )
}

fn about_time(
  reading: Reading,
  seen: [SeenLeg],
  witness: SeenLeg,
  errand: Errand,
  said: [Remark],
) -> Remark? {
  week = reading.evidence.day.week
  found = bounds(seen, try reading.account.legs.find_where(leg => leg.taken.has(errand)))
  telling = found.find_where(it => twins(errand).any(twin => it.rules_out(hours(week, twin))))
  bound = try found.get(telling else 0)
  vehicle = bound.passing.track.vehicle
  (lies, limit, miss) = if bound.is_on_top {
    ("on top of", "earlier", "late")
  } else {
    ("under", "later", "early")
  }

  lane = bound.sighting.track.lane
  yours = your_track(reading.evidence.tracks, lane, bound.sighting.layer)
  exhibit = Exhibit.crossing(bound.sighting, vehicle)
  given = said.filter(it => it.exhibit == exhibit)
  var words = if given.is_empty() {
    "In {lane.title} {yours} lies {lies} the {vehicle.title}'s, and the {vehicle.title} went by at {clock.show(bound.passing.time)}."
  } else {
    "Look again at where {yours} crosses the {vehicle.title}'s in {lane.title}."
  }

  leaving = "you leaving {errand.source.phrase}"
  timing = " At half an hour a lane, I have {leaving} no {limit} than {clock.show(bound.time)}."
  is_timed = given.any(it => it.words.contains(timing))
  missed = twins(errand).filter(twin => bound.rules_out(hours(week, twin)))
  if is_timed and missed.is_empty() { return none }
  if not is_timed { words += timing }
  if not missed.is_empty() {
    has_loophole = missed.any(twin => could_replace(reading, witness, twin, errand))
    caveat = if has_loophole { ", unless you went some way that I can't see" } else { "" }
    verb = if is_timed { "has {leaving}" } else { "is" }
    words += " That {verb} too {miss} for {named(missed, last: "or")}{caveat}."
  }

  Remark { heading: "The crossing", words, exhibit }
}

fn conclusion(reading: Reading, witness: SeenLeg, errand: Errand) -> Remark {
  route = reading.account.legs.filter(leg => leg.carried.has(errand))
  end = if reading.account.delivered().has(errand) {
    "to {errand.destination.phrase}"
  } else {
    "all the way home"
  }

  aside = if reading.before.clues.has(:errand(errand)) {
    "Again! I shan't count it twice."
  } else {
    musing(errand)
  }

  Remark {
    heading: "So: {errand.phrase}",
    words: "{grounds(reading, witness, errand)} I say you took {errand.phrase} {end}, by {lanes_of(route)}. {aside}",
    exhibit: :track(witness.sighting),
    route,
  }
}

// Why she settles on this errand, among any others that would have left the very same tracks.
fn grounds(reading: Reading, witness: SeenLeg, errand: Errand) -> Text {
  rivals = lookalikes(errand).filter(rival => could_replace(reading, witness, rival, errand))
  if rivals.is_empty() {
    return if reading.story == :believed(errand) {
      "The clay bears out your story."
    } else {
      "Of all that weighs so much, one answer fits best."
    }
  }

  reasons = Choice { sighting: witness.sighting, errand, rivals }.explained(reading)
  "The same tracks would do for {named(rivals, last: "or")}, but {reasons}."
}

// Whether the witness's track could have borne the rival in place of the errand. A rival that she
// has on the bicycle there already is no alternative.
fn could_replace(reading: Reading, witness: SeenLeg, rival: Errand, errand: Errand) -> Bool {
  swap = Swap { sighting: witness.sighting, rival, errand }
  not witness.leg.carried.has(rival) and reconstruct_with(reading.evidence, swap) is not none
}

table musing(errand: Errand) -> Str {
  :cake        => "One wonders how many candles it would hold."
  :lanterns    => "Somebody expects company after dark."
  :trestle     => "It seats twelve, and you are not twelve people."
  :gramophone  => "You have never shown the least interest in the foxtrot."
  :fiddler     => "He only knows one tune, and it ends in 'to you'."
  :buns        => "No child wants yesterday's buns. Something else does."
  :oats        => "You won't touch porridge, so whose breakfast is that?"
  :hay         => "Bedding, or dinner. With some guests it is both."
  :rope        => "Forty feet of it. That is for lashing, not skipping."
  :barrels     => "Empty, and tightly bunged. Such things float."
  :planks      => "Tarred on one side, I believe. The wet side."
  :greasepaint => "White and red. I have arrested men in less."
  :tent        => "Striped, too. One doesn't camp in stripes."
  :drum        => "Nobody needs a drum roll unless they mean to do something rash."
  :pip         => "That boy would go anywhere for a ride."
  :dot         => "She does love to see the lambs."
  :mrs_bunce   => "That was kind, with her knees."
}
