import ../testing/games { hollow_way_ride, ridden }
import ../testing/wandering { wander }

test "a track that's laid in the same half hour as the van's lies on top of it" {
  // On Monday the van takes Bun Alley at noon.
  before = left_by(Day(1, :monday), ridden("green wait wait bakery").legs)
  after = left_by(Day(1, :monday), ridden("green wait wait wait bakery").legs)
  expect stack(before.tracks, :bun_alley).map(track => track.vehicle) == [:bicycle, :post_van]
  expect stack(after.tracks, :bun_alley).map(track => track.vehicle) == [:post_van, :bicycle]
}

test "Wednesday's shower takes the morning's tracks, except under the trees" {
  evidence = left_by(Day(1, :wednesday), ridden(hollow_way_ride).legs)
  expect evidence.sightings().map(it => (it.track.lane, it.track.from))
    == [(:cottage_lane, :green), (:yew_walk, :green), (:hollow_way, :church)]
}

test "the tracks that survive are the ones she expects to, and their crossings date them truly" (
  day: Day,
  choices: [u8; 14],
) {
  legs = wander(day.week, choices).legs
  sightings = left_by(day, legs).sightings()
  kept = legs.filter(leg => leg.time >= kept_from(day, leg.lane)).sorted_by(leg => Int(leg.lane))
  expect sightings.map(sighting => sighting.track) == kept.map(leg => leg.track())
  for i, leg in kept {
    expect sightings[i].earliest() <= leg.time <= sightings[i].latest()
  }
}

test "a track is dated by the nearest surviving traffic on each side of it" (
  day: Day,
  choices: [u8; 14],
) {
  legs = wander(day.week, choices).legs
  evidence = left_by(day, legs)
  kept = legs.filter(leg => leg.time >= kept_from(day, leg.lane)).sorted_by(leg => Int(leg.lane))
  sightings = evidence.sightings()
  for i, leg in kept {
    traffic =
      day.traffic().filter(it => it.track.lane == leg.lane and evidence.tracks.has(it.track))
    expect sightings[i].below == traffic.last_where(it => it.time <= leg.time)
    expect sightings[i].above == traffic.first_where(it => it.time > leg.time)
    expect sightings[i].layer
      == traffic.count(it => it.time <= leg.time) + kept[..i].count(it => it.lane == leg.lane)
  }
}
