// Turns the aunt's reading of a day into what she says at supper.
import ../rules/almanac { Hours, hours }
import ../rules/clay { Vehicle }
import ../rules/clock
import ../rules/errands { Errand, Theory }
import ../rules/evidence { Evidence, kept_from, trampled_at }
import ../rules/notebook { Reading, contradicts, shows_in_clay }
import ../rules/village { Lane }
import ./loads { about_loads }
import ./remark { Exhibit, Remark, listed, notches, your_track }

pub fn remarks(reading: Reading) -> List<Remark> {
  var found: List<Remark> = [about_treads(reading.evidence)]
  found += about_gaps(reading.evidence)
  if about_story(reading) is some(remark) { found.push(remark) }
  found += about_loads(reading, earlier: found)
  for theory in reading.after.struck_out {
    if not reading.before.struck_out.has(theory) {
      found.push(retraction(reading.evidence, theory))
    }
  }

  found + [verdict(reading)]
}

fn about_treads(evidence: Evidence) -> Remark {
  vehicles = Vehicle.all.filter(vehicle => evidence.tracks.any(track => track.vehicle == vehicle))
  others = vehicles.filter(it => it != :bicycle).map(it => "the {it.title} by {it.tread}")
  mine = evidence.sightings()
  var words = "I took my walk at five. I know {listed(others)}. "
  if mine.is_empty() {
    words += "Of your herringbone tyres I found no trace at all."
  } else {
    words += "The herringbone is yours, and I found {mine.size.with_noun("length", "lengths")} of it."
    if mine.all(it => it.track.depth == 1) { words += " None is deeper than an empty bicycle's." }
  }

  Remark { heading: "The treads", words, exhibit: :treads(vehicles) }
}

fn about_gaps(evidence: Evidence) -> List<Remark> {
  var found = List<Remark>()
  if evidence.day.shower() is some(time) {
    open = Lane.all.filter(lane => lane.surface == :open)
    barest = open.sorted_by(lane => evidence.tracks.count(track => track.lane == lane))[0]
    words = "It rained at {clock.show(time)}, which was careless of it. Whatever went by before then is gone, except under the trees."
    found.push(Remark { heading: "The rain", words, exhibit: :lane(barest) })
  }

  trampled = Lane.all.filter(lane => trampled_at(evidence.day, lane) is not none)
  if not trampled.is_empty() {
    words = "The sheep have been along {listed(trampled.map(lane => "{lane.title}"))}. I can read nothing under them. I have known constables like that."
    found.push(Remark { heading: "The sheep", words, exhibit: :lane(trampled[0]) })
  }

  found
}

// A story that the tracks bear out comes up later, with its load.
fn about_story(reading: Reading) -> Remark? {
  match reading.story {
    :disproved(errand) => {
      (reason, exhibit) = refutation(reading.evidence, errand)
      words = "You say you took {errand.phrase}. {reason} A fib, and so near my birthday! I count that as a clue."
      Remark { heading: "Your story", words, exhibit }
    }
    :believed(errand) if not shows_in_clay(errand, reading.account, reading.evidence) => {
      route = reading.account.legs.filter(leg => leg.carried.has(errand))
      words = "You say you took {errand.phrase}, and no track says otherwise. But my own account of the day has {errand.phrase} going where no track survives, and hearsay doesn't go in my notebook."
      Remark { heading: "Your story", words, exhibit: :lane(route[0].lane), route }
    }
    else => none
  }
}

fn refutation(evidence: Evidence, errand: Errand) -> (Text, Exhibit) {
  spec open = hours(evidence.day.week, errand)

  // Unless she owns that a track is deep enough, none that she found could have begun the trip.
  claim if result.1 is not :track(_) {
    every sighting in evidence.sightings() {
      if sighting.track.from == errand.source and sighting.track.depth >= 1 + errand.weight {
        sighting.latest() < open.opens or open.closes < sighting.earliest()
      }
    }
  }

  source = errand.source
  Hours { opens, closes } = hours(evidence.day.week, errand)
  lanes = Lane.all.filter(lane => lane.start == source or lane.end == source)
  leaving = evidence.sightings().filter(it => it.track.from == source)
  deepest = leaving.max_by(it => it.track.depth)
    else return (
      "But I find no track of yours leaving {source.phrase}, and no gap in your day where such a trip would fit.",
      :lane(lanes.filter(lane => lane.surface != :cobbled)[0]),
    )

  likely = leaving.first_where(
    it => it.track.depth > errand.weight and it.earliest() <= closes and opens <= it.latest()
  )
  if likely is some(sighting) {
    return (
      "This track from {source.phrase} is deep enough. But I have tried that trip at every hour, and it won't square with the rest of your tracks.",
      :track(sighting),
    )
  }

  could_leave_unseen = lanes.any(lane => opens < kept_from(evidence.day, lane))
  gap = if could_leave_unseen { " Nor is there a gap in your day where it would fit." } else { "" }
  if deepest.track.depth <= errand.weight {
    return (
      "That would make a track {notches(errand.weight + 1)} deep, and none of yours leaves {source.phrase} deeper than {deepest.track.depth}.{gap}",
      :depths([deepest.track]),
    )
  }

  lane = deepest.track.lane
  yours =
    "in {lane.title}, leaving {source.phrase}, {your_track(evidence.tracks, lane, deepest.layer)}"
  if deepest.below is some(passing) and passing.time > closes {
    vehicle = passing.track.vehicle
    return (
      "You had to be off by {clock.show(closes)} for that. But {yours} lies on top of the {vehicle.title}'s, from {clock.show(passing.time)}.{gap}",
      :crossing(deepest, vehicle),
    )
  }

  later = deepest.above else panic("a track that's deep enough and not too late was too early")
  vehicle = later.track.vehicle
  (
    "You had to wait until {clock.show(opens)} for that. But {yours} lies under the {vehicle.title}'s, from {clock.show(later.time)}.{gap}",
    :crossing(deepest, vehicle),
  )
}

fn retraction(evidence: Evidence, theory: Theory) -> Remark {
  sighting = evidence.sightings().first_where(it => contradicts(it.track, theory))
    else panic("only a track strikes out a theory")
  words = "{prediction(theory)} Yet here is your track, in {sighting.track.lane.title}. When a track and a theory disagree, the theory goes."
  Remark { heading: "I was wrong", words, exhibit: :track(sighting) }
}

table prediction(theory: Theory) -> Str {
  :goat   => "A child who was hiding the vicar's goat would never dare to ride past his garden."
  :raft   => "A child who was building a raft would never dare to ride past the water bailiff's."
  :circus => "A child who was off to the circus would never dare to ride past the constable's."
  :party  => "A child who was planning a party might ride anywhere."
}

// There's one story to a supper, and so five at most.
const fibs: List<Text> = ["a fib", "two fibs", "three fibs", "four fibs", "five fibs"]

fn verdict(reading: Reading) -> Remark {
  favorite = reading.after.favorite()
  var words = "{belief(favorite)}"
  if favorite is some(theory) {
    clues = reading.after.clues.filter(clue => clue.theory() == theory)
    grounds = Set.of(clues).keys().map(clue => match clue {
      :errand(errand) => "{errand.phrase}"
      :fib => fibs[clues.count(it => it == :fib) - 1]
    })

    words = "Consider {listed(grounds)}. {words}"
  }

  Remark { heading: "My theory", words, exhibit: :theory(favorite), route: reading.account.legs }
}

table belief(theory: Theory?) -> Str {
  none          => "I have no theory, and I don't care for the sensation. If I have none after Friday's supper, I shall go and look in that barn."
  some(:party)  => "It is my birthday on Saturday, and I very much fear that somebody is planning a party. Do prove me wrong."
  some(:goat)   => "The vicar's goat has been missing since Sunday. You are keeping it in the barn. No, don't confess. Eat your greens."
  some(:raft)   => "You are building a raft in that barn, and you mean to take it over the weir. I shall air the towels."
  some(:circus) => "You are rehearsing an act in that barn, and you mean to run away with the circus. Do take a vest."
}
