// What a day leaves in the clay, and what can be read there at five o'clock.
import ./almanac { Day, Passing }
import ./clay { Clay, Mark, Track, in_lane, stack }
import ./clock { day_length }
import ./ride { Leg }
import ./village { Lane }

// Each half hour has three moments: the traffic's, then the bicycle's, and then the weather's.
pub const moments_per_time = 3
pub const five_o_clock = day_length * moments_per_time

pub type Event = passage(Track) | shower

// Whether a mark is in the clay just before the moment `now`. This says it from the timetable and
// the forecast, where the code plays the day through.
pub spec fn survives(day: Day, legs: [Leg], mark: Mark, now: Int) -> Bool {
  0 <= mark.moment < now
    and was_laid(day, legs, mark.track, mark.moment)
    and lasts(day, mark.track.lane, mark.moment, now)
}

pub spec fn was_laid(day: Day, legs: [Leg], track: Track, moment: Int) -> Bool {
  by_traffic = any passing in day.traffic() {
    passing.track == track and moment == 3 * passing.time
  }

  by_bicycle = any leg in legs { leg.track() == track and moment == 3 * leg.time + 1 }
  by_traffic or by_bicycle
}

pub spec fn lasts(day: Day, lane: Lane, laid: Int, now: Int) -> Bool {
  is_washed = lane.surface == :open and day.shower() is some(time) and laid < 3 * time <= now
  is_trampled = any passing in day.traffic() {
    passing.track.vehicle == :sheep and passing.track.lane == lane and laid < 3 * passing.time < now
  }

  lane.surface != :cobbled and not is_washed and not is_trampled
}

pub fn events_at(day: Day, legs: [Leg], moment: Int) -> List<Event> {
  require moment >= 0
  claim every track: Track {
    result.has(:passage(track)) == was_laid(day, legs, track, moment)
  }

  claim result.has(:shower) == (day.shower() is some(time) and moment == 3 * time - 1)

  time = moment / moments_per_time
  match moment % moments_per_time {
    0 => day.traffic().filter(it => it.time == time).map(passing => Event.passage(passing.track))
    1 => legs.filter(leg => leg.time == time).map(leg => Event.passage(leg.track()))
    else => if day.shower() == time + 1 { [:shower] } else { [] }
  }
}

pub fn clay_before(day: Day, legs: [Leg], moment: Int) -> Clay {
  claim every mark: Mark { result.marks.has(mark) == survives(day, legs, mark, moment) }

  var clay = Clay()
  for earlier in 0..moment {
    invariant clay.now <= earlier
    invariant every mark: Mark { clay.marks.has(mark) == survives(day, legs, mark, earlier) }

    events = events_at(day, legs, earlier)
    for at, event in events {
      invariant every mark: Mark {
        clay.marks.has(mark)
          == if mark.moment == earlier {
            mark.track.lane.surface != :cobbled and events[..at].has(:passage(mark.track))
          } else {
            survives(day, legs, mark, earlier)
              and not events[..at].any(it => wipes(it, mark.track.lane))
          }
      }

      match event {
        :passage(track) => clay.press(track, earlier)
        :shower => clay.rain()
      }
    }
  }

  clay
}

spec fn wipes(event: Event, lane: Lane) -> Bool {
  match event {
    :shower => lane.surface == :open
    :passage(track) => track.vehicle == :sheep and track.lane == lane
  }
}

// All that the aunt finds on her evening walk. She's given this, and never the ride itself.
pub data Evidence { day: Day, tracks: List<Track> }

pub fn left_by(day: Day, legs: [Leg]) -> Evidence {
  spec laid = clay_before(day, legs, five_o_clock).marks.map(mark => mark.track)
  claim result.day == day
  claim every lane: Lane { in_lane(result.tracks, lane) == in_lane(laid, lane) }

  // She finds every track of the child's that was laid late enough, and none that wasn't.
  claim every leg in legs {
    if kept_from(day, leg.lane) <= leg.time < day_length { result.tracks.has(leg.track()) }
  }

  claim every track in result.tracks {
    if track.vehicle == :bicycle {
      any leg in legs {
        leg.track() == track and leg.time >= kept_from(day, leg.lane)
      }
    }
  }

  clay = clay_before(day, legs, five_o_clock)
  tracks = clay.visible()

  prove every leg in legs {
    if kept_from(day, leg.lane) <= leg.time < day_length {
      clay.marks.has(Mark { track: leg.track(), moment: 3 * leg.time + 1 })
    }
  }

  prove every mark in clay.marks {
    if mark.track.vehicle == :bicycle {
      any leg in legs {
        leg.track() == mark.track and leg.time >= kept_from(day, leg.lane)
      }
    }
  } by {
    prove survives(day, legs, mark, five_o_clock)
  }

  Evidence { day, tracks }
}

// A bicycle's track, with the traffic that lies just below it and just above it. Its layer is how
// many tracks are under it.
pub data Sighting { track: Track, layer: Int, below: Passing?, above: Passing? }

pub fn Sighting.earliest(self) -> Int { @below?.time else 0 }

pub fn Sighting.latest(self) -> Int { (@above?.time else day_length) - 1 }

// The bicycle's tracks, a lane at a time and from the bottom up.
pub fn Evidence.sightings(self) -> List<Sighting> {
  claim every sighting in result {
    sighting.track.vehicle == :bicycle
      and in_lane(@tracks, sighting.track.lane).get(sighting.layer) == sighting.track
  }

  // She overlooks none.
  claim every track in @tracks {
    if track.vehicle == :bicycle { is_sighted(track, result) }
  }

  var found = List<Sighting>()
  for at, lane in Lane.all {
    since = kept_from(@day, lane)
    traffic = @day.traffic().filter(passing => passing.track.lane == lane and passing.time >= since)
    var passed = 0
    here = stack(@tracks, lane)
    for layer, track in here {
      invariant every other in @tracks {
        if other.vehicle == :bicycle and (Int(other.lane) < at or here[..layer].has(other)) {
          is_sighted(other, found)
        }
      }

      if track.vehicle == :bicycle {
        found.push(Sighting {
          track,
          layer,
          below: traffic.get(passed - 1),
          above: traffic.get(passed),
        })
      } else {
        passed += 1
      }
    }
  }

  found
}

spec fn is_sighted(track: Track, sightings: [Sighting]) -> Bool {
  any sighting in sightings { sighting.track == track }
}

// Whether a leg left a track that's still there at five o'clock.
pub fn track_survives(day: Day, leg: Leg) -> Bool {
  claim if 0 <= leg.time < day_length {
    result == lasts(day, leg.lane, 3 * leg.time + 1, five_o_clock)
  }

  leg.time >= kept_from(day, leg.lane)
}

// The first time at which a track can be laid in this lane and still be there in the evening.
pub fn kept_from(day: Day, lane: Lane) -> Int {
  claim result >= 0
  claim every time in 0..day_length {
    (time >= result) == lasts(day, lane, 3 * time + 1, five_o_clock)
  }

  trampled = trampled_at(day, lane) else 0
  match lane.surface {
    :cobbled => day_length
    :sheltered => trampled
    :open => max(trampled, day.shower() else 0)
  }
}

pub fn trampled_at(day: Day, lane: Lane) -> Int? {
  day.traffic().last_where(it => it.track.lane == lane and it.track.vehicle == :sheep)?.time
}
