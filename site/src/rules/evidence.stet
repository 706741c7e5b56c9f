// What a day leaves in the clay, and what can be read there at five o'clock.
import ./almanac { Day, Passing }
import ./clay { Clay, Track, stack }
import ./clock { day_length }
import ./ride { Leg }
import ./village { Lane }

// Each half hour has three moments: the traffic's, then the bicycle's, and then the weather's.
pub const moments_per_time = 3

pub type Event = passage(Track) | shower

pub fn events_at(day: Day, legs: [Leg], moment: Int) -> List<Event> {
  time = moment / moments_per_time
  match moment % moments_per_time {
    0 => day.traffic().filter(it => it.time == time).map(passing => Event.passage(passing.track))
    1 => legs.filter(leg => leg.time == time).map(leg => Event.passage(leg.track()))
    else => if day.shower == time + 1 { [:shower] } else { [] }
  }
}

pub fn clay_before(day: Day, legs: [Leg], moment: Int) -> Clay {
  var clay = Clay()
  for earlier in 0..moment {
    for event in events_at(day, legs, earlier) {
      match event {
        :passage(track) => clay.press(track, earlier)
        :shower => clay.rain()
      }
    }
  }

  clay
}

// All that the aunt finds on her evening walk. She's given this, and never the ride itself.
pub data Evidence { day: Day, tracks: List<Track> }

pub fn left_by(day: Day, legs: [Leg]) -> Evidence {
  Evidence { day, tracks: clay_before(day, legs, day_length * moments_per_time).visible() }
}

// A bicycle's track, with the traffic that lies just below it and just above it. Its layer is how
// many tracks are under it.
pub data Sighting { track: Track, layer: Int, below: Passing?, above: Passing? }

pub fn Sighting.earliest(self) -> Int { @below?.time else 0 }

pub fn Sighting.latest(self) -> Int { (@above?.time else day_length) - 1 }

// The bicycle's tracks, a lane at a time and from the bottom up.
pub fn Evidence.sightings(self) -> List<Sighting> {
  var found = List<Sighting>()
  for lane in Lane.all {
    since = kept_from(@day, lane)
    traffic = @day.traffic().filter(passing => passing.track.lane == lane and passing.time >= since)
    var passed = 0
    for layer, track in stack(@tracks, lane) {
      if track.vehicle == :bicycle {
        found.push(Sighting {
          track,
          layer,
          below: traffic.get(passed - 1),
          above: traffic.get(passed),
        })
      } else {
        passed += 1
      }
    }
  }

  found
}

// The first time at which a track can be laid in this lane and still be there in the evening.
pub fn kept_from(day: Day, lane: Lane) -> Int {
  trampled = trampled_at(day, lane) else 0
  match lane.surface {
    :cobbled => day_length
    :sheltered => trampled
    :open => max(trampled, day.shower else 0)
  }
}

pub fn trampled_at(day: Day, lane: Lane) -> Int? {
  day.traffic().last_where(it => it.track.lane == lane and it.track.vehicle == :sheep)?.time
}
