// The wet clay of the lanes. There's only one record of what's in it, from which the map is drawn
// and the aunt takes her evidence.
import ./village { Lane, Place }

// A vehicle's depth is in notches of the aunt's knitting needle. The bicycle's is with no load.
pub table Vehicle | title: Str  | tread: Str                 | depth: Int {
  bicycle         | "bicycle"   | "herringbone"              | 1
  milk_cart       | "milk cart" | "iron rims and horseshoes" | 2
  post_van        | "post van"  | "square blocks"            | 3
  tractor         | "tractor"   | "slanted bars"             | 5
  sheep           | "sheep"     | "cloven hooves"            | 1
}

// All that can be seen of one passage along a lane. It doesn't tell the time, or what was carried.
pub data Track { lane: Lane, from: Place, vehicle: Vehicle, depth: Int }

pub data Mark { track: Track, moment: Int }

// The marks are listed from the bottom up.
pub type Clay { pub readonly marks: List<Mark>, pub readonly now: Int }
  // A later track always lies on top of an earlier one.
  claim every upper in 0..@marks.size {
    every lower in 0..upper { @marks[lower].moment <= @marks[upper].moment }
  }
  claim every mark in @marks { mark.moment <= @now }
  claim every mark in @marks { mark.track.lane.surface != :cobbled }

pub fn Clay.new() -> Clay { Clay { marks: [], now: 0 } }

// Lays a track on top of the lane's others. A flock of sheep leaves nothing of what it walks over.
pub fn Clay.press(edit self, track: Track, moment: Int) {
  require moment >= @now
  spec left = (old @marks).filter(mark => track.vehicle != :sheep or mark.track.lane != track.lane)
  claim @now == moment
  claim if track.lane.surface == :cobbled {
    @marks == old @marks
  } else {
    @marks == left + [Mark { track, moment }]
  }

  @now = moment
  if track.lane.surface == :cobbled { return }
  @marks.retain(mark => track.vehicle != :sheep or mark.track.lane != track.lane)
  @marks.push(Mark { track, moment })
}

pub fn Clay.rain(edit self) {
  claim @now == old @now
  claim @marks == (old @marks).filter(mark => mark.track.lane.surface == :sheltered)
  claim every mark in @marks { mark.track.lane.surface != :open }

  @marks.retain(mark => mark.track.lane.surface == :sheltered)
}

// What anyone who walks the lanes can see: each lane's tracks in turn, from the bottom up. Tracks
// in different lanes don't cross, so this doesn't tell which of those came first.
pub fn Clay.visible(self) -> List<Track> {
  spec laid = @marks.map(mark => mark.track)
  claim is_permutation(result, laid)
  claim every lane: Lane { in_lane(result, lane) == in_lane(laid, lane) }
  claim every i in 1..result.size { Int(result[i - 1].lane) <= Int(result[i].lane) }

  tracks = @marks.map(mark => mark.track)
  var found = List<Track>()
  for at, lane in Lane.all {
    invariant is_permutation(found, tracks.filter(track => Int(track.lane) < at))
    invariant every other: Lane {
      in_lane(found, other) == if Int(other) < at { in_lane(tracks, other) } else { [] }
    }

    prove every other: Lane {
      in_lane(found + in_lane(tracks, lane), other)
        == in_lane(found, other) + if other == lane { in_lane(tracks, lane) } else { [] }
    } by {
      lanes_stay_apart(found, tracks, lane, other)
    }

    found += stack(tracks, lane)
  }

  found
}

// One lane's tracks, from the bottom up.
pub fn stack(tracks: [Track], lane: Lane) -> List<Track> {
  claim result == in_lane(tracks, lane)

  tracks.filter(track => track.lane == lane)
}

pub spec fn in_lane(tracks: [Track], lane: Lane) -> [Track] {
  tracks.filter(track => track.lane == lane)
}

// Listing one more lane's tracks leaves every other lane's as they were.
proof fn lanes_stay_apart(found: [Track], tracks: [Track], lane: Lane, other: Lane) {
  spec added = in_lane(tracks, lane)
  claim in_lane(found + added, other)
    == in_lane(found, other) + if other == lane { added } else { [] }
}
