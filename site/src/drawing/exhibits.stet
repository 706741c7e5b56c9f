// The evidence that's drawn beside the aunt's words.
import browser
import ../rules/clay { Track }
import ../rules/evidence { Evidence }
import ../supper/remark { Exhibit, notches }
import ./aunt { draw_theory }
import ./close_ups { draw_crossing, draw_lone_track, draw_whole_lane, halfway_along }
import ./crossing { Crossing }
import ./layers { layers_height }
import ./layout { Point }
import ./lens { Lens }
import ./paint { Pen, fill, placed }
import ./sketchpad { exhibit_height, middle, whole_page }
import ./specimens { draw_depths, draw_treads }

// An exhibit that's ready to draw. Any crossing is worked out once, for the sketch's height, its
// painting and her magnifying glass on the map.
pub type Sketch {
  pub readonly exhibit: Exhibit,
  pub readonly tracks: List<Track>,
  crossing: Crossing?,
}
  claim if @exhibit is :crossing(sighting, vehicle) {
    @crossing is some(it) and it.is_of(sighting, vehicle, @tracks)
  }

pub fn Sketch.new(exhibit: Exhibit, evidence: Evidence) -> Sketch {
  claim result.exhibit == exhibit and result.tracks == evidence.tracks

  tracks = evidence.tracks
  :crossing(sighting, vehicle) = exhibit else return Sketch { exhibit, tracks, crossing: none }
  Sketch { exhibit, tracks, crossing: Crossing(sighting, vehicle, tracks) }
}

// A tangled crossing has the lane's layers under it.
pub fn Sketch.height(self) -> F64 {
  if @crossing is some(it) and it.is_tangled {
    return exhibit_height + layers_height(@tracks, it.mine.track.lane)
  }

  exhibit_height
}

// Where on the map it's taken from, if it's of one spot.
pub fn Sketch.spot(self) -> Point? {
  match @exhibit {
    :lane(lane) => halfway_along(lane)
    :track(sighting) => halfway_along(sighting.track.lane)
    else => @crossing?.at
  }
}

pub fn draw_exhibit(pen: Pen, sketch: Sketch) {
  claim before Lens.show(_, _, shown) { shown == sketch.tracks }

  // A track that's shown by itself is labelled with its own depth.
  claim before Lens.label(_, _, labelled, words, _, _) {
    if sketch.exhibit is :track(sighting) {
      labelled.track == sighting.track and words == "yours, {notches(labelled.track.depth)} deep"
    }
  }

  // A crossing is of the two tracks that she means.
  claim before draw_crossing(_, crossing, shown) {
    shown == sketch.tracks
      and sketch.exhibit is :crossing(sighting, vehicle)
      and crossing.is_of(sighting, vehicle, shown)
  }

  fill(pen, whole_page, "#efe3c4")
  match sketch.exhibit {
    :treads(vehicles) => draw_treads(pen, vehicles)
    :depths(measured) => draw_depths(pen, measured)
    :lane(lane) => draw_whole_lane(pen, lane, sketch.tracks)
    :track(sighting) => draw_lone_track(pen, sighting, sketch.tracks)
    :crossing(_, _) => draw_crossing(pen, sketch.crossing else panic("it has one"), sketch.tracks)
    :theory(theory) => placed(pen, Point(middle.x, 198), 2.2, () => draw_theory(pen, theory))
  }
}
