// The exhibits that show a lane through the aunt's lens, with her labels and her ring.
import browser
import ../rules/clay { Track }
import ../rules/evidence { Sighting }
import ../rules/village { Lane }
import ../supper/remark { notches }
import ./courses { Course }
import ./crossing { Crossing }
import ./layers { draw_layers }
import ./layout { Point, lane_point }
import ./lens { Lens }
import ./paint { Pen, circle, paper, placed, red_pencil, stroke }
import ./sketchpad { exhibit_height, middle }

// Where the labels are written.
pub const lone_track_label = Point(270, 16)
pub const my_track_label = Point(280, 16)
pub const other_track_label = Point(100, 205)

// Where she looks when she has no crossing in mind.
pub fn halfway_along(lane: Lane) -> Point { lane_point(lane, 0.5) }

pub fn draw_whole_lane(pen: Pen, lane: Lane, tracks: [Track]) {
  Lens(lane, halfway_along(lane)).show(pen, tracks)
}

pub fn draw_lone_track(pen: Pen, sighting: Sighting, tracks: [Track]) {
  Sighting { track, layer, .. } = sighting
  lens = Lens(track.lane, halfway_along(track.lane))
  lens.show(pen, tracks)
  words = "yours, {notches(track.depth)} deep"
  lens.label(pen, Course { track, layer }, words, lone_track_label, tracks)
}

pub fn draw_crossing(pen: Pen, crossing: Crossing, tracks: [Track]) {
  spec layers = (crossing.mine.layer, crossing.other.layer)

  // Of the two tracks, it's the upper one that's labelled as being on top.
  claim before Lens.label(_, _, labelled, words, _, _) {
    if layers.0 != layers.1 {
      words.ends_with("on top") == (labelled.layer == max(layers.0, layers.1))
    }
  }

  // And each label names whoever made the track that it points at.
  claim before Lens.label(_, _, labelled, words, _, _) {
    (labelled == crossing.mine and words.starts_with("you, "))
      or (labelled == crossing.other and words.starts_with(labelled.track.vehicle.title))
  }

  // It always has a ring or the lane's layers, and those are marked at the two tracks that she
  // means.
  claim ring called or draw_layers called
  claim before draw_layers(_, shown, lane, lower, upper) {
    shown == tracks
      and lane == crossing.mine.track.lane
      and (lower, upper) == (min(layers.0, layers.1), max(layers.0, layers.1))
  }

  (mine, other) = (crossing.mine, crossing.other)
  lens = Lens(mine.track.lane, crossing.at)
  lens.show(pen, tracks)
  (my_place, its_place) = if mine.layer > other.layer {
    ("on top", "underneath")
  } else {
    ("underneath", "on top")
  }

  lens.label(pen, mine, "you, {my_place}", my_track_label, tracks)
  lens.label(pen, other, "{other.track.vehicle.title}, {its_place}", other_track_label, tracks)
  if crossing.is_ringed { ring(pen) }
  if crossing.is_tangled {
    (lower, upper) = (min(mine.layer, other.layer), max(mine.layer, other.layer))
    placed(pen, Point(0, exhibit_height), 1.0, () => {
      draw_layers(pen, tracks, mine.track.lane, lower, upper)
    })
  }
}

fn ring(pen: Pen) {
  stroke(pen, circle(middle.x, middle.y, 32), paper, 5.5)
  stroke(pen, circle(middle.x, middle.y, 32), red_pencil, 3.0)
}
