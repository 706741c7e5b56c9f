// The exhibits that set tracks side by side, away from their lanes, to compare treads or depths.
import browser
import ../rules/clay { Track, Vehicle }
import ./layout { Point }
import ./paint { Pen, caption, disc, fill, placed, stroke }
import ./scenery { clay_color }
import ./sketchpad { exhibit_width }
import ./tracks { draw_ruts, rut_width }

pub fn draw_treads(pen: Pen, vehicles: [Vehicle]) {
  fill(pen, "M0 0 H{exhibit_width} V186 H0 z", clay_color)
  scale = min(3.4, exhibit_width / 42.0 / F64(vehicles.size))
  for i, vehicle in vehicles {
    placed(pen, Point(column(i, vehicles.size), 186), scale, () => {
      draw_ruts(pen, vehicle, vehicle.depth, wheel => straight(wheel))
    })

    caption(
      pen,
      if vehicle == :bicycle { "you" } else { vehicle.title },
      Point(column(i, vehicles.size), 203),
      16.0,
    )
  }
}

pub fn draw_depths(pen: Pen, measured: [Track]) {
  for i, track in measured {
    placed(pen, Point(column(i, measured.size), 0), 1.0, () => cross_section(pen, track))
  }
}

// A track from above, and then cut through, with the needle standing in it.
fn cross_section(pen: Pen, track: Track) {
  // Nothing is written on it but this track's own depth, its lane and where it came from.
  claim before caption(_, words, _, _) {
    words.to_int() == track.depth
      or words == track.lane.title
      or words == "from {track.from.phrase}"
  }

  (surface, notch) = (76.0, 12.0)
  (half, depth) = (rut_width(:bicycle, track.depth) * 2.5, notch * F64(track.depth))
  fill(pen, "M-84 0 h168 V{surface} h-168 z", clay_color)
  placed(
    pen,
    Point(0, surface),
    5.0,
    () => draw_ruts(pen, :bicycle, track.depth, wheel => straight(wheel)),
  )
  fill(pen, "M-84 {surface} h168 V172 h-168 z", "#a8754a")
  fill(pen, "M{-half} {surface} v{depth - 6.0} q{half} 12 {2.0 * half} 0 V{surface} z", "#472214")
  stroke(pen, "M0 {surface + depth - 1.0} v-76", "#e9edf0", 3.0)
  disc(pen, Point(0, surface + depth - 78.0), 5.0, "#5b3f86")
  for count in 1..=track.depth {
    stroke(pen, "M-4 {surface + depth - notch * F64(count)} h8", "#f4c430", 2.0)
  }

  caption(pen, "{track.depth}", Point(half + 22.0, surface + 22.0), 28.0)
  caption(pen, track.lane.title, Point(0, 187), 16.0)
  caption(pen, "from {track.from.phrase}", Point(0, 206), 14.0)
}

fn column(index: Int, count: Int) -> F64 { exhibit_width * (F64(index) + 0.5) / F64(count) }

fn straight(x: F64) -> List<Point> { List.filled_by(40, step => Point(x, -3.5 * F64(step))) }
