// A lane's tracks lifted apart, a row to each, for when its close-up is too tangled to read.
import browser
import ../rules/clay { Track, in_lane, stack }
import ../rules/village { Lane }
import ../supper/remark { your_track }
import ./layout { Point }
import ./paint { Pen, caption, fill, paper, placed, red_pencil, stroke }
import ./scenery { clay_color }
import ./sketchpad { exhibit_width }
import ./tracks { draw_ruts }

const title_height = 28.0
const row_height = 22.0

pub fn layers_height(tracks: [Track], lane: Lane) -> F64 {
  title_height + row_height * F64(stack(tracks, lane).size) + 6.0
}

// `lower` and `upper` are the layers of the two tracks that she means.
pub fn draw_layers(pen: Pen, tracks: [Track], lane: Lane, lower: Int, upper: Int) {
  // Each of the lane's tracks has one row, above those of the tracks that it lies on.
  spec here = in_lane(tracks, lane)
  claim row.calls.size == here.size
  claim before row(_, track, _, _, rows_above) {
    here.get(row.calls.size) == track and rows_above == here.size - 1 - row.calls.size
  }

  // Those two are marked, and no others.
  claim before row(_, _, _, is_marked, _) {
    is_marked == (row.calls.size == lower or row.calls.size == upper)
  }

  fill(pen, "M0 0 H{exhibit_width} v{layers_height(tracks, lane)} H0 z", paper)
  caption(pen, "Layer by layer, with the latest at the top", Point(exhibit_width / 2.0, 15), 15.0)
  layers = stack(tracks, lane)
  for layer, track in layers {
    var words = "{track.vehicle.title}"
    if track.vehicle == :bicycle { words = your_track(tracks, lane, layer) }
    if layer == lower { words += ", underneath" }
    if layer == upper { words += ", on top" }
    row(pen, track, words, layer == lower or layer == upper, layers.size - 1 - layer)
  }
}

// A length of one rut, with its name beside it.
fn row(pen: Pen, track: Track, words: Str, is_marked: Bool, rows_above: Int) {
  placed(pen, Point(0, title_height + row_height * (F64(rows_above) + 0.5)), 1.0, () => {
    caption(pen, words, Point(246, 0), 15.0)
    rut(pen, track)
    if is_marked {
      stroke(pen, "M8 -10 H{exhibit_width - 8.0} V10 H8 z", red_pencil, 2.0)
    }
  })
}

fn rut(pen: Pen, track: Track) {
  strip = "M12 -10 h120 v20 h-120 z"
  fill(pen, strip, clay_color)
  placed(pen, Point(0, 0), 1.0, () => {
    pen.clip(Path2D(strip))
    pen.scale(1.5, 1.5)
    draw_ruts(pen, track.vehicle, track.depth, _ => List.filled_by(28, i => Point(3.5 * F64(i), 0)))
  })
}
