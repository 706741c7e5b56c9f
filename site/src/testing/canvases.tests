// Reads colors back from the page's canvases. Nothing here waits, so a test that needs an animation
// to be over has to wait for it first.
import test_tabs { BrowserTab, TestColor, css }
import ../drawing/layout { Point, lane_point, map_width }
import ../drawing/sketchpad { exhibit_width }
import ../rules/village { Lane }

// A canvas's width is in the units that it's drawn in, as is every point that's read from it.
pub table Canvas | selector: Str | width: F64 {
  tracks         | "#tracks"     | map_width
  tracing        | "#tracing"    | map_width
  exhibit        | "#exhibit"    | exhibit_width
  barn           | "#barn"       | map_width
}

pub fn colors_on(tab: BrowserTab, canvas: Canvas, points: [Point]) -> List<TestColor> {
  scale = tab.bounding_box(css(canvas.selector)).width / canvas.width
  points.map(at => tab.color_at(css(canvas.selector), at.x * scale, at.y * scale))
}

pub fn color_on(tab: BrowserTab, canvas: Canvas, at: Point) -> TestColor {
  colors_on(tab, canvas, [at])[0]
}

pub fn height_of(tab: BrowserTab, canvas: Canvas) -> F64 {
  box = tab.bounding_box(css(canvas.selector))
  box.height * canvas.width / box.width
}

// The colors on a line across a lane, one to each unit of the map. At this point of it, none of the
// lane's first three tracks crosses another of the bicycle's.
pub fn across(tab: BrowserTab, lane: Lane, canvas: Canvas = :tracks) -> List<TestColor> {
  colors_on(tab, canvas, List.filled_by(49, i => lane_point(lane, 0.6, aside: F64(i - 24))))
}

// The bicycle's ruts are red-brown, and the traffic's are gray-brown.
pub fn is_bicycle_rut(color: TestColor) -> Bool { color.a == 255 and color.r - color.g > 45 }

// The same, by hue alone. It's for her layers, whose ruts may be too thin or too dark to be so red.
pub fn has_bicycle_hue(color: TestColor) -> Bool { color.r - color.g > color.g - color.b + 12 }

// The bicycle's ruts with "My tracks" on. Nothing else on the map is nearly so bright a blue.
pub fn is_blue(color: TestColor) -> Bool { color.b > 200 and color.b - color.r > 120 }

pub fn is_red_pencil(color: TestColor) -> Bool { (color.r, color.g, color.b) == (0xb3, 0x26, 0x1e) }

// How wide each blue track is on that line, from the lane's left to its right.
pub fn blue_widths(tab: BrowserTab, lane: Lane) -> List<Int> {
  var widths: List<Int> = [0]
  for color in across(tab, lane) {
    if is_blue(color) { widths[widths.size - 1] += 1 } else { widths.push(0) }
  }

  widths.filter(width => width > 0)
}

// The lanes that have any blue tracks, and how many.
pub fn blue_tracks(tab: BrowserTab) -> List<(Lane, Int)> {
  Lane.all.map(lane => (lane, blue_widths(tab, lane).size)).filter(((_, count)) => count > 0)
}
