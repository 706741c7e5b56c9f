import test_tabs { BoundingBox, BrowserTab, css }
import ../drawing/layout { Point }
import ../playing { sit_down, start_on }

with test_tabs

// A name as it lies on the screen, in pixels. Its height is the size of its type.
data Plate { lane: Lane, middle: Point, length: F64, height: F64 }

// A name's pin isn't turned with it, and so has its true size. Georgia, which most players will
// get, is wider than the font that tests have, so a name counts as a seventh longer than it is.
fn plates(tab: BrowserTab) -> List<Plate> {
  expect tab.texts(css(".lane-name")) == Lane.all.map(lane => "{lane.title}")
  turned = tab.bounding_boxes(css(".lane-name"))
  pins = tab.bounding_boxes(css(".pin:has(.lane-name)"))
  Lane.all.map(lane => {
    (box, pin) = (turned[Int(lane)], pins[Int(lane)])
    middle = Point(box.x + box.width / 2.0, box.y + box.height / 2.0)
    Plate { lane, middle, length: pin.width * 8.0 / 7.0, height: pin.height }
  })
}

// Points all along a name's top, middle and foot.
fn Plate.points(self) -> List<Point> {
  (cos, sin) = (slant(@lane).cos(), slant(@lane).sin())
  [-0.5, 0.0, 0.5].flat_map(up => List.filled_by(41, step => {
    (x, y) = (@length * (F64(step) / 40.0 - 0.5), @height * up)
    Point(@middle.x + x * cos - y * sin, @middle.y + x * sin + y * cos)
  }))
}

fn Plate.has(self, point: Point) -> Bool {
  (cos, sin) = (slant(@lane).cos(), slant(@lane).sin())
  (x, y) = (point.x - @middle.x, point.y - @middle.y)
  (x * cos + y * sin).abs() < @length / 2.0 and (y * cos - x * sin).abs() < @height / 2.0
}

fn is_inside(point: Point, box: BoundingBox) -> Bool {
  box.x < point.x < box.x + box.width and box.y < point.y < box.y + box.height
}

// The lanes whose names run into a note, a sign or another name, or off the map.
fn spoiled(tab: BrowserTab) -> List<Lane> {
  (names, map) = (plates(tab), tab.bounding_box(css(".map")))
  covers = tab.bounding_boxes(css(".note, .sign"))
  names
    .filter(
      name => name.points().any(
        point => not is_inside(point, map)
          or covers.any(box => is_inside(point, box))
          or names.any(other => other.lane != name.lane and other.has(point))
      )
    )
    .map(name => name.lane)
}

test "on a wide screen, the lanes' names and their times are all whole" {
  tab = start_on(:tuesday)
  tab.resize(1366, 800)
  expect spoiled(tab) == []
  for (time, title) in [
    ("12:30", "The post van in Pudding Lane"),
    ("11:30", "The post van in Market Row"),
    ("3:30", "The sheep in Coal Hill"),
    ("1:30", "The tractor in Conker Lane"),
  ] {
    expect tab.texts(css(".due[title='{title}']")) == [time]
  }
}

test "on a phone, all sixteen names can be read, while riding and at supper" {
  tab = start_on(:tuesday)
  tab.resize(390, 800)
  if tab.is_visible("Lane names") { tab.click("Lane names") }
  expect plates(tab).all(name => name.height >= 10.0) and spoiled(tab) == []
  sit_down(tab)
  expect plates(tab).all(name => name.height >= 10.0) and spoiled(tab) == []
}
