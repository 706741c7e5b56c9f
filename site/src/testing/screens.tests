// The sizes of screen that the page is tried at.
import test_tabs { BrowserTab, css }

// Most tests of layout take the usual screens. One that goes through every week takes only the
// short list: a laptop, and the smallest maps, where the notes are most crowded. The small window
// is only just wide enough for the lanes' names and times together.
pub table Screen     | width: Int | height: Int | is_usual: Bool | is_shortlisted: Bool {
  monitor            | 1920       | 1080        | true           | false
  laptop             | 1366       | 800         | true           | true
  small_laptop       | 1280       | 800         | true           | false
  low_window         | 1280       | 600         | true           | false
  tablet_sideways    | 1024       | 768         | false          | false
  small_window       | 1000       | 600         | true           | true
  one_column         | 980        | 600         | true           | false
  phone_sideways     | 844        | 390         | false          | false
  tablet             | 768        | 1024        | false          | false
  small_tablet       | 600        | 900         | true           | false
  old_phone_sideways | 568        | 320         | false          | false
  phone              | 390        | 800         | true           | true
  small_phone        | 360        | 740         | true           | true
  old_phone          | 320        | 568         | false          | false
  narrowest          | 240        | 320         | false          | false
}

pub const usual_screens: List<Screen> = Screen.all.filter(screen => screen.is_usual)
pub const shortlisted_screens: List<Screen> = Screen.all.filter(screen => screen.is_shortlisted)

pub fn resize_to(tab: BrowserTab, screen: Screen) { tab.resize(screen.width, screen.height) }

// No note on the map covers another or a sign, or hangs over the map's side.
pub fn check_notes(tab: BrowserTab) {
  notes = tab.bounding_boxes(css(".note"))
  signs = tab.bounding_boxes(css(".sign"))
  map = tab.bounding_box(css(".map"))
  for i, note in notes {
    expect (notes[..i] + signs).filter(other => other.overlaps(note)) == []
    expect map.x <= note.x and note.x + note.width <= map.x + map.width
  }
}
