// Which week to open. The page's address names it and nothing else, and failing that it's the week
// that was last opened.
import router
import ./rules/timetables { WeekNumber, week_numbered }

const last_opened_key = "week"

pub live asked = router.query("week")

// Whether the address asked for a week that there isn't. It stays so once the address is mended.
pub var is_wrong = false

pub fn dismiss() { @is_wrong = false }

pub fn week_to_open() -> WeekNumber { week_numbered(@asked else "") else last_opened() }

fn last_opened() -> WeekNumber {
  week_numbered(Storage.get(:local, last_opened_key) else "") else 1
}

// No move is lost if this fails, so the player isn't told.
pub fn note_opened(number: WeekNumber) { _ = Storage.set(:local, last_opened_key, "{number}") }

// Makes the address name the week that's open.
pub fn mend(number: WeekNumber) {
  if @asked is some(text) and week_numbered(text) is none { @is_wrong = true }
  if @asked != "{number}" { router.replace("?week={number}") }
}
