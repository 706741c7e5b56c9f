// The page's address, which names the week and nothing else.
import router
import ./rules/timetables { WeekNumber, week_numbered }
import ./shelf

pub live asked = router.query("week")

// Whether the address asked for a week that there isn't. It stays so once the address is mended.
pub var is_wrong = false

pub fn dismiss() { @is_wrong = false }

pub fn week_to_open() -> WeekNumber { week_numbered(@asked else "") else shelf.last_opened() }

// Makes the address name the week that's open.
pub fn mend(number: WeekNumber) {
  if @asked is some(text) and week_numbered(text) is none { @is_wrong = true }
  if @asked != "{number}" { router.replace("?week={number}") }
}
