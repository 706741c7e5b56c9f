// Each week's game and record, as they're kept in the browser. A week has keys of its own, so that
// two tabs on different weeks never write to the same one.
import json { Json }
import storage
import ./rules/diary { Diary }
import ./rules/record { Record, Standing, merged }
import ./rules/timetables { WeekNumber, week_numbers }

// What the browser refused to keep. It lasts while the page is open, through any change of week.
var unsaved = Map<Text, Text>()

pub live has_failed = not @unsaved.is_empty()

// Week 1 has the key from when there was only one week.
fn diary_key(number: WeekNumber) -> Text {
  if number == 1 { "diary" } else { "diary/{number}" }
}

pub fn diary(number: WeekNumber) -> Diary {
  key = diary_key(number)
  refused<Diary>(key) else (stored<Diary>(key) else Diary {})
}

pub fn save_diary(number: WeekNumber, diary: Diary) {
  claim before Storage.set(_, key, _) { belongs_to(key, number) }

  // A refused record goes first, since wins matter most. A shorter diary may then make room for it.
  retry_record(number)
  save(diary_key(number), diary)
  retry_record(number)
}

fn record_key(number: WeekNumber) -> Text { "record/{number}" }

// Another tab may have saved a win since this one's was refused.
pub fn record(number: WeekNumber) -> Record {
  key = record_key(number)
  merged(stored<Record>(key) else Record {}, refused<Record>(key) else Record {})
}

pub fn save_record(number: WeekNumber, record: Record) {
  claim before Storage.set(_, key, _) { belongs_to(key, number) }

  save(record_key(number), record)
}

fn retry_record(number: WeekNumber) {
  if @unsaved.has(record_key(number)) { save(record_key(number), record(number)) }
}

// Another tab may play on in a week without knowing of a win that only this one has.
live played_elsewhere =
  storage.watch("diary", on.outside_change: for number in week_numbers { share_wins(number) })

fn share_wins(number: WeekNumber) {
  claim before Storage.set(_, key, _) { belongs_to(key, number) }

  if not @unsaved.has(diary_key(number)) { return retry_record(number) }

  // The game that's in the browser isn't this tab's, so it keeps its own ending.
  key = record_key(number)
  mine = refused<Record>(key) else return
  _ = write(key, merged(mine, stored<Record>(key) else Record {}))
}

pub spec fn belongs_to(key: Str, number: WeekNumber) -> Bool {
  (game, wins) = (diary_key(number), record_key(number))
  key == game or key == wins or key == "{game}.unread" or key == "{wins}.unread"
}

// So saving one week's game or record never writes over another's.
pub proof fn weeks_share_no_key(key: Str, one: WeekNumber, another: WeekNumber) {
  claim if belongs_to(key, one) and belongs_to(key, another) { one == another }
}

// How every week stood when the view appeared, or when another tab last saved anything.
pub helper standings() {
  pub var all = read_standings()

  live other_tabs = storage.watch("", on.outside_change: @all = read_standings())
}

fn read_standings() -> List<Standing> {
  week_numbers.map(number => Standing.of(number, diary(number), record(number)))
}

fn stored<T: Json + Owned>(key: Str) -> T? { json.try_decode<T>(try Storage.get(:local, key)) }

fn refused<T: Json + Owned>(key: Str) -> T? { json.try_decode<T>(try @unsaved.get(key)) }

fn save<T: Json + Owned>(key: Str, value: T) {
  if write(key, value) { _ = @unsaved.swap_remove(key) } else { @unsaved[key] = json.encode(value) }
}

// Returns false if the browser refuses.
fn write<T: Json + Owned>(key: Str, value: T) -> Bool {
  // Text that can't be read may be another version's, so it's set aside and not written over.
  if Storage.get(:local, key) is some(earlier) and json.try_decode<T>(earlier) is none {
    _ = Storage.set(:local, "{key}.unread", earlier)
  }

  Storage.set(:local, key, json.encode(value))
}
