// Each week's game and record, as they're kept in the browser. A week has keys of its own, so that
// two tabs on different weeks never write to the same one.
import json { Json }
import storage
import ./rules/diary { Diary }
import ./rules/record { Record, Standing, merged }
import ./rules/timetables { WeekNumber, week_numbers }

// What the browser refused to keep. It lasts while the page is open, through any change of week.
var unsaved = Map<Text, Text>()

pub live has_failed = not @unsaved.is_empty()

// Every week's game has a key that begins with this, so to watch it is to hear them all.
const games_prefix = "diary"

// Week 1 has the key from when there was only one week.
fn diary_key(number: WeekNumber) -> Text {
  claim result.starts_with(games_prefix)

  if number == 1 { games_prefix } else { "{games_prefix}/{number}" }
}

fn record_key(number: WeekNumber) -> Text { "record/{number}" }

// Hears another tab's move, in any week.
pub helper other_tabs(on.move) {
  live games = storage.watch(games_prefix, on.outside_change: on.move())
}

pub fn diary(number: WeekNumber) -> Diary {
  key = diary_key(number)
  refused<Diary>(key) else (stored<Diary>(key) else Diary {})
}

pub fn save_diary(number: WeekNumber, diary: Diary) {
  claim before Storage.set(_, key, _) { belongs_to(key, number) }

  // A refused record goes first, since wins matter most. A shorter diary may then make room for it.
  retry_record(number, :this_tab)
  save(diary_key(number), diary)
  retry_record(number, :this_tab)
}

// It has the wins that the browser refused this tab, and any that another tab has saved since.
pub fn record(number: WeekNumber) -> Record {
  key = record_key(number)
  merged(stored<Record>(key) else Record {}, refused<Record>(key) else Record {})
}

pub fn save_record(number: WeekNumber, record: Record) {
  claim before Storage.set(_, key, _) { belongs_to(key, number) }

  save(record_key(number), record)
}

type Mover = this_tab | another_tab

// A record that the browser refused waits in `unsaved`, and is offered again after each move: this
// tab's in that week, or another tab's in any, since that tab may play on without knowing of a win.
fn retry_record(number: WeekNumber, mover: Mover) {
  claim before Storage.set(_, key, _) { belongs_to(key, number) }

  key = record_key(number)
  if not @unsaved.has(key) { return }
  all_wins = record(number)
  if mover == :another_tab and @unsaved.has(diary_key(number)) {
    // The game that's in the browser isn't this tab's, so it keeps its own ending. This tab's goes
    // on waiting with its game.
    last_ending = stored<Record>(key)?.last_ending else all_wins.last_ending
    _ = write(key, Record { ..all_wins, last_ending })
  } else {
    save(key, all_wins)
  }
}

live played_elsewhere =
  other_tabs(on.move: for number in week_numbers { retry_record(number, :another_tab) })

pub spec fn belongs_to(key: Str, number: WeekNumber) -> Bool {
  (game, wins) = (diary_key(number), record_key(number))
  key == game or key == wins or key == "{game}.unread" or key == "{wins}.unread"
}

// So saving one week's game or record never writes over another's.
pub proof fn weeks_share_no_key(key: Str, one: WeekNumber, another: WeekNumber) {
  claim if belongs_to(key, one) and belongs_to(key, another) { one == another }
}

// How every week stood when the view appeared, or when another tab last saved anything.
pub helper standings() {
  pub var all = read_standings()

  live saved_elsewhere = storage.watch("", on.outside_change: @all = read_standings())
}

fn read_standings() -> List<Standing> {
  week_numbers.map(number => Standing.of(number, diary(number), record(number)))
}

fn stored<T: Json + Owned>(key: Str) -> T? { json.try_decode<T>(try Storage.get(:local, key)) }

fn refused<T: Json + Owned>(key: Str) -> T? { json.try_decode<T>(try @unsaved.get(key)) }

fn save<T: Json + Owned>(key: Str, value: T) {
  if write(key, value) { _ = @unsaved.swap_remove(key) } else { @unsaved[key] = json.encode(value) }
}

// Returns false if the browser refuses.
fn write<T: Json + Owned>(key: Str, value: T) -> Bool {
  // Text that can't be read may be another version's, so it's set aside and not written over.
  if Storage.get(:local, key) is some(earlier) and json.try_decode<T>(earlier) is none {
    _ = Storage.set(:local, "{key}.unread", earlier)
  }

  Storage.set(:local, key, json.encode(value))
}
