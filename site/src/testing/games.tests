// The rides and weeks that several tests play, and the ways to play them without a page. A ride is
// written as a plan, which `moves` reads, and a week as a list of entries.
import ../rules/almanac { Day, Weekday }
import ../rules/diary { Diary, Entry }
import ../rules/errands { Errand }
import ../rules/evidence { Evidence, left_by }
import ../rules/notebook { Notebook, Reading, read_lanes }
import ../rules/ride { Ride }
import ../rules/timetables { WeekNumber }
import ../rules/ways { moves, way_to_win }
import ../rules/week { Week }

// On week 1's Monday, these two take Bun Alley before the post van, and after it.
pub const early_buns = "bakery buns green mill barn mill green home"
pub const late_cake = "wait wait wait wait wait bakery cake green mill barn mill green home"

// Each of these takes one load to the barn, and comes home by the mill.
pub const planks_ride = "green mill planks barn mill green home"
pub const oats_ride = "green mill oats barn mill green home"
pub const lanterns_ride = "green stores lanterns green mill barn mill green home"

// It carries nothing, and goes through the goat's lane.
pub const hollow_way_ride = "green church barn mill green home"

// It brings home a clue to the goat, and one to the raft.
pub const buns_and_rope = "bakery buns green stores rope green home"

pub fn entry(plan: Str, told: Errand? = none) -> Entry { Entry { moves: moves(plan), told } }

// Week 1's way is a perfect crime, with the raft. This wins that week with the goat, though she has
// clues to the party.
pub const goat_week: List<Entry> = [
  entry("bakery buns green mill barn farm hay barn mill green home"),
  way_to_win(1)[1],
  Entry { ..way_to_win(1)[2], told: :oats },
  entry("bakery wait wait wait wait wait cake green mill barn mill green home"),
  entry(lanterns_ride),
]

// The page wrote this when there was only one week.
pub const old_game = `{"days":[{"moves":[{"ride":["bakery",[]]},{"ride":["green",["buns"]]},{"ride":["mill",[]]},{"ride":["barn",[]]},{"ride":["mill",[]]},{"ride":["green",[]]},{"ride":["home",[]]}]}],"today":[{"ride":["school",[]]}],"is_supper":false}`

// A game that has only to go to bed on Friday.
pub fn at_fridays_supper(days: [Entry]) -> Diary {
  Diary { days, today: days[4].moves, is_supper: true }
}

pub fn ridden(plan: Str, week: WeekNumber = 1) -> Ride { Ride.of(week, moves(plan)) }

pub fn tracks_on(day: Weekday, plan: Str, week: WeekNumber = 1) -> Evidence {
  left_by(Day(week, day), ridden(plan, week: week).legs)
}

// One supper by itself, with whatever is in her notebook already.
pub fn supper_on(
  day: Weekday,
  plan: Str,
  told: Errand? = none,
  notebook: Notebook = Notebook {},
  week: WeekNumber = 1,
) -> Reading {
  read_lanes(notebook, tracks_on(day, plan, week: week), told)
}

// Plays these days from Monday morning, each with its supper.
pub fn played(days: [Entry], week: WeekNumber = 1) -> Week {
  var game = Week(week)
  for day in days { expect game.have_supper(Ride.of(week, day.moves), day.told) }
  game
}
