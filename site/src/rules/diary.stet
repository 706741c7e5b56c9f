// A saved game. It holds only the player's choices, and the rest is worked out again from those.
import json { Json }
import ./errands { Errand }
import ./ride { Move, Ride }
import ./timetables { WeekNumber }
import ./week { Week }

pub data Entry { moves: List<Move>, told: Errand? }
pub data Diary { days: List<Entry> = [], today: List<Move> = [], is_supper: Bool = false }
pub Diary is Json { is_saved = true }

pub fn Diary.of(week: Week, ride: Ride, is_supper: Bool) -> Diary {
  days = week.evenings.map(evening => Entry { moves: evening.ride.moves, told: evening.told })
  Diary { days, today: ride.moves, is_supper }
}

// Returns none if the diary breaks the rules, as one that was written by hand might.
pub fn Diary.replay(self, number: WeekNumber) -> (Week, Ride)? {
  claim if result is some((week, ride)) { week.number == number and ride.rider.week == number }

  var week = Week(number)
  for entry in @days {
    if not week.have_supper(try ridden(number, entry.moves), entry.told) { return none }
  }

  ride = try ridden(number, @today)
  fits = if @is_supper {
    week.evenings.last()?.ride == ride
  } else {
    ride.moves.is_empty() or week.allows(ride)
  }

  if fits { (week, ride) } else { none }
}

fn ridden(number: WeekNumber, moves: [Move]) -> Ride? {
  Ride.of(number, moves) catch _ { return none }
}
