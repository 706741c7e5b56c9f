// What sets each numbered week apart: its errands' hours, its traffic and its showers. Saved games
// and shared addresses rely on these, so a week that's here mustn't be changed or moved.
import ./clay { Vehicle }
import ./errands { Errand }
import ./village { Place }

pub const week_count = 1

pub type WeekNumber = Int where 1 <= it <= week_count

pub const week_numbers: List<WeekNumber> = List.filled_by(week_count, i => WeekNumber(i + 1))

// An errand that's in neither list can be taken all day. Every time is in half hours since ten.
pub data Timetable { from: List<(Errand, Int)>, until: List<(Errand, Int)>, days: List<Schedule> }

// Each round is given with the time that it starts.
pub data Schedule { rounds: List<(Round, Int)>, shower: Int? }

fn day(rounds: List<(Round, Int)>, shower: Int? = none) -> Schedule { Schedule { rounds, shower } }

pub table Round      | vehicle: Vehicle | stops: List<Place> {
  milk_by_stores     | :milk_cart       | [:farm, :station, :stores, :green, :home]
  milk_by_church     | :milk_cart       | [:farm, :station, :church, :green, :home]
  milk_by_barn       | :milk_cart       | [:farm, :barn, :church, :green, :home]
  van_by_stores      | :post_van        | [:station, :stores, :green, :bakery, :home]
  van_by_church      | :post_van        | [:station, :church, :green, :school, :home]
  long_van_by_stores | :post_van        | [:station, :stores, :green, :bakery, :home, :school]
  long_van_by_church | :post_van        | [:station, :church, :green, :bakery, :home, :school]
  tractor_to_green   | :tractor         | [:farm, :barn, :mill, :green]
  tractor_to_school  | :tractor         | [:farm, :barn, :mill, :green, :school]
  tractor_to_bakery  | :tractor         | [:farm, :barn, :mill, :green, :bakery]
  sheep_to_farm      | :sheep           | [:station, :church, :barn, :farm]
  sheep_to_station   | :sheep           | [:school, :green, :stores, :station]
}

pub const timetables: List<Timetable> = [
  // Week 1
  Timetable {
    from: [
      (:cake, 6), (:gramophone, 6), (:fiddler, 8), (:greasepaint, 6), (:tent, 6), (:mrs_bunce, 6),
    ],
    until: [(:lanterns, 4), (:trestle, 4), (:buns, 3), (:oats, 4), (:barrels, 4)],
    days: [
      day([(:milk_by_stores, 0), (:long_van_by_church, 2)]),
      day([(:van_by_stores, 2), (:tractor_to_school, 4), (:sheep_to_farm, 11)]),
      day([(:milk_by_church, 1), (:long_van_by_stores, 5), (:tractor_to_green, 7)], shower: 5),
      day([
        (:milk_by_barn, 2), (:sheep_to_station, 4), (:tractor_to_bakery, 6), (:van_by_church, 7),
      ]),
      day([(:milk_by_barn, 4), (:van_by_stores, 8), (:tractor_to_green, 9)], shower: 8),
    ],
  },
]
