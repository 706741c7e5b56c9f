// What sets each numbered week apart: its errands' hours, its traffic and its showers. Saved games
// and shared addresses rely on these, so a week that's here mustn't be changed or moved.
import ./clay { Vehicle }
import ./errands { Errand }
import ./village { Place }

pub const week_count = 30

pub type WeekNumber = Int where 1 <= it <= week_count

pub const week_numbers: List<WeekNumber> = List.filled_by(week_count, i => WeekNumber(i + 1))

// Reads a week's number, as an address gives it.
pub fn week_numbered(text: Str) -> WeekNumber? { WeekNumber.of(try text.parse_digits(10)) }

// An errand that's in neither list can be taken all day. Every time is in half hours since ten.
pub data Timetable { from: List<(Errand, Int)>, until: List<(Errand, Int)>, days: List<Schedule> }

// Each round is given with the time that it starts.
pub data Schedule { rounds: List<(Round, Int)>, shower: Int? }

fn day(rounds: List<(Round, Int)>, shower: Int? = none) -> Schedule { Schedule { rounds, shower } }

pub table Round      | vehicle: Vehicle | stops: List<Place> {
  milk_by_stores     | :milk_cart       | [:farm, :station, :stores, :green, :home]
  milk_by_church     | :milk_cart       | [:farm, :station, :church, :green, :home]
  milk_by_barn       | :milk_cart       | [:farm, :barn, :church, :green, :home]
  milk_by_mill       | :milk_cart       | [:farm, :barn, :mill, :green, :home]
  milk_to_bakery     | :milk_cart       | [:farm, :station, :stores, :green, :bakery]
  milk_to_school     | :milk_cart       | [:farm, :barn, :church, :green, :school]
  milk_to_farm       | :milk_cart       | [:home, :green, :stores, :station, :farm]
  van_by_stores      | :post_van        | [:station, :stores, :green, :bakery, :home]
  van_by_church      | :post_van        | [:station, :church, :green, :school, :home]
  van_by_barn        | :post_van        | [:station, :church, :barn, :mill, :green, :home]
  van_to_farm        | :post_van        | [:home, :bakery, :green, :church, :station, :farm]
  van_to_station     | :post_van        | [:school, :home, :bakery, :green, :stores, :station]
  long_van_by_stores | :post_van        | [:station, :stores, :green, :bakery, :home, :school]
  long_van_by_church | :post_van        | [:station, :church, :green, :bakery, :home, :school]
  tractor_to_green   | :tractor         | [:farm, :barn, :mill, :green]
  tractor_to_school  | :tractor         | [:farm, :barn, :mill, :green, :school]
  tractor_to_bakery  | :tractor         | [:farm, :barn, :mill, :green, :bakery]
  tractor_to_farm    | :tractor         | [:green, :mill, :barn, :farm]
  tractor_by_church  | :tractor         | [:farm, :barn, :church, :green]
  tractor_by_stores  | :tractor         | [:farm, :station, :stores, :green]
  tractor_loop       | :tractor         | [:farm, :station, :church, :barn, :farm]
  sheep_to_farm      | :sheep           | [:station, :church, :barn, :farm]
  sheep_to_station   | :sheep           | [:school, :green, :stores, :station]
  sheep_to_green     | :sheep           | [:farm, :barn, :mill, :green]
  sheep_to_barn      | :sheep           | [:bakery, :green, :mill, :barn]
  sheep_to_mill      | :sheep           | [:barn, :church, :green, :mill]
  sheep_to_school    | :sheep           | [:farm, :station, :church, :green, :school]
  sheep_to_church    | :sheep           | [:farm, :barn, :church]
}

// No lane has more traffic in a day than its notes on the map have room for, nor two vehicles whose
// ruts would hide each other from her close-ups.
pub const timetables: List<Timetable> = [
  // Week 1
  Timetable {
    from: [
      (:cake, 6), (:gramophone, 6), (:fiddler, 8), (:greasepaint, 6), (:tent, 6), (:mrs_bunce, 6),
    ],
    until: [(:lanterns, 4), (:trestle, 4), (:buns, 3), (:oats, 4), (:barrels, 4)],
    days: [
      day([(:milk_by_stores, 0), (:long_van_by_church, 2)]),
      day([(:van_by_stores, 2), (:tractor_to_school, 4), (:sheep_to_farm, 11)]),
      day([(:milk_by_church, 1), (:long_van_by_stores, 5), (:tractor_to_green, 7)], shower: 5),
      day([
        (:milk_by_barn, 2), (:sheep_to_station, 4), (:tractor_to_bakery, 6), (:van_by_church, 7),
      ]),
      day([(:milk_by_barn, 4), (:van_by_stores, 8), (:tractor_to_green, 9)], shower: 8),
    ],
  },
  // Week 2
  Timetable {
    from: [(:cake, 6), (:lanterns, 6), (:trestle, 7), (:gramophone, 7), (:oats, 7)],
    until: [
      (:fiddler, 5), (:buns, 3), (:barrels, 4), (:greasepaint, 5), (:tent, 5), (:mrs_bunce, 4),
    ],
    days: [
      day([(:long_van_by_stores, 1), (:milk_by_barn, 5), (:tractor_to_farm, 8)], shower: 8),
      day([(:milk_to_farm, 1), (:long_van_by_church, 9)]),
      day([(:milk_by_mill, 1), (:van_by_church, 9)]),
      day([(:van_to_station, 7), (:sheep_to_green, 8), (:tractor_by_church, 9)]),
      day([(:milk_by_barn, 5), (:van_to_station, 8)], shower: 7),
    ],
  },
  // Week 3
  Timetable {
    from: [
      (:trestle, 7), (:gramophone, 6), (:buns, 7), (:oats, 8), (:rope, 6), (:planks, 8),
      (:greasepaint, 8),
    ],
    until: [(:cake, 5), (:lanterns, 3), (:fiddler, 4), (:barrels, 4), (:tent, 4)],
    days: [
      day([(:long_van_by_stores, 2), (:tractor_by_church, 5), (:sheep_to_barn, 8)]),
      day([(:milk_by_barn, 3), (:van_to_farm, 8)], shower: 7),
      day([(:milk_to_bakery, 2), (:van_by_barn, 4)]),
      day([(:van_by_church, 1), (:milk_to_bakery, 4), (:sheep_to_barn, 8)]),
      day([(:long_van_by_stores, 5), (:milk_by_barn, 6)]),
    ],
  },
  // Week 4
  Timetable {
    from: [(:cake, 6), (:lanterns, 7), (:fiddler, 8), (:barrels, 7), (:planks, 6), (:tent, 7)],
    until: [(:trestle, 4), (:gramophone, 4), (:buns, 5), (:oats, 4), (:greasepaint, 5)],
    days: [
      day([(:milk_to_farm, 2), (:van_to_station, 8), (:sheep_to_barn, 8)]),
      day([(:milk_by_stores, 5), (:van_by_stores, 8)]),
      day([(:milk_to_farm, 1), (:long_van_by_church, 5)], shower: 4),
      day([(:milk_by_barn, 2), (:van_by_stores, 2), (:sheep_to_barn, 3)]),
      day([(:milk_to_farm, 4), (:tractor_by_church, 8)], shower: 5),
    ],
  },
  // Week 5
  Timetable {
    from: [(:lanterns, 7), (:gramophone, 7), (:buns, 7), (:oats, 7), (:tent, 6), (:pip, 7)],
    until: [(:cake, 3), (:trestle, 4), (:fiddler, 3), (:hay, 5), (:barrels, 5), (:greasepaint, 4)],
    days: [
      day([(:milk_to_school, 4), (:van_by_church, 9)], shower: 5),
      day([(:van_to_farm, 4), (:tractor_to_farm, 7)], shower: 7),
      day([(:milk_by_mill, 5), (:long_van_by_church, 9)]),
      day([(:milk_to_school, 4), (:tractor_to_school, 6), (:van_to_farm, 9)]),
      day([(:milk_to_farm, 2), (:sheep_to_church, 8), (:tractor_to_farm, 9)]),
    ],
  },
  // Week 6
  Timetable {
    from: [(:lanterns, 7), (:buns, 7), (:oats, 7), (:barrels, 7), (:tent, 6), (:mrs_bunce, 7)],
    until: [
      (:cake, 3), (:trestle, 3), (:gramophone, 4), (:fiddler, 4), (:greasepaint, 3), (:dot, 4),
    ],
    days: [
      day([(:milk_by_mill, 4), (:tractor_by_stores, 8), (:sheep_to_church, 11)]),
      day([(:milk_to_farm, 6), (:van_by_church, 7), (:tractor_to_green, 10)]),
      day([(:milk_to_school, 6), (:tractor_to_green, 8)], shower: 8),
      day([(:sheep_to_green, 6), (:tractor_by_stores, 7), (:van_by_church, 8)]),
      day([(:milk_by_church, 3), (:van_to_station, 7)]),
    ],
  },
  // Week 7
  Timetable {
    from: [
      (:cake, 6), (:lanterns, 6), (:trestle, 7), (:fiddler, 7), (:hay, 6), (:barrels, 6),
      (:drum, 6),
    ],
    until: [(:gramophone, 4), (:buns, 5), (:oats, 5), (:greasepaint, 3), (:tent, 5)],
    days: [
      day([(:tractor_to_green, 1), (:van_to_farm, 9), (:sheep_to_church, 10)]),
      day([(:milk_to_bakery, 2), (:van_by_barn, 9)], shower: 5),
      day([(:van_by_stores, 8), (:tractor_to_school, 10)]),
      day([(:milk_to_farm, 1), (:tractor_to_green, 7), (:van_to_station, 8)]),
      day([(:milk_by_mill, 4), (:van_by_stores, 4), (:tractor_loop, 10)]),
    ],
  },
  // Week 8
  Timetable {
    from: [(:fiddler, 6), (:buns, 6), (:rope, 6), (:barrels, 6), (:greasepaint, 8), (:tent, 7)],
    until: [(:cake, 5), (:lanterns, 4), (:trestle, 3), (:gramophone, 5), (:oats, 5)],
    days: [
      day([(:van_by_stores, 1), (:tractor_to_school, 1)]),
      day([(:milk_by_church, 2), (:van_by_church, 7), (:tractor_to_bakery, 10)], shower: 4),
      day([(:van_by_stores, 8), (:tractor_to_farm, 9)], shower: 7),
      day([(:van_to_station, 2), (:sheep_to_church, 5), (:tractor_to_school, 10)]),
      day([(:long_van_by_church, 3), (:tractor_to_school, 5)]),
    ],
  },
  // Week 9
  Timetable {
    from: [
      (:cake, 6), (:lanterns, 7), (:trestle, 8), (:oats, 7), (:barrels, 6), (:drum, 6),
      (:mrs_bunce, 8),
    ],
    until: [(:gramophone, 4), (:fiddler, 5), (:buns, 3), (:greasepaint, 4), (:tent, 4)],
    days: [
      day([(:milk_to_farm, 3), (:tractor_to_green, 4), (:long_van_by_stores, 9)]),
      day([(:milk_by_barn, 4), (:long_van_by_stores, 5), (:sheep_to_green, 8)]),
      day([(:milk_by_barn, 6), (:van_to_farm, 8)], shower: 8),
      day([(:milk_to_farm, 1), (:long_van_by_church, 8)]),
      day([(:milk_by_stores, 0), (:tractor_to_green, 3), (:long_van_by_church, 9)]),
    ],
  },
  // Week 10
  Timetable {
    from: [(:lanterns, 7), (:fiddler, 8), (:buns, 6), (:hay, 6), (:barrels, 6), (:tent, 8)],
    until: [(:cake, 5), (:trestle, 3), (:gramophone, 4), (:oats, 4), (:rope, 5), (:greasepaint, 5)],
    days: [
      day([(:milk_to_school, 4), (:van_to_farm, 6), (:tractor_to_green, 10)]),
      day([(:sheep_to_school, 4), (:van_to_station, 7), (:tractor_to_farm, 7)]),
      day([(:milk_by_barn, 2), (:van_by_stores, 5), (:sheep_to_station, 8)]),
      day([(:van_to_station, 3), (:tractor_to_green, 9)]),
      day([(:milk_by_barn, 3), (:van_to_station, 8)], shower: 7),
    ],
  },
  // Week 11
  Timetable {
    from: [(:cake, 6), (:lanterns, 8), (:gramophone, 8), (:fiddler, 8), (:planks, 8), (:tent, 7)],
    until: [(:trestle, 4), (:buns, 4), (:oats, 4), (:barrels, 4), (:greasepaint, 3)],
    days: [
      day([(:tractor_to_bakery, 3), (:milk_to_farm, 4)]),
      day([(:milk_to_farm, 2), (:long_van_by_stores, 8)], shower: 5),
      day([(:milk_by_mill, 2), (:van_by_church, 2), (:sheep_to_church, 3)]),
      day([(:van_to_station, 2), (:milk_by_mill, 3)]),
      day([(:milk_by_church, 4), (:van_to_station, 9)], shower: 6),
    ],
  },
  // Week 12
  Timetable {
    from: [
      (:cake, 6), (:trestle, 7), (:gramophone, 7), (:fiddler, 6), (:greasepaint, 7), (:pip, 7),
    ],
    until: [(:lanterns, 3), (:buns, 4), (:oats, 4), (:barrels, 5), (:tent, 5)],
    days: [
      day([(:long_van_by_church, 3), (:tractor_by_stores, 3)]),
      day([(:milk_to_farm, 1), (:tractor_to_farm, 7), (:van_to_station, 9), (:sheep_to_farm, 9)]),
      day([(:milk_by_church, 2), (:van_by_church, 6)], shower: 4),
      day([(:milk_by_barn, 4), (:van_by_stores, 6), (:tractor_to_school, 7)]),
      day([(:sheep_to_green, 4), (:van_by_stores, 9), (:tractor_loop, 10)]),
    ],
  },
  // Week 13
  Timetable {
    from: [(:lanterns, 6), (:trestle, 7), (:gramophone, 7), (:fiddler, 8), (:buns, 6), (:rope, 8)],
    until: [(:cake, 3), (:oats, 5), (:barrels, 5), (:greasepaint, 4), (:tent, 3), (:pip, 4)],
    days: [
      day([(:milk_to_farm, 1), (:long_van_by_church, 7)]),
      day([(:milk_to_school, 1), (:sheep_to_station, 6), (:van_to_farm, 8)]),
      day([(:milk_by_barn, 6), (:van_to_station, 7)], shower: 7),
      day([(:milk_to_farm, 5), (:long_van_by_church, 5), (:tractor_to_green, 6)], shower: 5),
      day([(:van_by_stores, 2), (:tractor_to_school, 5)]),
    ],
  },
  // Week 14
  Timetable {
    from: [(:lanterns, 6), (:trestle, 6), (:gramophone, 7), (:buns, 7), (:oats, 8), (:drum, 6)],
    until: [(:cake, 3), (:fiddler, 3), (:barrels, 4), (:greasepaint, 4), (:tent, 5)],
    days: [
      day([(:milk_by_stores, 1), (:tractor_to_green, 1), (:van_by_church, 3)]),
      day([(:milk_by_church, 5), (:van_by_stores, 9)], shower: 5),
      day([(:tractor_to_school, 2), (:milk_to_farm, 5), (:sheep_to_farm, 10)]),
      day([(:milk_by_stores, 1), (:van_by_church, 1), (:sheep_to_church, 7)]),
      day([(:van_by_church, 3), (:milk_by_stores, 6)]),
    ],
  },
  // Week 15
  Timetable {
    from: [
      (:cake, 7), (:lanterns, 7), (:oats, 6), (:barrels, 7), (:tent, 7), (:drum, 6), (:dot, 6),
    ],
    until: [(:trestle, 5), (:gramophone, 4), (:fiddler, 5), (:buns, 4), (:greasepaint, 5)],
    days: [
      day([(:milk_to_farm, 1), (:sheep_to_farm, 6), (:tractor_to_farm, 10)]),
      day([(:milk_to_bakery, 6), (:tractor_to_bakery, 8)], shower: 8),
      day([(:tractor_to_farm, 2), (:van_to_farm, 5)]),
      day([(:long_van_by_church, 4), (:tractor_by_stores, 6), (:sheep_to_green, 7)]),
      day([(:tractor_to_green, 6), (:van_by_church, 8)]),
    ],
  },
  // Week 16
  Timetable {
    from: [(:cake, 6), (:oats, 8), (:barrels, 6), (:greasepaint, 7), (:tent, 7), (:dot, 7)],
    until: [(:lanterns, 3), (:trestle, 3), (:gramophone, 5), (:fiddler, 3), (:buns, 3), (:hay, 5)],
    days: [
      day([(:tractor_to_farm, 1), (:milk_to_bakery, 5), (:sheep_to_church, 9)]),
      day([(:tractor_to_bakery, 1), (:milk_by_church, 2)]),
      day([(:milk_by_mill, 2), (:sheep_to_farm, 4), (:van_to_farm, 5)]),
      day([(:tractor_by_church, 5), (:milk_to_farm, 6), (:long_van_by_stores, 9)], shower: 8),
      day([(:milk_by_barn, 3), (:tractor_to_school, 7), (:long_van_by_church, 8)]),
    ],
  },
  // Week 17
  Timetable {
    from: [(:cake, 6), (:trestle, 8), (:fiddler, 7), (:barrels, 7), (:greasepaint, 6), (:drum, 6)],
    until: [(:lanterns, 4), (:gramophone, 4), (:buns, 5), (:oats, 4), (:tent, 5)],
    days: [
      day([(:tractor_to_green, 5), (:milk_by_barn, 6)], shower: 5),
      day([(:milk_by_mill, 2), (:tractor_by_church, 9)]),
      day([(:milk_to_school, 5), (:tractor_to_farm, 8)], shower: 6),
      day([(:van_to_farm, 1), (:milk_by_mill, 4)]),
      day([(:sheep_to_mill, 4), (:long_van_by_church, 6), (:tractor_by_stores, 7)]),
    ],
  },
  // Week 18
  Timetable {
    from: [
      (:trestle, 8), (:gramophone, 6), (:fiddler, 6), (:buns, 7), (:hay, 6), (:rope, 6),
      (:greasepaint, 7),
    ],
    until: [(:cake, 4), (:lanterns, 3), (:oats, 3), (:barrels, 4), (:tent, 4)],
    days: [
      day([(:milk_by_barn, 3), (:long_van_by_stores, 4), (:tractor_to_green, 5)]),
      day([(:milk_to_bakery, 1), (:sheep_to_green, 3), (:long_van_by_stores, 8)]),
      day([(:milk_by_church, 5), (:van_to_station, 5), (:tractor_to_school, 8)], shower: 6),
      day([(:milk_by_mill, 6), (:long_van_by_stores, 9), (:tractor_by_church, 10)]),
      day([(:milk_to_school, 3), (:tractor_to_green, 10)]),
    ],
  },
  // Week 19
  Timetable {
    from: [
      (:cake, 6), (:fiddler, 7), (:barrels, 8), (:greasepaint, 6), (:tent, 7), (:mrs_bunce, 7),
    ],
    until: [(:lanterns, 3), (:trestle, 3), (:gramophone, 4), (:buns, 3), (:oats, 4), (:planks, 4)],
    days: [
      day([(:tractor_to_bakery, 2), (:milk_to_bakery, 6)]),
      day([(:van_by_stores, 2), (:tractor_by_church, 10)]),
      day([(:milk_by_church, 0), (:tractor_by_church, 9)]),
      day([(:tractor_to_school, 3), (:sheep_to_church, 4), (:long_van_by_church, 9)]),
      day([(:milk_by_church, 2), (:long_van_by_stores, 7)], shower: 7),
    ],
  },
  // Week 20
  Timetable {
    from: [(:cake, 6), (:lanterns, 7), (:gramophone, 8), (:oats, 8), (:tent, 6), (:drum, 7)],
    until: [
      (:trestle, 4), (:fiddler, 4), (:buns, 3), (:barrels, 4), (:greasepaint, 5), (:mrs_bunce, 5),
    ],
    days: [
      day([(:milk_by_stores, 6), (:long_van_by_church, 9)], shower: 8),
      day([(:milk_by_stores, 6), (:sheep_to_green, 7), (:van_to_station, 9)]),
      day([(:milk_by_stores, 0), (:tractor_to_farm, 6)]),
      day([(:milk_by_church, 1), (:van_by_church, 6)]),
      day([(:van_to_farm, 3), (:sheep_to_station, 6), (:tractor_to_school, 10)]),
    ],
  },
  // Week 21
  Timetable {
    from: [(:cake, 6), (:trestle, 6), (:oats, 7), (:barrels, 8), (:greasepaint, 7)],
    until: [(:lanterns, 5), (:gramophone, 4), (:fiddler, 4), (:buns, 3), (:planks, 5), (:tent, 5)],
    days: [
      day([(:milk_to_bakery, 2), (:tractor_to_green, 3), (:van_to_station, 9)], shower: 4),
      day([(:milk_to_school, 0), (:van_to_farm, 7)]),
      day([(:milk_by_church, 6), (:van_by_church, 8), (:sheep_to_church, 11)]),
      day([(:long_van_by_church, 9), (:tractor_to_green, 10)]),
      day([(:long_van_by_stores, 5), (:tractor_to_green, 5), (:sheep_to_station, 9)]),
    ],
  },
  // Week 22
  Timetable {
    from: [
      (:lanterns, 8), (:trestle, 6), (:buns, 6), (:oats, 6), (:rope, 7), (:barrels, 6), (:dot, 6),
    ],
    until: [(:cake, 4), (:gramophone, 5), (:fiddler, 3), (:greasepaint, 3), (:tent, 4)],
    days: [
      day([(:milk_by_stores, 0), (:long_van_by_church, 4), (:tractor_to_green, 5)]),
      day([(:milk_to_farm, 1), (:van_by_church, 7), (:sheep_to_station, 8)]),
      day([(:milk_to_school, 5), (:long_van_by_stores, 8)], shower: 8),
      day([(:milk_by_church, 4), (:van_to_station, 9), (:tractor_by_church, 9)]),
      day([(:milk_to_school, 3), (:van_by_church, 7)]),
    ],
  },
  // Week 23
  Timetable {
    from: [(:trestle, 6), (:buns, 6), (:oats, 8), (:barrels, 6), (:greasepaint, 6)],
    until: [
      (:cake, 5), (:lanterns, 3), (:gramophone, 4), (:fiddler, 4), (:rope, 4), (:tent, 4),
      (:dot, 4),
    ],
    days: [
      day([(:milk_to_bakery, 5), (:van_to_station, 8), (:tractor_to_farm, 8)]),
      day([(:van_to_farm, 5), (:tractor_to_school, 9), (:sheep_to_station, 10)]),
      day([(:milk_to_bakery, 6), (:van_by_stores, 8), (:tractor_to_green, 9)]),
      day([(:van_by_church, 6), (:tractor_to_farm, 8)], shower: 8),
      day([(:milk_by_church, 2), (:van_to_station, 9), (:tractor_by_church, 9)], shower: 7),
    ],
  },
  // Week 24
  Timetable {
    from: [(:cake, 6), (:gramophone, 8), (:oats, 6), (:greasepaint, 7), (:tent, 7), (:dot, 6)],
    until: [(:lanterns, 4), (:trestle, 3), (:fiddler, 3), (:buns, 4), (:barrels, 4)],
    days: [
      day([(:milk_by_church, 1), (:long_van_by_stores, 5)]),
      day([(:milk_to_school, 3), (:van_to_farm, 8), (:tractor_to_green, 10)], shower: 5),
      day([(:tractor_by_church, 1), (:long_van_by_stores, 6), (:sheep_to_barn, 9)]),
      day([(:milk_by_stores, 6), (:tractor_by_church, 10)], shower: 7),
      day([(:long_van_by_church, 3), (:tractor_to_green, 3), (:milk_by_stores, 5)]),
    ],
  },
  // Week 25
  Timetable {
    from: [(:gramophone, 6), (:fiddler, 6), (:buns, 6), (:greasepaint, 6), (:tent, 8), (:pip, 6)],
    until: [(:cake, 4), (:lanterns, 5), (:trestle, 4), (:oats, 3), (:barrels, 4)],
    days: [
      day([(:milk_by_church, 4), (:van_to_station, 4)], shower: 5),
      day([(:long_van_by_stores, 1), (:milk_by_barn, 3), (:tractor_to_school, 10)]),
      day([(:milk_by_church, 2), (:van_by_stores, 7)]),
      day([(:milk_to_school, 6), (:tractor_to_school, 8)], shower: 8),
      day([(:milk_by_church, 1), (:sheep_to_mill, 6), (:van_to_station, 8)]),
    ],
  },
  // Week 26
  Timetable {
    from: [(:gramophone, 7), (:buns, 7), (:oats, 6), (:greasepaint, 7), (:tent, 6)],
    until: [
      (:cake, 3), (:lanterns, 3), (:trestle, 3), (:fiddler, 5), (:barrels, 5), (:mrs_bunce, 5),
    ],
    days: [
      day([(:milk_by_stores, 6), (:tractor_to_bakery, 6), (:sheep_to_church, 9)]),
      day([(:milk_by_barn, 6), (:van_to_farm, 9)]),
      day([
        (:milk_by_church, 3), (:tractor_to_green, 3), (:long_van_by_stores, 4),
        (:sheep_to_church, 7),
      ]),
      day([(:milk_to_bakery, 5), (:van_to_station, 7), (:tractor_to_green, 10)], shower: 7),
      day([(:milk_to_bakery, 4), (:tractor_to_school, 4)]),
    ],
  },
  // Week 27
  Timetable {
    from: [(:cake, 6), (:trestle, 8), (:gramophone, 7), (:oats, 6), (:greasepaint, 7), (:dot, 6)],
    until: [(:lanterns, 4), (:fiddler, 5), (:buns, 4), (:barrels, 4), (:tent, 3), (:pip, 4)],
    days: [
      day([(:long_van_by_stores, 2), (:milk_by_church, 4), (:sheep_to_green, 5)]),
      day([(:milk_by_barn, 2), (:van_by_church, 8)]),
      day([(:milk_to_school, 1), (:van_to_farm, 5), (:tractor_to_school, 8)], shower: 5),
      day([(:tractor_to_school, 8), (:van_to_station, 9)], shower: 7),
      day([(:milk_by_barn, 4), (:tractor_to_school, 7)]),
    ],
  },
  // Week 28
  Timetable {
    from: [(:lanterns, 7), (:trestle, 7), (:fiddler, 8), (:buns, 6), (:barrels, 8)],
    until: [(:cake, 5), (:gramophone, 5), (:oats, 3), (:greasepaint, 5), (:tent, 5), (:drum, 3)],
    days: [
      day([(:milk_to_farm, 4), (:tractor_to_green, 5)], shower: 5),
      day([(:milk_by_barn, 1), (:long_van_by_stores, 3), (:sheep_to_green, 4)]),
      day([(:milk_to_school, 1), (:tractor_to_school, 2), (:long_van_by_church, 4)]),
      day([(:van_to_station, 5), (:tractor_to_school, 9)], shower: 8),
      day([(:milk_by_stores, 2), (:tractor_to_farm, 10)]),
    ],
  },
  // Week 29
  Timetable {
    from: [(:trestle, 6), (:fiddler, 8), (:buns, 7), (:barrels, 7), (:greasepaint, 8), (:drum, 7)],
    until: [(:cake, 5), (:lanterns, 5), (:gramophone, 5), (:oats, 5), (:rope, 4), (:tent, 5)],
    days: [
      day([(:milk_to_farm, 0), (:van_to_station, 5), (:sheep_to_church, 10)]),
      day([(:milk_to_school, 1), (:van_to_farm, 2), (:tractor_to_green, 10)]),
      day([(:van_to_station, 5), (:tractor_loop, 7)], shower: 7),
      day([
        (:milk_by_church, 1), (:van_to_station, 2), (:sheep_to_church, 4), (:tractor_to_farm, 5),
      ]),
      day([(:milk_by_barn, 3), (:van_by_stores, 4), (:tractor_to_farm, 6)], shower: 4),
    ],
  },
  // Week 30
  Timetable {
    from: [(:lanterns, 6), (:gramophone, 6), (:fiddler, 6), (:buns, 6), (:tent, 7)],
    until: [(:cake, 3), (:trestle, 4), (:oats, 4), (:rope, 3), (:barrels, 5), (:greasepaint, 3)],
    days: [
      day([(:van_to_station, 2), (:tractor_loop, 5)]),
      day([(:milk_to_school, 6), (:van_to_station, 8)], shower: 8),
      day([(:tractor_to_farm, 6), (:van_by_church, 7)], shower: 7),
      day([(:milk_by_church, 3), (:long_van_by_stores, 6), (:sheep_to_farm, 9)]),
      day([(:tractor_by_church, 1), (:milk_to_bakery, 3)]),
    ],
  },
]
