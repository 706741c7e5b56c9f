// The places of the village, and the lanes between them.

pub table Place | title: Str | phrase: Str   | lanes_from_home: Int {
  home          | "Home"     | "the cottage" | 0
  bakery        | "Bakery"   | "the bakery"  | 1
  green         | "Green"    | "the green"   | 1
  school        | "School"   | "the school"  | 1
  stores        | "Stores"   | "the stores"  | 2
  church        | "Church"   | "the church"  | 2
  mill          | "Mill"     | "the mill"    | 2
  station       | "Station"  | "the station" | 3
  barn          | "Old Barn" | "the barn"    | 3
  farm          | "Farm"     | "the farm"    | 4
}

// Cobbles take no marks. A sheltered lane is clay under trees, which keep the rain off.
pub type Surface = open | sheltered | cobbled

pub table Lane | title: Str     | start: Place | end: Place | surface: Surface {
  pudding_lane | "Pudding Lane" | :home        | :bakery    | :open
  cottage_lane | "Cottage Lane" | :home        | :green     | :open
  school_lane  | "School Lane"  | :home        | :school    | :open
  high_street  | "High Street"  | :bakery      | :stores    | :cobbled
  bun_alley    | "Bun Alley"    | :bakery      | :green     | :open
  market_row   | "Market Row"   | :stores      | :green     | :open
  conker_lane  | "Conker Lane"  | :green       | :school    | :open
  station_road | "Station Road" | :stores      | :station   | :open
  yew_walk     | "Yew Walk"     | :green       | :church    | :sheltered
  mill_lane    | "Mill Lane"    | :green       | :mill      | :open
  weir_street  | "Weir Street"  | :school      | :mill      | :cobbled
  coal_hill    | "Coal Hill"    | :station     | :church    | :open
  long_drove   | "Long Drove"   | :station     | :farm      | :open
  hollow_way   | "Hollow Way"   | :church      | :barn      | :sheltered
  withy_lane   | "Withy Lane"   | :mill        | :barn      | :open
  muck_lane    | "Muck Lane"    | :farm        | :barn      | :open
}

pub fn Lane.joins(self, a: Place, b: Place) -> Bool {
  (@start == a and @end == b) or (@start == b and @end == a)
}

pub fn lane_between(a: Place, b: Place) -> Lane? { Lane.all.first_where(lane => lane.joins(a, b)) }

pub fn Place.neighbors(self) -> List<Place> {
  Place.all.filter(other => lane_between(self, other) is not none)
}
