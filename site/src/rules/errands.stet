// The things and people that can be carried, and what each would suggest to a detective.
import ./village { Lane, Place }

// The party is the truth. Each of the others predicts that the child will keep out of one lane.
pub table Theory | title: Str           | shunned: Lane? {
  party          | "A birthday party"   | none
  goat           | "A hidden goat"      | some(:hollow_way)
  raft           | "A secret raft"      | some(:muck_lane)
  circus         | "Joining the circus" | some(:withy_lane)
}

// A weight is the notches that it adds to the bicycle's track. A passenger who only wants a lift
// has no theory.
pub table Errand | title: Str | phrase: Str | theory: Theory? | source: Place | destination: Place
    | weight: Int {
  cake        | "Cake"          | "the cake"          | some(:party)  | :bakery  | :barn | 1
  lanterns    | "Lanterns"      | "the lanterns"      | some(:party)  | :stores  | :barn | 1
  trestle     | "Trestle table" | "the trestle table" | some(:party)  | :church  | :barn | 2
  gramophone  | "Gramophone"    | "the gramophone"    | some(:party)  | :station | :barn | 3
  fiddler     | "Fiddler"       | "the fiddler"       | some(:party)  | :mill    | :barn | 3
  buns        | "Stale buns"    | "the stale buns"    | some(:goat)   | :bakery  | :barn | 1
  oats        | "Oats"          | "the oats"          | some(:goat)   | :mill    | :barn | 3
  hay         | "Hay"           | "the hay"           | some(:goat)   | :farm    | :barn | 2
  rope        | "Rope"          | "the rope"          | some(:raft)   | :stores  | :barn | 2
  barrels     | "Barrels"       | "the barrels"       | some(:raft)   | :station | :barn | 3
  planks      | "Planks"        | "the planks"        | some(:raft)   | :mill    | :barn | 2
  greasepaint | "Greasepaint"   | "the greasepaint"   | some(:circus) | :stores  | :barn | 1
  tent        | "Tent"          | "the tent"          | some(:circus) | :church  | :barn | 2
  drum        | "Big drum"      | "the big drum"      | some(:circus) | :school  | :barn | 3
  pip         | "Pip"           | "Pip"               | none          | :stores  | :barn | 1
  dot         | "Dot"           | "Dot"               | none          | :church  | :farm | 1
  mrs_bunce   | "Mrs Bunce"     | "Mrs Bunce"         | none          | :station | :farm | 3
}

// The child and the bicycle can manage this many loads and passengers at once.
pub const room = 2

pub fn Errand.is_passenger(self) -> Bool { @theory is none or self == :fiddler }

pub fn errands_for(theory: Theory?) -> List<Errand> {
  Errand.all.filter(errand => errand.theory == theory)
}

expect Theory.all.map(theory => errands_for(theory).size) == [5, 3, 3, 3]
