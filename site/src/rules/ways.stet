// A way to win each week, from Monday morning.
import ./diary { Entry }
import ./errands { Errand }
import ./ride { Move }
import ./timetables { WeekNumber }
import ./village { Place }

// Each day's moves, and any story to tell at its supper.
pub fn way_to_win(week: WeekNumber) -> List<Entry> {
  plans[week - 1].map(((plan, told)) => Entry { moves: moves(plan), told })
}

// Reads a plan such as "bakery wait cake green". A place is ridden to, and an errand is taken on
// for the ride that follows it.
pub fn moves(plan: Str) -> List<Move> {
  var found = List<Move>(), taking = List<Errand>()
  for word in plan.split(' ') {
    if Place.from_name(word) is some(place) {
      found.push(:ride(place, replace(edit taking, [])))
    } else if word == "wait" {
      found.push(:wait)
    } else if word != "" {
      taking.push(Errand.from_name(word) else panic("that's no place or errand"))
    }
  }

  found
}

// In any other week, each would come for some party thing out of its hours.
const plans: List<List<(Text, Errand?)>> = [
  // Week 1
  [
    ("green stores lanterns pip green mill barn mill planks barn mill green home", none),
    (
      "green church trestle barn church station wait gramophone church barn church green home",
      none,
    ),
    ("school mill wait wait wait wait wait wait fiddler barn mill school home", some(:drum)),
    ("bakery wait wait wait wait wait cake stores green church barn church green home", some(:pip)),
    ("", none),
  ],
  // Week 2
  [
    (
      "bakery stores wait wait wait wait lanterns station church barn church green home",
      some(:greasepaint),
    ),
    (
      "green church station wait wait wait wait gramophone church trestle barn church green home",
      none,
    ),
    ("bakery wait wait wait wait wait cake green church barn church green home", some(:pip)),
    ("green mill fiddler barn church green home", none),
    ("", none),
  ],
  // Week 3
  [
    ("bakery cake green mill barn church green home", none),
    (
      "green church station wait wait wait gramophone church trestle barn mill school home",
      some(:mrs_bunce),
    ),
    ("green stores wait lanterns station farm barn mill green home", some(:greasepaint)),
    ("school mill fiddler barn mill school home", none),
    ("school mill wait wait wait wait wait wait oats barn mill school home", some(:oats)),
  ],
  // Week 4
  [
    ("green church trestle barn church green home", some(:rope)),
    ("bakery stores station gramophone church barn mill school home", some(:barrels)),
    (
      "bakery wait wait wait wait wait cake stores lanterns green church barn church green home",
      none,
    ),
    ("", none),
    ("school mill wait wait wait wait wait wait fiddler barn mill green home", some(:oats)),
  ],
  // Week 5
  [
    ("bakery cake green mill barn mill school home", none),
    ("green mill fiddler barn church trestle barn church green home", some(:tent)),
    (
      "green stores wait wait wait wait wait lanterns station gramophone church barn church green home",
      some(:barrels),
    ),
    ("green church wait wait wait wait tent barn church green home", none),
    ("", none),
  ],
  // Week 6
  [
    ("green mill wait wait wait wait wait oats barn mill school home", none),
    ("bakery cake green mill fiddler barn mill green home", some(:oats)),
    (
      "green church trestle station stores wait wait wait lanterns station farm barn mill school home",
      none,
    ),
    ("", none),
    ("green stores station gramophone farm barn mill green home", some(:barrels)),
  ],
  // Week 7
  [
    ("green church wait wait wait wait wait trestle barn church green home", none),
    ("bakery wait wait wait wait wait cake stores lanterns green mill barn mill green home", none),
    ("green church station gramophone church barn church green home", none),
    ("green mill wait wait wait wait wait fiddler barn church green home", some(:oats)),
    ("", none),
  ],
  // Week 8
  [
    ("green stores lanterns station farm barn church green home", some(:greasepaint)),
    ("bakery cake green mill barn church green home", none),
    ("green church trestle station gramophone farm barn church green home", none),
    ("school mill wait wait wait wait fiddler green church tent barn church green home", none),
    ("", none),
  ],
  // Week 9
  [
    (
      "bakery wait wait wait wait wait cake stores lanterns green mill barn church green home",
      none,
    ),
    ("bakery stores station gramophone farm barn mill green home", none),
    (
      "green church wait wait wait wait wait wait trestle green mill oats barn mill school home",
      some(:hay),
    ),
    ("green mill fiddler barn mill school home", some(:oats)),
    ("", none),
  ],
  // Week 10
  [
    ("bakery cake green mill barn mill green home", some(:buns)),
    ("school mill wait wait wait wait wait wait fiddler barn mill green home", some(:oats)),
    ("green church trestle station gramophone church barn mill school home", some(:tent)),
    (
      "bakery stores wait wait wait wait wait pip lanterns green church barn mill school home",
      none,
    ),
    ("", none),
  ],
  // Week 11
  [
    ("green church trestle barn church green home", some(:tent)),
    (
      "bakery stores station wait wait wait wait wait gramophone farm barn church green home",
      some(:drum),
    ),
    (
      "green stores wait wait wait wait wait wait lanterns station church barn church green home",
      none,
    ),
    (
      "school mill wait wait wait wait wait wait fiddler green church tent barn church green home",
      some(:drum),
    ),
    ("bakery wait wait wait wait wait cake green church barn church green home", some(:pip)),
  ],
  // Week 12
  [
    ("green stores lanterns bakery wait wait wait cake green church barn mill school home", none),
    (
      "green church station wait wait wait wait gramophone church trestle barn church green home",
      none,
    ),
    ("green mill wait wait wait wait fiddler barn mill school home", some(:oats)),
    ("bakery buns green mill barn mill school home", none),
    ("", none),
  ],
  // Week 13
  [
    ("green mill planks barn mill school home", none),
    (
      "green church wait wait wait wait wait trestle station gramophone church barn mill school home",
      none,
    ),
    ("bakery cake green mill barn mill wait wait wait fiddler barn mill green home", some(:oats)),
    (
      "bakery stores wait wait wait wait lanterns green mill barn church green home",
      some(:greasepaint),
    ),
    ("", none),
  ],
  // Week 14
  [
    ("green church wait wait wait wait trestle barn church green home", some(:tent)),
    ("school mill fiddler barn church green home", none),
    (
      "bakery stores wait wait wait wait lanterns station gramophone church barn church green home",
      none,
    ),
    ("bakery cake stores pip station church barn church green home", none),
    ("", none),
  ],
  // Week 15
  [
    (
      "bakery buns stores wait wait wait wait wait lanterns green church barn mill green home",
      none,
    ),
    ("green church trestle station gramophone farm barn mill green home", none),
    ("bakery wait wait wait wait wait wait cake green mill barn mill school home", some(:buns)),
    ("school mill fiddler barn mill school home", none),
    ("bakery stores station farm hay barn mill green home", none),
  ],
  // Week 16
  [
    ("green mill planks fiddler barn church green home", some(:oats)),
    ("bakery stores lanterns bakery wait wait wait cake green church barn mill school home", none),
    ("green church trestle barn mill green home", none),
    ("bakery stores station gramophone farm barn church green home", none),
    ("", none),
  ],
  // Week 17
  [
    ("school mill wait wait wait wait wait fiddler barn mill school home", some(:oats)),
    (
      "bakery wait wait wait wait wait wait cake green church barn church green home",
      some(:greasepaint),
    ),
    ("bakery stores lanterns station gramophone farm barn mill school home", none),
    ("green church wait wait wait wait wait wait trestle barn church green home", none),
    ("", none),
  ],
  // Week 18
  [
    ("school mill oats barn mill school home", none),
    (
      "green church wait wait wait wait wait wait trestle station gramophone farm barn mill school home",
      some(:barrels),
    ),
    ("bakery cake stores lanterns green church barn church green home", none),
    ("school mill wait wait wait wait fiddler barn mill school home", some(:oats)),
    ("school mill barn farm wait wait hay barn mill green home", none),
  ],
  // Week 19
  [
    ("green church station gramophone church barn mill school home", some(:barrels)),
    ("bakery stores lanterns bakery wait wait wait cake green church barn church green home", none),
    ("school mill wait wait wait wait wait fiddler barn mill school home", some(:oats)),
    ("green church trestle barn church green home", none),
    ("", none),
  ],
  // Week 20
  [
    (
      "bakery wait wait wait wait wait cake green church barn church green home",
      some(:greasepaint),
    ),
    ("green mill fiddler barn church green home", none),
    (
      "green stores wait wait wait wait wait lanterns station gramophone church barn church green home",
      some(:barrels),
    ),
    ("green church wait wait wait wait tent barn church green home", some(:tent)),
    ("green church wait trestle barn church green home", some(:tent)),
  ],
  // Week 21
  [
    ("green stores lanterns bakery wait wait wait cake green mill barn mill school home", none),
    ("green mill fiddler barn mill school home", some(:oats)),
    (
      "green stores station gramophone church wait wait trestle barn church green home",
      some(:mrs_bunce),
    ),
    ("", none),
    ("bakery buns green mill barn mill school home", none),
  ],
  // Week 22
  [
    ("green mill planks barn church green home", none),
    (
      "bakery cake stores wait wait wait wait wait wait lanterns green mill barn mill school home",
      none,
    ),
    ("school mill fiddler barn farm station gramophone church barn church green home", none),
    ("green church wait wait wait wait trestle barn church green home", some(:tent)),
    ("", none),
  ],
  // Week 23
  [
    ("green church wait wait wait wait trestle barn church green home", some(:tent)),
    ("bakery cake stores station wait gramophone church barn church green home", none),
    ("green stores pip lanterns station farm barn church green home", none),
    ("green mill fiddler barn mill green home", none),
    ("", none),
  ],
  // Week 24
  [
    ("green church trestle barn church green home", some(:tent)),
    ("bakery wait wait wait wait wait cake green mill oats barn mill school home", some(:buns)),
    ("green mill fiddler barn mill school home", none),
    (
      "bakery stores station wait wait wait wait wait gramophone farm barn mill school home",
      some(:barrels),
    ),
    ("green stores lanterns pip green mill barn mill school home", none),
  ],
  // Week 25
  [
    ("bakery cake stores wait lanterns green mill barn church green home", none),
    ("bakery stores station wait wait wait gramophone church barn church green home", none),
    ("school mill wait wait wait wait fiddler barn mill school home", some(:oats)),
    ("green stores station barrels church trestle barn church green home", none),
    ("", none),
  ],
  // Week 26
  [
    ("bakery cake stores lanterns green mill barn church green home", none),
    (
      "bakery stores station wait wait wait wait gramophone church tent barn church green home",
      none,
    ),
    ("green church trestle barn church green home", none),
    (
      "green mill fiddler green stores wait wait wait greasepaint station church barn church green home",
      none,
    ),
    ("", none),
  ],
  // Week 27
  [
    ("green church wait wait wait wait wait wait trestle barn mill school home", some(:tent)),
    (
      "bakery wait wait wait wait wait cake green stores station gramophone farm barn mill school home",
      some(:barrels),
    ),
    ("school mill fiddler barn mill green home", none),
    ("bakery stores lanterns green mill barn mill green home", none),
    ("school mill wait wait wait wait oats barn mill green home", none),
  ],
  // Week 28
  [
    ("school mill wait wait wait wait wait wait planks fiddler barn mill green home", some(:oats)),
    ("bakery stores station gramophone church barn mill green home", none),
    (
      "bakery cake stores wait wait wait wait wait lanterns green church barn church green home",
      none,
    ),
    ("green church wait wait wait wait wait trestle barn church green home", some(:tent)),
    ("", none),
  ],
  // Week 29
  [
    ("school mill wait wait wait wait wait wait fiddler barn mill school home", some(:oats)),
    ("bakery cake stores lanterns green mill barn church green home", none),
    (
      "bakery stores station gramophone farm barn church trestle barn church green home",
      some(:tent),
    ),
    (
      "bakery stores wait wait wait wait wait wait greasepaint station farm barn church green home",
      none,
    ),
    ("school wait wait wait wait wait wait drum green church barn church green home", none),
  ],
  // Week 30
  [
    ("school mill wait wait wait wait fiddler barn mill school home", some(:oats)),
    ("green church trestle station farm hay barn mill school home", none),
    (
      "bakery stores wait wait wait wait lanterns station gramophone farm barn mill green home",
      some(:mrs_bunce),
    ),
    ("bakery cake green mill barn church green home", none),
    ("", none),
  ],
]
