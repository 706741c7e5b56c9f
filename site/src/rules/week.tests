import ./rides { perfect_week, ridden }

fn played(days: [(Text, Errand?)]) -> Week {
  var week = Week()
  for (plan, told) in days { expect week.have_supper(ridden(plan), told) }
  week
}

test "the whole party can be fetched without giving her a clue" {
  week = played(perfect_week)
  expect week.outcome() == :surprised(:raft) and week.notebook().support(:party) == 0
  expect week.today() is none
}

test "she can be led to the goat" {
  week = played([
    ("bakery buns green mill barn farm hay barn mill green home", none),
    perfect_week[1],
    ("school mill wait wait wait wait wait wait fiddler barn mill school home", some(:oats)),
    ("bakery wait wait wait wait wait cake stores green mill barn mill green home", some(:pip)),
    ("green stores lanterns green mill barn mill green home", none),
  ])
  expect week.outcome() == :surprised(:goat)
}

test "she can be led to the circus" {
  week = played([
    ("school drum green church barn church wait tent barn church green home", some(:tent)),
    perfect_week[1],
    ("bakery wait wait wait wait wait cake stores green church barn church green home", none),
    ("school mill wait wait wait wait wait wait fiddler green church barn church green home", none),
    ("green stores lanterns green mill barn mill green home", none),
  ])
  expect week.outcome() == :surprised(:circus)
}

test "without the stories, the same rides give the party away" {
  expect played(perfect_week.map(((plan, _)) => (plan, none))).outcome() == :guessed
}

test "an aunt with no theory looks in the barn" {
  var days = copy perfect_week
  days[0] = ("green stores lanterns green mill barn mill green home", some(:pip))
  expect played(days).outcome() == :peeked
}

test "a party with no cake isn't ready" {
  var days = copy perfect_week
  days[3] = ("bakery wait wait wait wait wait cake home", none)
  week = played(days)
  expect week.missing() == [:cake] and week.outcome() == :unready
}

test "there's no supper away from home, or for fetching what's already in the barn" {
  var week = played(perfect_week[..1])
  expect not week.have_supper(ridden("green"), none)
  expect not week.have_supper(ridden(perfect_week[0].0), none)
  expect week.today() == :tuesday
}
