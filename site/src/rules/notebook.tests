import ./almanac { Day, Weekday }
import ./evidence { left_by }
import ./rides { ridden }

fn evening(notebook: Notebook, day: Weekday, plan: Str, told: Errand? = none) -> Reading {
  read_lanes(notebook, left_by(Day(1, day), ridden(plan).legs), told)
}

const with_buns = Notebook { clues: [:errand(:buns)] }

test "a red herring starts a theory, and a lift doesn't" {
  expect evening(Notebook {}, :monday, "green mill oats barn mill green home", told: :oats).after
      .favorite()
    == :goat
  expect evening(Notebook {}, :monday, "green church dot barn farm barn mill green home").after
    == Notebook {}
}

test "a track in a theory's lane strikes it out, unless the sheep trample it first" {
  plan = "green church barn mill green home"
  expect evening(with_buns, :monday, plan).after.struck_out == [:goat]
  expect evening(with_buns, :tuesday, plan).after.favorite() == :goat
}

test "a theory can fall on the day that it's thought of, but no sooner" {
  expect evening(Notebook {}, :monday, "green church barn mill green home").after.struck_out == []
  expect evening(
    Notebook {},
    :monday,
    "green mill oats barn church green home",
    told: :oats,
  ).after.struck_out == [:goat]
}

test "a theory that falls today doesn't turn the fiddler into oats" {
  plan = "school mill wait wait wait wait wait wait fiddler barn church green home"
  expect evening(with_buns, :monday, plan).account.rider.taken == [:fiddler]
}

test "a story that the tracks rule out is a clue to the party" {
  reading = evening(Notebook {}, :monday, "green home", told: :hay)
  expect reading.story == :disproved(:hay) and reading.after.clues == [:fib]
}

test "a story with no track for it or against it is believed, but isn't a clue" {
  reading = evening(Notebook {}, :friday, "", told: :planks)
  expect reading.story == :believed(:planks) and reading.after.clues == []
}

expect Notebook { clues: [:errand(:buns), :errand(:cake)] }.favorite() == :party
expect Notebook { clues: [:errand(:buns), :fib, :errand(:hay)] }.favorite() == :goat
