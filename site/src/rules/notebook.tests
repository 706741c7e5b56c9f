import ../testing/games { hollow_way_ride, oats_ride, supper_on }

const with_buns = Notebook { clues: [:errand(:buns)] }

test "a red herring starts a theory, and a lift doesn't" {
  expect supper_on(:monday, oats_ride, told: :oats).after.favorite() == :goat
  expect supper_on(:monday, "green church dot barn farm barn mill green home").after == Notebook {}
}

test "a track in a theory's lane strikes it out, unless the sheep trample it first" {
  expect supper_on(:monday, hollow_way_ride, notebook: with_buns).after.struck_out == [:goat]
  expect supper_on(:tuesday, hollow_way_ride, notebook: with_buns).after.favorite() == :goat
}

test "a theory can fall on the day that it's thought of, but no sooner" {
  expect supper_on(:monday, hollow_way_ride).after.struck_out == []
  expect supper_on(:monday, "green mill oats barn church green home", told: :oats).after.struck_out
    == [:goat]
}

test "a theory that falls today doesn't turn the fiddler into oats" {
  plan = "school mill wait wait wait wait wait wait fiddler barn church green home"
  expect supper_on(:monday, plan, notebook: with_buns).account.rider.taken == [:fiddler]
}

test "a story that the tracks rule out is a clue to the party" {
  reading = supper_on(:monday, "green home", told: :hay)
  expect reading.story == :disproved(:hay) and reading.after.clues == [:fib]
}

test "a story with no track for it or against it is believed, but isn't a clue" {
  reading = supper_on(:friday, "", told: :planks)
  expect reading.story == :believed(:planks) and reading.after.clues == []
}

expect Notebook { clues: [:errand(:buns), :errand(:cake)] }.favorite() == :party
expect Notebook { clues: [:errand(:buns), :fib, :errand(:hay)] }.favorite() == :goat
