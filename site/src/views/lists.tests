import test_tabs { css }
import ../playing { follow, start, start_on }

with test_tabs

test "an errand's row follows it from its shop to the barn" {
  tab = start()
  tab.click("Show me the errands")
  row = css(".lists li", showing: "Oats")
  expect tab.texts(row) == ["Oats +3 Mill, until 12:00"]
  expect tab.texts(css(".lists li", showing: "Bunce"))
    == ["Mrs Bunce +3 Station to Farm, from 1:00"]
  follow(tab, "green mill oats green")
  expect tab.texts(row) == ["Oats +3 on the bicycle"]
  expect tab.texts(css(".shunned")) == ["spoils the goat"]
  follow(tab, "mill barn")
  expect tab.texts(row) == ["Oats +3 ✓ at the barn"]
}

test "the traffic list has the whole day, and the map has what's still to come" {
  tab = start()
  follow(tab, "wait wait wait wait")
  expect tab.texts(css(".due")) == ["12:00", "12:30", "1:00"]
  tab.click("Traffic")
  expect tab.texts(css(".lists li:not(.struck)"))
    == ["Bun Alley 12:00", "Pudding Lane 12:30", "School Lane 1:00"]
  expect tab.count(css(".lists li")) == 9
  tab.type("Day", "Friday")
  expect tab.texts(css("#forecast")) == ["A shower at 2:00"]
  expect tab.count(css(".lists li:not(.struck)")) == 11
}

test "the warning about Muck Lane doesn't hide when the sheep are due there" {
  tab = start_on(:tuesday)
  follow(tab, "green mill planks green")
  warning = tab.bounding_box(css(".shunned"))
  expect not warning.overlaps(tab.bounding_box(css(".due", text: "4:30")))
}
