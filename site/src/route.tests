import test_tabs { css, role }
import ./driver { open_game, play }

with test_tabs

test "every bend is on the route from the start, and has a sign on its turn" {
  tab = open_game("ABC JKLMNOPQR XYZ", road: [:straight, :bend(:left), :bend(:right)])
  expect tab.is_visible(role(:img, "Turn 2: a bend slides everything left after Ned's push"))
  expect tab.is_visible(role(:img, "Turn 3: a bend slides everything right after Tess's push"))
  expect tab.count(css(".route .bend")) == 2 and tab.count(css(".sign")) == 0
  play(tab, "A")
  expect tab.texts(css(".sign")) == ["Bend after this push Everything slides left"]
  play(tab, "X")
  expect tab.texts(css(".sign")) == ["Bend after this push Everything slides right"]
}

test "the route counts the turns up to the arrival" {
  tab = open_game("ABC JKLMNOPQR XYZ", road: [:straight, :straight])
  expect tab.texts(css(".route p")) == ["Turn 1 of 2 to Grandma's"]
  expect tab.count(css(".passed")) == 0
  play(tab, "A")
  expect tab.texts(css(".route p")) == ["Turn 2 of 2 to Grandma's"]
  expect tab.count(css(".passed")) == 1 and tab.count(css(".passed:first-child")) == 1
  play(tab, "X")
  expect tab.texts(css(".route p")) == ["Arrived at Grandma's"]
}

test "a sign's arrow points the way that everything slides" {
  // The icon is 24 wide, and this is its arrowhead with the tip at x = 4.
  left_arrowhead = "M9 14 4 9l5-5"
  tab = open_game("ABC JKLMNOPQR XYZ", road: [:bend(:left), :bend(:right)])
  expect tab.attribute(css(".sign path"), "d")?.ends_with(left_arrowhead) == true
  play(tab, "A")
  expect tab.attribute(css(".sign path"), "d")?.ends_with(left_arrowhead) == false
}
