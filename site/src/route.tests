import test_tabs { css, role }
import ./driver { open_game, play }

with test_tabs

test "every bend is on the route from the start, and has a sign on its turn" {
  tab = open_game("ABC JKLMNOPQR XYZ", road: [:straight, :bend(:left), :bend(:right)])
  expect tab.is_visible(role(:img, "Turn 2: a bend slides everything left after Ned's push"))
  expect tab.is_visible(role(:img, "Turn 3: a bend slides everything right after Tess's push"))
  expect tab.count(css(".route .bend")) == 2 and tab.count(css(".sign")) == 0
  play(tab, "A")
  expect tab.texts(css(".sign")) == ["Bend after this push Everything slides left"]
  play(tab, "X")
  expect tab.texts(css(".sign")) == ["Bend after this push Everything slides right"]
}

test "the route counts the turns up to the arrival" {
  tab = open_game("ABC JKLMNOPQR XYZ", road: [:straight, :straight])
  expect tab.texts(css(".route p")) == ["Turn 1 of 2 to Grandma's"]
  play(tab, "A")
  expect tab.texts(css(".route p")) == ["Turn 2 of 2 to Grandma's"]
  play(tab, "X")
  expect tab.texts(css(".route p")) == ["Arrived at Grandma's"]
}
