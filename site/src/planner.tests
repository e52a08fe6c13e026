import test_tabs { css }
import ./driver { letters_in, lines, open_game, pick, push }
import ./trip { Stretch }

with test_tabs

test "the blanks fill in as tiles are picked, and a word is marked" {
  tab = open_game("TSQ ARTJKLMNO XY")
  expect lines(tab) == ["?ARTJKLMN", "??ARTJKLM"]
  pick(tab, "S")
  expect lines(tab) == ["SARTJKLMN", "S?ARTJKLM"]
  expect tab.count(css(".planner .scores")) == 0
  pick(tab, "T")
  expect lines(tab) == ["?ARTJKLMN", "STARTJKLM"]
  expect tab.texts(css(".planner .scores")).join("") == "START"
}

test "the right sibling's blanks are on the right" {
  tab = open_game("ABC JKLMNOPQR XY")
  pick(tab, "A")
  push(tab)
  expect lines(tab) == ["JKLMNOPQ?", "KLMNOPQ??"]
}

test "the lines allow for a bend, and for picking the tile that it would have taken" {
  tab = open_game("ABCD JKLMNOPQR XY", road: [:bend(:right)])
  expect lines(tab) == ["A?JKLMNOP", "A??JKLMNO"]
  pick(tab, "A")
  expect lines(tab) == ["BAJKLMNOP", "BA?JKLMNO"]
}

test "with one tile in the lap, there's no line for two" {
  expect lines(open_game("A JKLMNOPQR XY")) == ["?JKLMNOPQ"]
}

test "the chosen line is the row that the push leaves" {
  stretch: Stretch = each(:straight, :bend(:left), :bend(:right))
  tab = open_game("AB JKLMNOPQR XY", road: [stretch])
  pick(tab, each("A", "BA"))
  promised = tab.texts(css(".chosen span")).join("")
  push(tab)
  expect letters_in(tab, "row") == promised
}
