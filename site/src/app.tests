import test_tabs { css, open_tab }
import ./driver { drawn, letters_in, open_game }

with test_tabs

test "a first visit deals a game" {
  tab = open_tab("/")
  expect ["left", "row", "right"].map(area => letters_in(tab, area).size) == [7, 9, 7]
}

test "both laps and the row are drawn" {
  expect drawn(open_game("ABC JKLMNOPQR XY")) == "ABC JKLMNOPQR XY"
}

test "a saved game that can't be played gives way to a new one" {
  expect open_game("ABC SHORT XY").count(css(".tile")) == 23
}
