// Reaching over, as it's played on the page.

import test_tabs { BrowserTab, becomes_true, css, role, wait }
import ./computer { Mood }
import ./driver {
  drawn, lines, open_trip, pick, play, push, reach, row_place, saved_game, scores, status,
}

with test_tabs

const planet = "ABCDGHM GCPLGNETB DGLMNPT"
const cling = "HBCDGIP EROCLMNGB DGLMNPT"

fn button(tab: BrowserTab) -> Text { tab.texts(css(".push")).join("") }

test "each sibling reaches over, and the news says so" {
  tab = open_trip(planet)
  reach(tab, "A", 5)
  expect drawn(tab) == "BCDGHM GCPLANETB DGLMNPTG"
  expect status(tab) == "Tess reached over and scored 6 for PLANET. Ned, pick one or two tiles."
  reach(tab, "P", 3)
  expect drawn(tab) == "BCDGHMP GCPLANETB DGLMNTG" and scores(tab) == ["6", "5"]
  expect tab.texts(css(".words li")) == ["PLANET 6", "PLANE 5"]
}

test "the line above the row shows a reach after the bend, and what would score" {
  (before, line, after) = each(
    (planet, "BGCPLANET", "CDGHM BGCPLANET DGLMNPTGB"),
    ("A GCPLGNETB DGLMNPT", "DGCPLANET", " DGCPLANET GLMNPTGB"),
  )
  tab = open_trip(before, first: :bend(:right))
  pick(tab, "A")
  tab.click(row_place(5))
  expect lines(tab) == [line] and tab.is_visible(role(:img, "With the reach: {line}"))
  expect tab.texts(css(".planner .scores")).join("") == "PLANET"
  expect tab.texts(css(".caption")) == ["How the row will read after the reach, and the bend"]
  expect tab.texts(css(".loose")) == [line[..1]]
  expect status(tab) == "Reach over to score 6 for PLANET!"
  tab.click("Reach over")
  wait(2s)
  expect drawn(tab) == after and scores(tab) == ["6", "0"]
}

test "with just one tile picked, the row is numbered and the page says how to reach" {
  tab = open_trip(cling)
  for (letter, is_offered) in [("", false), ("I", true), ("B", false)] {
    pick(tab, letter)
    expect tab.is_visible("To reach over, tap a place in the row or type 1 to 9") == is_offered
    expect tab.texts(css(".number")).join("") == if is_offered { "123456789" } else { "" }
  }
}

test "another place moves the choice, and the same place or a second tile goes back to a push" {
  tab = open_trip(cling)
  pick(tab, "I")
  tab.click("Place 6, M")
  expect lines(tab) == ["EROCLINGB"] and button(tab) == "Reach over"
  tab.click(row_place(9))
  expect lines(tab) == ["EROCLMNGI"] and tab.attribute("Place 9, B", "aria-pressed") == "true"
  expect status(tab) == "That lands no word on the middle, but you can still reach over."
  tab.click(row_place(9))
  expect lines(tab) == ["IEROCLMNG", "I?EROCLMN"] and button(tab) == "Push"
  tab.click(row_place(6))
  pick(tab, "B")
  expect lines(tab) == ["?EROCLMNG", "IBEROCLMN"] and button(tab) == "Push"
  expect saved_game(tab).moves.is_empty()
  push(tab)
  expect saved_game(tab).moves == [:two(5, 1)]
}

test "putting the tile back drops its place too" {
  tab = open_trip(cling)
  pick(tab, "I")
  tab.click(row_place(6))
  pick(tab, "I")
  expect tab.is_disabled("Push") and tab.count(css(".held")) == 0
  pick(tab, "I")
  expect button(tab) == "Push"
}

test "the tile comes down on its place, and each tile keeps its element all the way" {
  tab = open_trip("ABC JKLMNOPQR XY")
  pick(tab, "A")
  tab.click(row_place(3))
  expect tab.texts(css(".reaching")) == ["A"]
  always(
    () => tab.texts(css(".tile")).join("") == "ABCJKLMNOPQRXY",
    () => {
      tab.click("Reach over")
      expect status(tab) == "Tess reaches over…" and drawn(tab).ends_with(" JKAMNOPQR XYL")
      wait(1s)
    },
  )

  expect drawn(tab) == "BC JKAMNOPQR XYL"
  expect status(tab) == "Tess reached over and made no new word. Ned, pick one or two tiles."
}

test "in each mood, the computer lines up a reach for a longer word, and plays it" {
  tab = open_trip(planet, opponent: :computer(Mood.all[each(0..3)]))
  reach(tab, "A", 5)
  expect tab.count(css(".place:enabled")) == 0
  expect becomes_true(3s, () => tab.texts(css(".reaching")) == ["D"])
  wait(3s)
  expect drawn(tab) == "BCDGHMT GCPLANEDB GLMNPTG"
  expect status(tab) == "Ned reached over and scored 6 for PLANED. Tess, pick one or two tiles."
}
