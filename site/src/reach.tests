// Reaching over, as it's played on the page.

import test_tabs { BrowserTab, becomes_true, css, open_tab, role, wait }
import ./computer { Mood }
import ./driver {
  drawn, finish_trip, letters_in, lines, move_label, open_quietly, open_trip, pick, pick_oldest,
  play, push, push_oldest, reach, reaches, row_place, saved_game, scored_words, scores, status,
  words_scored_by,
}

with test_tabs

const planet = "ABCDGHM GCPLGNETB DGLMNPT"
const cling = "HBCDGIP EROCLMNGB DGLMNPT"

test "each sibling reaches over, and the news says so" {
  tab = open_trip(planet)
  reach(tab, "A", 5)
  expect drawn(tab) == "BCDGHM GCPLANETB DGLMNPTG"
  expect status(tab) == "Tess reached over and scored 6 for PLANET. Ned, pick one or two tiles."
  reach(tab, "P", 3)
  expect drawn(tab) == "BCDGHMP GCPLANETB DGLMNTG" and scores(tab) == ["6", "5"]
  expect scored_words(tab) == ["PLANET 6", "PLANE 5"]
}

test "the line above the row shows a reach after the bend, and what would score" {
  (before, line, after) = each(
    (planet, "BGCPLANET", "CDGHM BGCPLANET DGLMNPTGB"),
    ("A GCPLGNETB DGLMNPT", "DGCPLANET", " DGCPLANET GLMNPTGB"),
  )
  tab = open_trip(before, first: :bend(:right))
  pick(tab, "A")
  tab.click(row_place(5))
  expect lines(tab) == [line] and tab.is_visible(role(:img, "With the reach: {line}"))
  expect tab.texts(css(".planner .scores")).join("") == "PLANET"
  expect tab.texts(css(".caption")) == ["How the row will read after the reach, and the bend"]
  expect tab.texts(css(".loose")) == [line[..1]]
  expect status(tab) == "Reach over to score 6 for PLANET!"
  tab.click("Reach over")
  wait(2s)
  expect drawn(tab) == after and scores(tab) == ["6", "0"]
}

test "with just one tile picked, the row is numbered and the page says how to reach" {
  tab = open_trip(cling)
  for (letter, is_offered) in [("", false), ("I", true), ("B", false)] {
    pick(tab, letter)
    expect tab.is_visible("To reach over, tap a place in the row or type 1 to 9") == is_offered
    expect tab.texts(css(".number")).join("") == if is_offered { "123456789" } else { "" }
  }
}

test "another place moves the choice, and the same place or a second tile goes back to a push" {
  tab = open_trip(cling)
  pick(tab, "I")
  tab.click("Place 6, M")
  expect lines(tab) == ["EROCLINGB"] and move_label(tab) == "Reach over"
  tab.click(row_place(9))
  expect lines(tab) == ["EROCLMNGI"] and tab.attribute("Place 9, B", "aria-pressed") == "true"
  expect status(tab) == "That lands no word on the middle, but you can still reach over."
  tab.click(row_place(9))
  expect lines(tab) == ["IEROCLMNG", "I?EROCLMN"] and move_label(tab) == "Push"
  tab.click(row_place(6))
  pick(tab, "B")
  expect lines(tab) == ["?EROCLMNG", "IBEROCLMN"] and move_label(tab) == "Push"
  expect saved_game(tab).moves.is_empty()
  push(tab)
  expect saved_game(tab).moves == [:two(5, 1)]
}

test "putting the tile back drops its place too" {
  tab = open_trip(cling)
  pick(tab, "I")
  tab.click(row_place(6))
  pick(tab, "I")
  expect tab.is_disabled("Push") and tab.count(css(".held")) == 0
  pick(tab, "I")
  expect move_label(tab) == "Push"
}

test "the tile comes down on its place, and each tile keeps its element all the way" {
  tab = open_trip("ABC JKLMNOPQR XY")
  pick(tab, "A")
  tab.click(row_place(3))
  expect tab.texts(css(".reaching")) == ["A"]
  always(
    () => tab.texts(css(".tile")).join("") == "ABCJKLMNOPQRXY",
    () => {
      tab.click("Reach over")
      expect status(tab) == "Tess reaches over…" and drawn(tab).ends_with(" JKAMNOPQR XYL")
      wait(1s)
    },
  )

  expect drawn(tab) == "BC JKAMNOPQR XYL"
  expect status(tab) == "Tess reached over and made no new word. Ned, pick one or two tiles."
}

test "in each mood, the computer lines up a reach for a longer word, and plays it" {
  tab = open_trip(planet, opponent: :computer(Mood.all[each(0..3)]))
  reach(tab, "A", 5)
  expect tab.count(css(".place:enabled")) == 0
  expect becomes_true(3s, () => tab.texts(css(".reaching")) == ["D"])
  wait(3s)
  expect drawn(tab) == "BCDGHMT GCPLANEDB GLMNPTG"
  expect status(tab) == "Ned reached over and scored 6 for PLANED. Tess, pick one or two tiles."
}

// Tries to reach with the first tile of the lap, by a tap and by a key, and returns the news.
fn try_to_reach(tab: BrowserTab) -> Text {
  pick_oldest(tab)
  before = (drawn(tab), lines(tab), saved_game(tab))
  tab.click(row_place(5))
  news = status(tab)
  tab.press("4")
  expect status(tab) == news and (drawn(tab), lines(tab), saved_game(tab)) == before
  expect move_label(tab) == "Push" and tab.texts(css(".number")).is_empty()
  tab.press("backspace")
  expect status(tab) != news
  news
}

test "each sibling has one reach in six turns, and the page says when the next comes" {
  set_time_limit(120s)
  tab = open_trip("BCDGHMN GCPLGNETB DGLMNPT")
  expect reaches(tab) == ["Reach ready", "Reach ready"]
  reach(tab, "B", 1)
  expect scores(tab) == ["0", "0"] and reaches(tab) == ["Next reach: turn 7", "Reach ready"]
  play(tab, "D")
  expect words_scored_by(tab, "right") == ["NET 3"]
  for round in ["cg", "dl"] {
    for _ in 0..2 {
      expect try_to_reach(tab) == "Tess, you've used your reach. The next comes on turn 7."
      expect reaches(tab) == ["Next reach: turn 7", "Reach ready"]
      tab.reload()
    }

    for letter in round.chars {
      tab.press("{letter}")
      push(tab)
    }
  }

  expect letters_in(tab, "row") == "CPLGNETBL" and reaches(tab) == ["Reach ready", "Reach ready"]
  reach(tab, "G", 5)
  expect words_scored_by(tab, "left").last() == "GET 3"
  expect reaches(tab) == ["No more reaches", "Reach ready"]
  reach(tab, "M", 1)
  for who in ["Tess", "Ned", "Tess", "Ned"] {
    expect reaches(tab) == ["No more reaches", "No more reaches"]
    expect try_to_reach(tab) == "{who}, you've used your reach. There are no more on this trip."
    push_oldest(tab)
  }
}

test "a reach that was never used is gone once the trip is over" {
  tab = open_trip("ABC JKLMNOPQR XY")
  finish_trip(tab)
  expect reaches(tab) == ["No more reaches", "No more reaches"]
}

test "a place that's tried with no tile picked, or two, changes nothing, and the news says how" {
  tab = open_trip(cling)
  pick(tab, each("", "BH"))
  before = lines(tab)
  tab.click(row_place(6))
  expect status(tab) == "To reach over, pick just one tile, and then its place."
  expect lines(tab) == before and move_label(tab) == "Push"
}

test "the news of a refused place gives way to whatever is done next" {
  (next, news) = each(
    ("Swap", "Push to score 3 for ROC!"),
    ("Show it, 2 left", "Reach over to score 5 for CLING!"),
    ("Push", "Tess pushes…"),
  )
  tab = open_trip(cling)
  for label in ["Hint", "Show it, 3 left"] {
    tab.click(row_place(1))
    tab.click(label)
    expect not status(tab).starts_with("To reach over")
  }

  pick(tab, "IBH")
  tab.click(row_place(1))
  tab.click(next)
  expect status(tab) == news
}

test "a reload partway through a reach, or a second tab, doesn't give it back" {
  tab = open_trip(planet)
  other = open_tab("/")
  for each_tab in [tab, other] {
    pick(each_tab, "A")
    each_tab.click(row_place(5))
  }

  tab.click("Reach over")
  tab.reload()
  expect reaches(tab) == ["Next reach: turn 7", "Reach ready"]
  expect reaches(other) == reaches(tab) and other.is_disabled("Push")
}

test "a tab that hasn't heard of a reach can't play one over it, or undo it with a push" {
  tab = open_trip(planet)
  before = tab.stored(:local, "game")
  reach(tab, "A", 5)
  play(tab, "D")
  after = tab.stored(:local, "game")
  tab.store(:local, "game", before)
  tab.store(:local, "game", after, is_heard: false)
  if each(true, false) { reach(tab, "B", 1) } else { play(tab, "B") }
  expect tab.stored(:local, "game") == after and reaches(tab)[0] == "Next reach: turn 7"
}

test "the help explains reaching over" {
  tab = open_trip(planet)
  tab.click("How to play")
  expect tab.has_text(
    css("dialog"),
    "Or reach over, once in every six turns. Pick one tile, and tap",
  )
}

test "a first visit has reaches" {
  expect reaches(open_quietly(none)) == ["Reach ready", "Reach ready"]
}
