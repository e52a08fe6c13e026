import test_tabs { css, wait }
import ./driver {
  lines, open_game, open_trip, pick, play, push, reach, reaches, scores, status, words_scored_by,
}
import ./trip { Stretch }

with test_tabs

test "a hint gives the length of the best word, and then lines up its tiles" {
  tab = open_game("TQS ARTJKLMNO XY")
  pick(tab, "Q")
  tab.click("Hint")
  expect status(tab) == "Psst, Tess: you can make a word of 5 letters."
  tab.click("Show it, 3 left")
  expect status(tab) == "Push to score 5 for START!"
  push(tab)
  expect scores(tab) == ["5", "0"]
  expect tab.is_visible("Hint")
}

test "a hint says so when there's no word, and has nothing to show" {
  tab = open_game("ABC JKLMNOPQR XY", has_reaches: false)
  tab.click("Hint")
  expect status(tab) == "Psst, Tess: there's no word this turn, so push anything."
  expect tab.is_disabled("Show it, 3 left")
}

test "showing the same turn again is free, even after a reload" {
  tab = open_game("TQS ARTJKLMNO XY")
  tab.click("Hint")
  tab.click("Show it, 3 left")
  tab.reload()
  tab.click("Hint")
  tab.click("Show it, 2 left")
  expect tab.is_visible("Show it, 2 left") and tab.count(css(".held")) == 2
}

test "each sibling can be shown three words a trip" {
  tab = open_game("TQS ARTJKLMNO XYZVW", road: List.filled(8, Stretch.straight))
  for shown, reply in ["X", "Y", "Z"] {
    tab.click("Hint")
    tab.click("Show it, {3 - shown} left")
    pick(tab, "STQ")
    push(tab)
    play(tab, reply)
  }

  tab.click("Hint")
  expect tab.is_disabled("Show it, 0 left")
  play(tab, "Q")
  tab.click("Hint")
  expect tab.is_visible("Show it, 3 left")
}

test "a word isn't shown for a turn that another tab has just played" {
  tab = open_game("TQS ARTJKLMNO XY")
  before = tab.stored(:local, "game")
  play(tab, "Q")
  after = tab.stored(:local, "game")
  tab.store(:local, "game", before)
  tab.click("Hint")
  tab.store(:local, "game", after, is_heard: false)
  tab.click("Show it, 3 left")
  expect tab.count(css(".held")) == 0
  tab.click("Hint")
  expect status(tab).starts_with("Psst, Ned") and tab.is_visible("Show it, 3 left")
}

// Either sibling could score by pushing two tiles, but each only ever pushes one.
test "the three showings are counted to the end of the longest trip, and the next has three more" {
  set_time_limit(120s)
  tab = open_game("XXX CATXXDOGX XXX", road: List.filled(30, Stretch.straight))
  shown_on = [[0, 14, 26], [11, 13, 23]]
  for turn in 0..30 {
    left = 3 - shown_on[turn % 2].count(earlier => earlier < turn)
    tab.click("Hint")
    expect tab.is_enabled("Show it, {left} left") == (left > 0)
    if shown_on[turn % 2].has(turn) {
      tab.click("Show it, {left} left")
      expect tab.count(css(".held")) == 2 and tab.is_enabled("Show it, {left - 1} left")
      tab.press("backspace")
    } else {
      tab.press("x")
    }

    push(tab)
  }

  wait(2s)
  tab.click("Drive again")
  tab.click("Hint")
  expect tab.is_enabled("Show it, 3 left")
}

test "a double click on Hint gives just the hint" {
  tab = open_game("TQS ARTJKLMNO XY")
  tab.double_click("Hint")
  expect status(tab) == "Psst, Tess: you can make a word of 5 letters."
  expect tab.is_enabled("Show it, 3 left")
}

test "a hint gives the length of a reach's word too, if that's longer than any push's" {
  (seat, news) = each(
    ("ABCDGHM GCPLGNETB DGLMNPT", "no push scores, but a reach makes a word of 6 letters."),
    ("HBCDGIP EROCLMNGB DGLMNPT", "a push makes a word of 4 letters, but a reach makes 5."),
    ("XXX XXXXXXXXX XX", "no push scores this turn, so push anything."),
  )
  tab = open_trip(seat)
  tab.click("Hint")
  expect status(tab) == "Psst, Tess: {news}"
  expect tab.is_enabled("Show it, 3 left") == news.contains("a reach makes")
}

test "Show it lines up a reach that's better, and doesn't spend it" {
  tab = open_trip("HBCDGIP EROCLMNGB DGLMNPT")
  tab.click("Hint")
  tab.click("Show it, 3 left")
  expect lines(tab) == ["EROCLINGB"] and status(tab) == "Reach over to score 5 for CLING!"
  expect tab.texts(css(".reaching")) == ["I"] and tab.is_visible("Show it, 2 left")
  pick(tab, "I")
  play(tab, "BH")
  play(tab, "D")
  expect words_scored_by(tab, "left") == ["HERO 4"]
  expect reaches(tab) == ["Reach ready", "Reach ready"]
}

test "if a push and a reach tie, the hint is about the push" {
  tab = open_trip("ABCDGHM GCPLGNETB GLMNPT")
  reach(tab, "A", 5)
  tab.click("Hint")
  expect status(tab) == "Psst, Ned: you can make a word of 5 letters."
  tab.click("Show it, 3 left")
  expect status(tab) == "Push to score 5 for PLANE!"
}

test "a hint doesn't count a reach that has been spent" {
  tab = open_trip("ABCDGHM GCPLGNETB DGLMNPT")
  reach(tab, "B", 1)
  reach(tab, "D", 1)
  tab.click("Hint")
  expect status(tab) == "Psst, Tess: no push scores this turn, so push anything."
  expect tab.is_disabled("Show it, 3 left")
}
