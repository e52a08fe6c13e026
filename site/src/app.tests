import test_tabs { css, open_tab, role, wait }
import ./driver {
  count_in_help, drawn, letters_in, newest_count, open_game, open_quietly, pick, play, push, scores,
  socket, status, words_scored_by,
}

with test_tabs

test "a first visit deals a game" {
  tab = open_tab("/")
  expect ["left", "row", "right"].map(area => letters_in(tab, area).size) == [7, 9, 7]
}

test "both laps and the row are drawn" {
  expect drawn(open_game("ABC JKLMNOPQR XY")) == "ABC JKLMNOPQR XY"
}

test "a saved game that can't be played gives way to a new one" {
  expect open_game("ABC SHORT XY").count(css(".tile")) == 23
}

test "two friends take turns, and tiles drop into each other's laps" {
  tab = open_game("ABC JKLMNOPQR XY")
  expect status(tab) == "Land a word on the middle! Tess, pick one or two tiles."
  expect tab.is_disabled("Push") and tab.is_disabled(socket("right", "X"))
  play(tab, "CA")
  expect drawn(tab) == "B CAJKLMNOP XYQR"
  expect tab.is_disabled("Push") and tab.is_disabled(socket("left", "B"))
  play(tab, "Y")
  expect drawn(tab) == "BC AJKLMNOPY XQR"
  expect status(tab) == "Ned made no new word. Tess, pick one or two tiles."
}

test "the name tag of the sibling to move is lit, and neither is once the trip is over" {
  tab = open_game("ABC JKLMNOPQR XY", road: [:straight, :straight])
  expect tab.texts(css(".playing span")) == ["Tess"]
  play(tab, "A")
  expect tab.texts(css(".playing span")) == ["Ned"]
  play(tab, "X")
  expect tab.count(css(".playing")) == 0
}

test "scores and word lists add up, and the trip ends with a winner" {
  tab = open_game("TSQ ARTZZZZZZ JK")
  pick(tab, "ST")
  expect status(tab) == "Push to score 5 for START!"
  push(tab)
  expect status(tab) == "Tess scored 5 for START. Ned, pick one or two tiles."
  play(tab, "J")
  play(tab, "S")
  play(tab, "K")
  expect scores(tab) == ["9", "0"]
  expect words_scored_by(tab, "left") == ["START 5", "TART 4"]
  expect words_scored_by(tab, "right").is_empty()
  expect status(tab) == "Ned made no new word. Tess wins, 9 to 0."
  expect tab.count(css(".lap button:enabled")) == 0
}

test "the page has the whole list, and a word that fills the row scores nine" {
  tab = open_game("ERQ STORINGXY JK")
  expect count_in_help(tab) == newest_count()
  play(tab, "RE")
  expect scores(tab) == ["9", "0"] and words_scored_by(tab, "left") == ["RESTORING 9"]
  expect tab.texts(css(".bubble")) == ["RESTORING! Beat that."]
}

test "a word that has scored is called out before it's pushed again" {
  tab = open_game("ABC ZZZDOGZZZ XY")
  play(tab, "A")
  pick(tab, "X")
  expect status(tab) == "DOG has already scored on this trip."
  push(tab)
  expect scores(tab) == ["3", "0"]
}

test "a word that's left on the middle scores for whoever pushes next, as the help warns" {
  tab = open_game("BSCDGIP TARTGLMCB DGLMNPT")
  play(tab, "BS")
  play(tab, "G")
  expect letters_in(tab, "row") == "STARTGLMG"
  expect words_scored_by(tab, "left") == ["START 5"]
  expect words_scored_by(tab, "right") == ["TART 4"]
  tab.click("How to play")
  expect tab.has_text(css("dialog"), "on the middle, your sibling can score it with their move.")
}

test "the row is read after the bend, so a word that it carries off the middle scores nothing" {
  tab = open_game("BCDGIPT GLMCATGCB DGLMNPT", road: [:bend(:right), :straight])
  play(tab, "B")
  expect letters_in(tab, "row") == "CBGLMCATG" and scores(tab) == ["0", "0"]
}

test "each sibling's words are listed on their own side" {
  tab = open_game("AB XCATXDOGX YZ")
  play(tab, "A")
  play(tab, "YZ")
  expect words_scored_by(tab, "left") == ["CAT 3"]
  expect words_scored_by(tab, "right") == ["DOG 3"]
}

test "Push lights up only for a push that scores" {
  tab = open_game("TSQ ARTZZZZZZ JK")
  pick(tab, "S")
  expect tab.is_enabled("Push") and tab.count(css(".major.scoring")) == 0
  pick(tab, "T")
  expect tab.count(css(".major.scoring")) == 1
}

test "a screen reader is told the row, the picks and where they'd land" {
  tab = open_game("ABC JKLMNOPQR XY")
  pick(tab, "B")
  expect tab.texts(css(".socket[aria-pressed=true]")) == ["B"]
  expect tab.is_visible(role(:img, "With 1 tile: BJKLMNOPQ"))
  expect tab.is_visible(role(:img, "With 2 tiles: B blank JKLMNOP"))
  push(tab)
  expect tab.count(role(:img, "The row reads BJKLMNOPQ")) == 1
}

test "picks can be swapped, replaced and put back" {
  tab = open_game("ABC JKLMNOPQR XY")
  pick(tab, "AA")
  expect tab.is_disabled("Push") and tab.is_disabled("Swap")
  pick(tab, "ABC")
  tab.click("Swap")
  push(tab)
  expect drawn(tab) == "B CAJKLMNOP XYQR"
}

test "the sound stays off once it's turned off" {
  tab = open_tab("/")
  expect tab.attribute("Sound", "aria-pressed") == "true"
  tab.click("Sound")
  tab.reload()
  expect tab.attribute("Sound", "aria-pressed") == "false"
}

test "a turn with every sound in it plays to its end" {
  tab = open_game("ABCD JDOGMNPQR XY", road: [:bend(:right), :straight])
  tab.click("Sound")
  play(tab, "C")
  expect scores(tab) == ["3", "0"]
  expect tab.browser_messages().is_empty()
}

test "clicking at random never breaks the page" {
  set_time_limit(120s)
  open_game("STAE RATEMOCEN PETR", opponent: :computer(:sweet)).run_random_steps(80)
}

test "Tab shows every tooltip on the page" {
  tab = open_quietly(none)
  var shown = Set<Text>()
  for _ in 0..30 {
    tab.press("tab")
    wait(1s)
    for tip in tab.texts(role(:tooltip)) { shown.add(tip) }
  }

  expect shown.size > 0 and shown.size == tab.count(css("[data-tip]"))
}
