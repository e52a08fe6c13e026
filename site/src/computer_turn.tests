// The computer's turn, as it's played on the page. computer.tests has its choice of move.

import test_tabs { becomes_true, css, open_tab, wait }
import ./driver { drawn, open_game, pick, play, saved_game, scores, status }
import ./trip { Stretch }

with test_tabs

test "the computer takes its turn, and finds its word" {
  tab = open_game("ABC JKLMSTAQQ TXR", opponent: :computer(:sly))
  play(tab, "AB")
  wait(5s)
  expect status(tab) == "Ned scored 5 for START. Tess, pick one or two tiles."
  expect scores(tab) == ["0", "5"]
}

test "nobody can pick the computer's tiles while it thinks" {
  tab = open_game("ABC JKLMNOPQR XY", opponent: :computer(:bored))
  pick(tab, "A")
  tab.click("Push")
  wait(1s)
  expect status(tab) == "Tess made no new word. Ned is thinking…"
  expect tab.count(css(".lap button:enabled")) == 0
  expect tab.is_disabled("Hint") and tab.is_disabled("Push")
}

test "the computer lines up its tiles before it pushes them" {
  tab = open_game("ABC JKLMSTAQQ TXR", opponent: :computer(:bored))
  play(tab, "AB")
  expect becomes_true(3s, () => tab.texts(css(".held")) == ["T", "R"])
}

test "the computer still moves after a reload, and only once with two tabs open" {
  tab = open_game("ABC JKLMNOPQR XY", opponent: :computer(:bored))
  other = open_tab("/")
  pick(tab, "A")
  tab.click("Push")
  tab.reload()
  wait(20s)
  expect tab.is_visible("Turn 3 of 4")
  expect drawn(other) == drawn(tab)
}

test "the computer's turn is seen even though the game is open in a hidden tab too" {
  tab = open_game("ABC JKLMSTAQQ TXR", opponent: :computer(:bored))
  open_tab("/").hide()
  play(tab, "AB")
  expect becomes_true(3s, () => tab.texts(css(".held")) == ["T", "R"])
}

test "a hidden tab never plays, and the computer goes on once it's shown" {
  stretch: Stretch = each(:straight, :bend(:left))
  tab = open_game("ABC JKLMNOPQR XY", road: [stretch, stretch], opponent: :computer(:bored))
  hidden = open_tab("/")
  hides_first = each(true, false)
  if hides_first { hidden.hide() }
  pick(tab, "A")
  tab.click("Push")
  tab.close()
  if not hides_first {
    wait(1s)
    hidden.hide()
  }

  wait(20s)
  expect saved_game(hidden).moves.size == 1
  hidden.show()
  wait(5s)
  expect saved_game(hidden).moves.size == 2
}
