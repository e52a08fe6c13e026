import test_tabs { BrowserTab, css, wait }
import ./driver { open_game, open_trip, pick, play, push, saved_game }
import ./record { Settings }

with test_tabs

fn finish(picture: Str, first: Str, second: Str) -> BrowserTab {
  tab = open_game(picture, road: [:straight, :straight])
  play(tab, first)
  play(tab, second)
  wait(2s)
  tab
}

test "the result names the winner, the words and what got away" {
  tab = finish("STQ ARTJDOGKL XY", "Q", "X")
  expect tab.texts(css("dialog h2")) == ["Ned wins, 3 to 0."]
  expect tab.texts(css(".result h3")) == ["Tess 0", "Ned 3"]
  expect tab.texts(css(".winner h3")) == ["Ned 3"]
  expect tab.texts(css(".made")) == ["No words this time.", "DOG"]
  expect tab.texts(css(".left .missed")) == ["START (turn 1)"]
  expect tab.count(css(".right .missed")) == 0
}

test "level scores are a tie" {
  tab = finish("ABC JKLMNOPQR XY", "A", "X")
  expect tab.texts(css("dialog h2")) == ["It's a tie, at 0 each."]
  expect tab.count(css(".winner")) == 0
}

test "another trip can start from the result, or from the seat behind it" {
  tab = finish("ABC JKLMNOPQR XY", "A", "X")
  if each(false, true) {
    tab.click("See the seat")
    tab.click("Again")
  } else {
    tab.click("Drive again")
  }

  expect tab.is_visible("Turn 1 of 18") and tab.count(css("dialog")) == 0
}

test "another trip has the same opponent and destination" {
  tab = open_game(
    "ABC JKLMNOPQR XY",
    road: [:straight],
    opponent: :computer(:sly),
    destination: :pool,
  )
  play(tab, "A")
  wait(2s)
  expect tab.is_visible("Are we there yet? Yes! We're at the pool.")
  if each(false, true) {
    tab.click("See the seat")
    tab.click("Again")
  } else {
    tab.click("Drive again")
  }

  expect saved_game(tab).moves.is_empty()
  expect saved_game(tab).settings == Settings { opponent: :computer(:sly), destination: :pool }
}

test "the result doesn't cover a new trip that's being chosen" {
  tab = open_game("ABC JKLMNOPQR XY", road: [:straight])
  play(tab, "A")
  tab.click("New trip")
  wait(2s)
  expect tab.texts(css("dialog h2")) == ["New trip"]
}

test "a dialog that's opened at any moment of the last turn is left alone, and the result follows" {
  (opener, closer) = each(("New trip", "Cancel"), ("How to play", "Got it"))
  tab = open_game("ABC JKLMNOPQR XY", road: [:straight])
  pick(tab, "A")
  tab.click("Push")
  wait(each(0ms, 500ms, 1s, 2s))
  tab.click(opener)
  always(() => tab.texts(css("dialog h2")) == [opener], () => wait(5s))
  tab.click(closer)
  expect tab.texts(css("dialog h2")) == ["It's a tie, at 0 each."]

  // Once it has been seen, it stays away.
  for label in ["See the seat", opener, closer] {
    wait(1s)
    tab.click(label)
  }

  wait(5s)
  expect tab.count(css("dialog")) == 0
}

test "a word that got away is marked if it needed a reach" {
  tab = open_trip("HBCDGIP EROCLMNGB DGLMNPT")
  play(tab, "BH")
  for _ in 1..12 {
    tab.click(css(".lap.active button:first-child"))
    push(tab)
  }

  wait(2s)
  expect tab.texts(css(".left .missed"))[0].starts_with("CLING (turn 1, by a reach)")
}
