import random
import test_tabs { BrowserTab, becomes_true, css, open_tab, wait }
import ./driver {
  WayOn, drawn, finish_trip, gramps_seat, headings, open_game, open_trip, pick, pick_oldest, play,
  play_to_last_turn, push_oldest, reach, saved_game, scores, set_off, start_next_trip, status,
}
import ./record { Settings }

with test_tabs

test "the result names the winner, the words and what got away" {
  tab = open_game("STQ ARTJDOGKL XY", road: [:straight, :straight])
  play(tab, "Q")
  finish_trip(tab)
  expect headings(tab) == ["Ned wins, 3 to 0."]
  expect tab.texts(css(".result h3")) == ["Tess 0", "Ned 3"]
  expect tab.texts(css(".winner h3")) == ["Ned 3"]
  expect tab.texts(css(".made")) == ["No words this time.", "DOG"]
  expect tab.texts(css(".left .missed")) == ["START (turn 1)"]
  expect tab.count(css(".right .missed")) == 0
}

test "level scores are a tie" {
  tab = open_game("ABC JKLMNOPQR XY", road: [:straight, :straight])
  finish_trip(tab)
  expect headings(tab) == ["It's a tie, at 0 each."]
  expect tab.count(css(".winner")) == 0
}

test "another trip can start from the result, even after a look at the seat behind it" {
  tab = open_game("ABC JKLMNOPQR XY", road: [:straight, :straight])
  finish_trip(tab)
  start_next_trip(tab, each(WayOn.drive_again, :drive_again_after_a_look))
  expect tab.is_visible("Turn 1 of 18") and tab.count(css("dialog")) == 0
}

test "another trip has the same opponent and destination" {
  tab = open_game(
    "ABC JKLMNOPQR XY",
    road: [:straight],
    opponent: :computer(:sly),
    destination: :pool,
  )
  finish_trip(tab)
  expect tab.is_visible("Are we there yet? Yes! We're at the pool.")
  start_next_trip(tab, each(WayOn.drive_again, :drive_again_after_a_look))
  expect saved_game(tab).moves.is_empty()
  expect saved_game(tab).settings == Settings { opponent: :computer(:sly), destination: :pool }
}

test "the result doesn't cover a new trip that's being chosen" {
  tab = open_game("ABC JKLMNOPQR XY", road: [:straight])
  play(tab, "A")
  tab.click("New trip")
  wait(2s)
  expect headings(tab) == ["New trip"]
}

test "a dialog that's opened at any moment of the last turn is left alone, and the result follows" {
  (opener, closer) = each(("New trip", "Cancel"), ("How to play", "Got it"))
  tab = open_game("ABC JKLMNOPQR XY", road: [:straight])
  pick(tab, "A")
  tab.click("Push")
  wait(each(0ms, 500ms, 1s, 2s))
  tab.click(opener)
  always(() => headings(tab) == [opener], () => wait(5s))
  tab.click(closer)
  expect headings(tab) == ["It's a tie, at 0 each."]

  // Once it has been seen, it stays away.
  for label in ["See the seat", opener, closer] {
    wait(1s)
    tab.click(label)
  }

  wait(5s)
  expect tab.count(css("dialog")) == 0
}

test "a word that got away is marked if it needed a reach" {
  tab = open_trip("HBCDGIP EROCLMNGB DGLMNPT")
  play(tab, "BH")
  finish_trip(tab)
  expect tab.texts(css(".left .missed"))[0].starts_with("CLING (turn 1, by a reach)")
}

test "a trip can end with a reach, which is in the news and the result" {
  tab = open_trip(gramps_seat)
  play_to_last_turn(tab)
  reach(tab, "T", 1)
  expect drawn(tab) == "RBDGHLN TAMPSBCDH PLDGLMN"
  expect status(tab) == "Ned reached over and scored 5 for TAMPS. Tess wins, 14 to 5."
  wait(2s)
  expect tab.texts(css(".made")) == ["AMPS, DAMPS, LAMPS", "TAMPS"]
}

test "each tab opens its own result, and Drive again in one starts the next trip in both" {
  tab = open_trip(gramps_seat)
  finish_trip(tab)
  tab.click("See the seat")
  other = open_tab("/")
  wait(2s)
  expect headings(other) == ["Tess wins, 14 to 0."] and headings(tab) == []
  finished = drawn(tab)
  tab.click("Result")
  wait(2s)
  tab.click("Drive again")
  expect headings(other) == [] and drawn(other) == drawn(tab) and drawn(tab) != finished
  expect tab.is_visible("Turn 1 of 12") and other.is_visible("Turn 1 of 12")
}

// This returns as Push is tapped for the last time, before the result has opened.
fn tap_the_last_push(width: Int, height: Int) -> BrowserTab {
  tab = open_trip(gramps_seat)
  tab.resize(width, height)
  play_to_last_turn(tab)
  pick_oldest(tab)
  tab.tap("Push")
  tab
}

test "a second tap where Push was opens the result, and Result opens it as often as is wanted" {
  set_time_limit(120s)
  tab = tap_the_last_push(390, 844)
  where_push_was = tab.bounding_box("Push")
  wait(1s)
  expect tab.bounding_box(css(".major")) == where_push_was and headings(tab) == []
  tab.tap(css(".major"))
  expect headings(tab) == ["Tess wins, 14 to 0."]
  for is_reloaded in [false, false, true] {
    wait(600ms)
    tab.tap("See the seat")
    always(() => headings(tab) == [], () => wait(2s))
    if is_reloaded { tab.reload() }
    tab.tap("Result")
    expect headings(tab) == ["Tess wins, 14 to 0."]
  }
}

test "the result opens by itself at the end of each trip, unless it has been seen already" {
  tab = open_game("ABC JKLMNOPQR XY", road: [:straight], destination: :pool)
  pick(tab, "A")
  tab.click("Push")
  wait(900ms)
  tab.click("Result")
  tab.press("escape")
  always(() => headings(tab) == [], () => wait(5s))

  set_off(tab)
  play_to_last_turn(tab)
  push_oldest(tab)
  expect headings(tab) == []
  wait(2s)
  expect headings(tab).size == 1
}

test "on a small phone, Drive again does nothing until the result has been open for a second" {
  set_time_limit(120s)
  tab = tap_the_last_push(320, 640)
  expect becomes_true(3s, () => headings(tab) == ["Tess wins, 14 to 0."])
  wait(700ms)
  tab.tap("Drive again")
  expect headings(tab) == ["Tess wins, 14 to 0."] and saved_game(tab).moves.size == 12
  wait(1300ms)
  tab.tap("Drive again")
  expect headings(tab) == [] and tab.is_visible("Turn 1 of 12")
}

test "held sideways, a tap on See the seat and one on the button behind it leave the trip alone" {
  set_time_limit(120s)
  tab = tap_the_last_push(667, 375)
  wait(4s)
  tab.tap("See the seat")
  wait(600ms)
  tab.tap(css(".major"))
  expect scores(tab) == ["14", "0"] and headings(tab) == ["Tess wins, 14 to 0."]
}

type Slip = button | enter | escape | linger | reload

// Nobody has had time to choose Drive again if it wasn't there a second ago.
test "whatever else is pressed, and whenever, a finished trip stays" {
  set_time_limit(120s)
  tab = open_game("ABC JKLDOGMNP XY", road: [:straight])
  pick(tab, "A")
  tab.click("Push")
  wait(900ms)
  finished = saved_game(tab)
  var rng = random.new(each(0..6)), steps_in_view = 0
  for _ in 0..40 {
    steps_in_view = if tab.is_visible("Drive again") { steps_in_view + 1 } else { 0 }
    scope = if headings(tab).is_empty() { ".controls" } else { "dialog" }
    buttons = tab.texts(css("{scope} button:enabled"))
      .filter(label => label != "Drive again" or steps_in_view == 1)
    match Slip.all[rng.below(Slip.all.size)] {
      :button => tab.click(buttons[rng.below(buttons.size)])
      :enter => if scope == ".controls" { tab.press("enter") }
      :escape => tab.press("escape")
      :linger => wait(150ms)
      :reload => tab.reload()
    }

    wait(600ms)
    expect saved_game(tab) == finished
  }
}
