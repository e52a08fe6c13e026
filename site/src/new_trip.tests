import json
import test_tabs { BrowserTab, css, open_tab, wait }
import ./driver { choose, drawn, open_game, pick, play, saved_game, set_off, status }
import ./record { Record, Settings }

with test_tabs

test "a new trip has the opponent and the length that were chosen" {
  tab = open_tab("/")
  expect tab.texts(css(".tag small")) == ["you", "computer"]
  set_off(tab, choices: ["A friend", "To the seaside"])
  expect tab.texts(css(".route p")) == ["Turn 1 of 30 to the seaside"]
  expect tab.texts(css(".tag small")).is_empty()
}

test "canceling a new trip leaves the game and its settings alone" {
  tab = open_game("ABC JKLMNOPQR XY")
  play(tab, "A")
  tab.click("New trip")
  expect tab.is_visible("Setting off ends the trip that you're on.")
  choose(tab, "Sly computer")
  tab.click("Cancel")
  wait(10s)
  expect drawn(tab) == "BC AJKLMNOPQ XYR"
}

test "setting off at any moment of a round leaves nothing of the old trip" {
  set_time_limit(120s)
  tab = open_game("ABC JKLMSTAQQ TXR", opponent: :computer(:bored))
  pick(tab, "AB")
  tab.click("Push")
  wait(each(100ms, 1500ms, 2500ms, 3200ms))
  set_off(tab)
  dealt = drawn(tab)
  always(() => tab.count(css(".tile")) == 23, () => wait(10s))
  expect drawn(tab) == dealt
  expect status(tab) == "Land a word on the middle! Tess, pick one or two tiles."
}

// If Ned pushes one tile, Tess can make CAT. If he pushes two, she can't.
test "the computer plays in the mood that was chosen" {
  set_time_limit(120s)
  (choice, tiles_pushed) =
    each(("Sweet computer", "1"), ("Sly computer", "2"), ("Bored computer", "1 2"))
  tab = open_game("ABC JKLMNOPQR XY")
  set_off(tab, choices: [choice])
  neds_turn = Record {
    ..saved_game(tab),
    left: "XX",
    row: "CATXXXXXX",
    right: "X",
    moves: [:one(0)],
  }

  var seen = Set<Int>()
  for _ in 0..16 {
    tab.store(:local, "game", json.encode(neds_turn))
    wait(4s)
    seen.add(saved_game(tab).moves[1].places().size)
  }

  expect [1, 2].filter(count => seen.has(count)).map(count => "{count}").join(" ") == tiles_pushed
}

test "each destination has its own length" {
  (place, turns) = each(("the pool", 12), ("Grandma's", 18), ("the seaside", 30))
  tab = open_game("ABC JKLMNOPQR XY")
  tab.click("New trip")
  expect not tab.is_visible("Setting off ends the trip that you're on.")
  expect tab.is_visible(css("label", text: "To {place} {turns} turns"))
  choose(tab, "To {place}")
  tab.click("Set off")
  expect tab.texts(css(".route p")) == ["Turn 1 of {turns} to {place}"]
  expect tab.count(css(".route .bend")) == turns / 3
}

test "the dialog opens on the last choices, and setting off again deals other tiles" {
  tab = open_game("ABC JKLMNOPQR XY")
  set_off(tab, choices: ["Sly computer", "To the pool"])
  first_deal = drawn(tab)
  tab.click("New trip")
  expect tab.texts(css("input:checked + span b")) == ["Sly computer", "To the pool"]
  tab.click("Set off")
  expect saved_game(tab).settings == Settings { opponent: :computer(:sly), destination: :pool }
  expect drawn(tab) != first_deal
}
