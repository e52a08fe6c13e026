// What's saved, and what happens when the game is open in more than one tab.

import json
import test_tabs { BrowserTab, css, open_tab, wait }
import ./dictionary { newest }
import ./driver {
  drawn, finish_trip, open_game, open_quietly, pick, pick_oldest, play, push, saved_game, scores,
  set_off,
}
import ./record { Record, Settings }

with test_tabs

type Deed = pick | push | hint | set_off

fn perform(tab: BrowserTab, deed: Deed) {
  match deed {
    :pick => pick_oldest(tab)
    :push => {
      if tab.is_disabled("Push") { perform(tab, :pick) }
      push(tab)
    }
    :hint => if tab.is_visible("Hint") { tab.click("Hint") }
    :set_off => set_off(tab)
  }

  wait(5s)
}

// The game as a player sees it: the tiles, the scores, the turn and the bends.
fn game_shown(tab: BrowserTab) -> (Text, List<Text>, List<Text>, List<Int>) {
  bends = List.filled_by(30, turn => tab.count(css(".route li:nth-child({turn + 1}) .bend")))
  (drawn(tab), scores(tab), tab.texts(css(".route p")), bends)
}

test "the first deal is still there after a reload" {
  tab = open_quietly(none)
  dealt = drawn(tab)
  tab.reload()
  expect drawn(tab) == dealt
}

test "the game carries on after a reload" {
  tab = open_game("ABC ZZZDOGZZZ XY")
  play(tab, "A")
  tab.reload()
  expect drawn(tab) == "BC AZZZDOGZZ XYZ"
  expect scores(tab) == ["3", "0"]
}

test "a push in one tab clears the picks in another" {
  tab = open_game("ABC JKLMNOPQR XY")
  other = open_tab("/")
  pick(other, "B")
  play(tab, "CA")
  expect drawn(other) == "B CAJKLMNOP XYQR"
  expect other.is_disabled("Push")
}

test "a push for a turn that another tab has just played is dropped" {
  tab = open_game("ABC JKLMNOPQR XY")
  before = tab.stored(:local, "game") else ""
  play(tab, "A")
  after = tab.stored(:local, "game")
  tab.store(:local, "game", before)
  pick(tab, "CB")
  tab.store(:local, "game", after, is_heard: false)
  push(tab)
  expect drawn(tab) == "BC AJKLMNOPQ XYR"
}

test "whatever is done from a first visit on, another tab and a reload show the same game" {
  set_time_limit(120s)
  tab = open_quietly(none)
  for _ in 0..each(0..3) { perform(tab, Deed.all[each(0..Deed.all.size)]) }

  shown = game_shown(tab)
  expect game_shown(open_tab("/")) == shown
  tab.reload()
  expect game_shown(tab) == shown
}

test "a game that names a word list which the page doesn't have is one that it can't read" {
  known = json.encode(saved_game(open_game("ABC JKLMNOPQR XY", word_list: :first)))
  unknown = known.replace(`"word_list":"first"`, `"word_list":"hundredth"`)
  tab = open_quietly(unknown)
  wait(5s)
  expect tab.count(css(".tile")) == 23 and tab.stored(:local, "game") == unknown
  perform(tab, :push)
  expect tab.stored(:local, "game.unread") == unknown and saved_game(tab).word_list == newest
}

test "just opening the page leaves alone a saved game that it can't read" {
  tab = open_quietly("from a newer version")
  wait(5s)
  expect tab.stored(:local, "game") == "from a newer version"
}

// Another tab is a turn into a new trip, and this one was asleep and hasn't heard.
fn miss_a_new_trip(tab: BrowserTab) -> Text {
  other_trip = json.encode(Record {
    settings: Settings { opponent: :friend },
    left: "DEG",
    row: "RQPONMLKJ",
    right: "VW",
    road: [:straight, :straight, :straight],
    moves: [:one(0)],
  })

  tab.store(:local, "game", other_trip, is_heard: false)
  other_trip
}

test "driving again from an old result doesn't wipe out the trip in another tab" {
  tab = open_game("ABC JKLMNOPQR XY", road: [:straight])
  finish_trip(tab)
  other_trip = miss_a_new_trip(tab)
  tab.click("Drive again")
  expect tab.stored(:local, "game") == other_trip
  expect drawn(tab) == "EG DRQPONMLK VWJ"
}

test "no button of a tab that's behind changes the saved game, on any screen" {
  set_time_limit(120s)
  screen = each("picked", "hinted", "thinking", "new trip", "result", "parked")
  tab = open_game("TQS ARTJKLMNO XY", road: [:straight, :straight], opponent: :computer(:bored))
  match screen {
    "picked" => pick(tab, "ST")
    "hinted" => tab.click("Hint")
    "thinking" => play(tab, "Q")
    "new trip" => tab.click("New trip")
    else => {
      play(tab, "Q")
      wait(5s)
      if screen == "parked" { tab.click("See the seat") }
    }
  }

  scope = if tab.count(css("dialog")) > 0 { "dialog" } else { ".controls" }
  buttons = tab.texts(css("{scope} button:enabled"))
  other_trip = miss_a_new_trip(tab)
  if not buttons.is_empty() {
    tab.click(css("{scope} button", text: buttons[each(0..buttons.size)]))
  }

  wait(5s)
  expect tab.stored(:local, "game") == other_trip
}

test "a tab that was behind warns of the trip under way, and sets off at the second press" {
  tab = open_game("ABC JKLMNOPQR XY")
  tab.click("New trip")
  _ = miss_a_new_trip(tab)
  tab.click("Set off")
  expect tab.is_visible("Setting off ends the trip that you're on.")
  wait(1s)
  tab.click("Set off")
  expect tab.is_visible("Turn 1 of 18") and tab.count(css("dialog")) == 0
}

test "a game can be played over a saved one that can't be read" {
  tab = open_quietly("from a newer version")
  perform(tab, :push)
  tab.reload()
  expect tab.is_visible("Turn 3 of 18")
  expect tab.stored(:local, "game.unread") == "from a newer version"
}
