// While storage is full the game goes on, and what couldn't be saved waits until there's room.

import json
import random
import test_tabs { BrowserTab, open_tab, wait }
import ./driver {
  add_in_help, add_words, count_in_help, drawn, finish_trip, gramps_seat, headings, newest_count,
  open_game, open_trip, open_with_words, play, push_oldest, remove_in_help, saved_game, scores,
  set_off, words_in_help,
}
import ./our_words { OurWords, thirty_words, words_of }
import ./trip { Stretch }

with test_tabs

const couldnt_save = "Your changes couldn't be saved on this device."

fn saved_words(tab: BrowserTab) -> List<Text> {
  json.try_decode<OurWords>(tab.stored(:unsent, "our_words") else "")?.words else []
}

test "the game goes on when nothing can be saved" {
  tab = open_game("ABC JKLMNOPQR XY")
  tab.set_storage_full(true)
  play(tab, "CA")
  play(tab, "Y")
  expect drawn(tab) == "BC AJKLMNOPY XQR"
}

test "a new trip can start when nothing can be saved, and is saved once there's room" {
  tab = open_game("ABC JKLMNOPQR XY")
  tab.set_storage_full(true)
  set_off(tab)
  wait(5s)
  push_oldest(tab)
  wait(5s)
  expect tab.is_visible("Turn 2 of 18")
  tab.set_storage_full(false)
  push_oldest(tab)
  wait(5s)
  tab.reload()
  expect tab.is_visible("Turn 3 of 18")
}

test "when nothing can be saved, the page says so, and keeps a word until there's room" {
  tab = open_game("ABC JKLMNOPQR XY")
  tab.click("How to play")
  tab.set_storage_full(true)
  add_words(tab, ["NED"])
  expect tab.is_visible(couldnt_save)
  tab.click("Got it")
  set_off(tab)
  expect count_in_help(tab) == newest_count(added: 1) and words_in_help(tab) == ["NED"]
  tab.set_storage_full(false)
  add_in_help(tab, ["TESS"])
  tab.reload()
  expect words_in_help(tab) == ["NED", "TESS"]
}

test "a word that was added while storage was full is saved with the next move or new trip" {
  tab = open_with_words([], gramps_seat)
  tab.set_storage_full(true)
  add_in_help(tab, ["GRANDMAMA"])
  expect tab.is_visible(couldnt_save)
  tab.set_storage_full(false)
  is_move = each(true, false)
  if is_move { play(tab, "GR") } else { set_off(tab) }
  expect not tab.is_visible(couldnt_save)
  tab.reload()
  expect scores(tab) == [if is_move { "5" } else { "0" }, "0"]
  expect words_in_help(tab) == ["GRANDMAMA"]
}

test "a waiting word is saved with a Show it, though the notice was dismissed" {
  tab = open_trip(gramps_seat)
  tab.set_storage_full(true)
  add_in_help(tab, ["GRANDMAMA"])
  tab.click("Dismiss")
  tab.set_storage_full(false)
  tab.click("Hint")
  wait(1s)
  tab.click("Show it, 3 left")
  tab.reload()
  expect words_in_help(tab) == ["GRANDMAMA"] and saved_game(tab).moves.is_empty()
  tab.click("Hint")
  expect tab.is_visible("Show it, 2 left")
}

test "a waiting word is saved with Drive again, which still sits out its first second" {
  tab = open_trip(gramps_seat)
  finish_trip(tab)
  tab.click("See the seat")
  tab.set_storage_full(true)
  add_in_help(tab, ["NED"])
  tab.set_storage_full(false)
  tab.click("Result")
  wait(700ms)
  tab.click("Drive again")
  expect headings(tab) == ["Tess wins, 14 to 0."] and saved_game(tab).moves.size == 12
  wait(1s)
  tab.click("Drive again")
  expect tab.is_visible("Turn 1 of 12")
  tab.reload()
  expect words_in_help(tab) == ["NED"] and count_in_help(tab) == newest_count(added: 1)
}

test "a word that's waiting in two tabs is listed once in both when a move is saved" {
  tabs = [open_trip(gramps_seat), open_tab("/")]
  for tab in tabs { tab.set_storage_full(true) }

  add_in_help(tabs[0], ["NED"])
  add_in_help(tabs[1], ["NED", "TESS"])
  for tab in tabs { tab.set_storage_full(false) }

  play(tabs[0], "GR")
  for tab in tabs { expect words_in_help(tab) == ["NED", "TESS"] }

  expect not tabs[0].is_visible(couldnt_save)
  tabs[0].reload()
  expect words_in_help(tabs[0]) == ["NED", "TESS"]
}

test "a word that was removed while storage was full stays out once a move is saved" {
  tab = open_with_words(["NED", "TESS"], gramps_seat)
  tab.set_storage_full(true)
  remove_in_help(tab, "NED")
  tab.set_storage_full(false)
  play(tab, "GR")
  tab.reload()
  expect words_in_help(tab) == ["TESS"]
}

type Deed = change_word | move | set_off | fill_or_clear_storage

// Each tab has words of its own, since one can't see what the other couldn't save.
test "whenever either tab saves the game, every change to Our words so far is saved too" {
  set_time_limit(120s)
  tabs = [open_game(gramps_seat, road: List.filled(30, Stretch.straight)), open_tab("/")]
  names = [["DOSA", "NED"], ["GRAMPS", "TESS"]]
  var rng = random.new(each(0..10)), wanted = Set<Text>(), is_full = false
  for _ in 0..16 {
    which = rng.below(2)
    tab = tabs[which]
    game_before = tab.stored(:local, "game")
    match Deed.all[[0, 0, 0, 1, 1, 2, 3, 3][rng.below(8)]] {
      :change_word => {
        word = names[which][rng.below(2)]
        if wanted.has(word) {
          remove_in_help(tab, word)
          _ = wanted.swap_remove(word)
        } else {
          add_in_help(tab, [word])
          wanted.add(word)
        }
      }
      :move => push_oldest(tab)
      :set_off => set_off(tab)
      :fill_or_clear_storage => {
        is_full = not is_full
        for each in tabs { each.set_storage_full(is_full) }
      }
    }

    wait(1s)
    if tab.stored(:local, "game") != game_before {
      expect saved_words(tab) == wanted.keys().sorted()
    }
  }
}

test "a tab that's behind saves its word with its next move or trip, and undoes no other change" {
  tab = open_with_words(["NED"], gramps_seat)
  tab.set_storage_full(true)
  add_in_help(tab, ["GRANDMAMA"])
  tab.set_storage_full(false)
  tab.store(:unsent, "our_words", `{"words":["TESS"]}`, is_heard: false)
  is_move = each(true, false)
  if is_move { play(tab, "GR") } else { set_off(tab) }
  expect saved_words(tab) == ["GRANDMAMA", "TESS"] and not tab.is_visible(couldnt_save)
  expect saved_game(tab).words_at_deal == if is_move { ["NED"] } else { saved_words(tab) }
}

test "a word that was saved late stays out once another tab has removed it" {
  tab = open_with_words([], gramps_seat)
  tab.set_storage_full(true)
  add_in_help(tab, ["GRANDMAMA"])
  tab.set_storage_full(false)
  play(tab, "GR")
  remove_in_help(open_tab("/"), "GRANDMAMA")
  play(tab, "D")
  expect saved_words(tab) == [] and words_in_help(tab) == []
}

test "a change that was taken back while storage was full doesn't undo another tab's later one" {
  tab = open_with_words(["NED"], gramps_seat)
  tab.set_storage_full(true)
  add_in_help(tab, ["DOSA", "TESS"])
  remove_in_help(tab, "TESS")
  remove_in_help(tab, "NED")
  add_in_help(tab, ["NED"])
  tab.set_storage_full(false)
  tab.store(:unsent, "our_words", `{"words":["TESS"]}`)
  wait(1s)
  expect saved_words(tab) == ["DOSA", "TESS"] and words_in_help(tab) == ["DOSA", "TESS"]
}

test "a word that another tab has left no room for stays listed, and is saved once one is removed" {
  tab = open_with_words(["NED"], gramps_seat)
  tab.set_storage_full(true)
  add_in_help(tab, ["GRANDMAMA"])
  tab.set_storage_full(false)
  theirs = thirty_words()[1..] + ["NED"]
  tab.store(:unsent, "our_words", json.encode(words_of(theirs)))
  play(tab, "GR")
  expect saved_words(tab) == theirs and tab.is_visible(couldnt_save)
  expect words_in_help(tab) == ["GRANDMAMA", "NED"]
  remove_in_help(tab, "NED")
  expect saved_words(tab) == ["GRANDMAMA"] + thirty_words()[1..]
}

test "the words that a tab still lists outlast saved ones that can't be read, with a waiting one" {
  tab = open_with_words(["NED"], gramps_seat)
  tab.store(:unsent, "our_words", "from a newer version")
  set_off(tab)
  expect saved_game(tab).words_at_deal == ["NED"]
  tab.set_storage_full(true)
  add_in_help(tab, ["TESS"])
  tab.set_storage_full(false)
  push_oldest(tab)
  expect saved_words(tab) == ["NED", "TESS"]
}
