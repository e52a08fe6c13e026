// A family's words in play. Each trip has those that were there when it was dealt.

import json
import random
import test_tabs { BrowserTab, css, open_tab, wait }
import ./computer { Mood }
import ./driver {
  add_in_help, add_words, count_in_help, drawn, finish_trip, letters_in, newest_count, open_game,
  open_quietly, pick, play, push, push_oldest, reach, remove_in_help, saved_game, scored_words,
  scores, set_off, status, words_in_help,
}
import ./our_words { OurWords, thirty_words, words_of }
import ./record { Opponent, Record, Settings }
import ./seat { parts_of }
import ./trip { Stretch }

with test_tabs

const gramps_seat = "BDGHLNR AMPSBCDHL DGLMNPT"
const couldnt_save = "Your changes couldn't be saved on this device."

fn saved_words(tab: BrowserTab) -> List<Text> {
  json.try_decode<OurWords>(tab.stored(:unsent, "our_words") else "")?.words else []
}

// Puts this seat and a straight road in place of those that the page dealt, and leaves the words.
fn redeal(tab: BrowserTab, picture: Str, opponent: Opponent = :friend) {
  (left, row, right) = parts_of(picture)
  settings = Settings { opponent, destination: :pool }
  road = List.filled(12, Stretch.straight)
  tab.store(:local, "game", json.encode(Record {
    ..saved_game(tab),
    settings,
    left,
    row,
    right,
    road,
  }))
}

fn open_with(words: [Text], picture: Str, opponent: Opponent = :friend) -> BrowserTab {
  tab = open_game("ABC JKLMNOPQR XY")
  add_in_help(tab, words)
  set_off(tab)
  redeal(tab, picture, opponent: opponent)
  tab
}

test "with no words added, GR scores for RAMPS" {
  tab = open_with([], gramps_seat)
  tab.click("Hint")
  expect status(tab) == "Psst, Tess: you can make a word of 5 letters."
  play(tab, "GR")
  expect scores(tab) == ["5", "0"] and scored_words(tab) == ["RAMPS 5"]
}

test "an added word is hinted, shown and marked, and scores once" {
  tab = open_with(["GRAMPS"], gramps_seat)
  tab.click("Hint")
  expect status(tab) == "Psst, Tess: you can make a word of 6 letters."
  wait(1s)
  tab.click("Show it, 3 left")
  expect tab.texts(css(".socket[aria-pressed=true]")) == ["G", "R"]
  expect tab.texts(css(".planner .scores")).join("") == "GRAMPS"
  push(tab)
  expect scores(tab) == ["6", "0"] and drawn(tab) == "BDHLN GRAMPSBCD DGLMNPTHL"
  play(tab, "D")
  expect scored_words(tab) == ["GRAMPS 6", "RAMPS 5"]
  tab.reload()
  expect scores(tab) == ["6", "5"]
}

test "the computer reaches for an added word, in every mood" {
  mood = Mood.all[each(0..3)]
  tab = open_with(["GRAMPS"], "BCDHLMN CGRTMPSBD DGLANPT", opponent: :computer(mood))
  play(tab, "B")
  wait(5s)
  expect scores(tab) == ["0", "6"] and scored_words(tab) == ["GRAMPS 6"]
  expect drawn(tab) == "CDHLMNT BCGRAMPSB DGLNPTD"
}

test "with no words added, the same reach scores for RAMPS" {
  tab = open_with([], "BCDHLMN CGRTMPSBD DGLANPT")
  play(tab, "B")
  reach(tab, "A", 5)
  expect scores(tab) == ["0", "5"] and scored_words(tab) == ["RAMPS 5"]
}

test "an added word can get away" {
  tab = open_with(["GRAMPS"], gramps_seat)
  play(tab, "D")
  expect scored_words(tab) == ["DAMPS 5"]
  finish_trip(tab)
  expect tab.texts(css(".result.left .missed"))[0].starts_with("GRAMPS (turn 1)")
}

test "only the spelling that was added counts" {
  has_plural = each(false, true)
  tab = open_with(
    if has_plural { ["DOSA", "DOSAS"] } else { ["DOSA"] },
    "BDGHLNO SASBCDHLM DGLMNPT",
  )
  play(tab, "DO")
  expect letters_in(tab, "row") == "DOSASBCDH"
  expect scored_words(tab).join("") == if has_plural { "DOSAS 5" } else { "" }
}

test "an added word that has scored is called out before it's pushed again" {
  tab = open_with(["NED"], "ABC ZZZNEDZZZ XY")
  play(tab, "A")
  pick(tab, "X")
  expect status(tab) == "NED has already scored on this trip."
}

test "the help counts a new trip's added words, and a removed one is unknown again" {
  tab = open_game("ABC JKLMNOPQR XY")
  add_in_help(tab, [" tess ", "Gramps", "NED"])
  tab.reload()
  expect count_in_help(tab) == newest_count() and words_in_help(tab) == ["GRAMPS", "NED", "TESS"]
  set_off(tab)
  expect count_in_help(tab) == newest_count(added: 3)
    and words_in_help(tab) == ["GRAMPS", "NED", "TESS"]
  remove_in_help(tab, "GRAMPS")
  set_off(tab)
  expect count_in_help(tab) == newest_count(added: 2) and words_in_help(tab) == ["NED", "TESS"]
  redeal(tab, gramps_seat)
  play(tab, "GR")
  expect scored_words(tab) == ["RAMPS 5"]
}

test "an added word that a newer list takes in is still listed, and is counted once" {
  tab = open_game(gramps_seat, word_list: :second)
  tab.store(:unsent, "our_words", `{"words":["NED","THREATEN"]}`)
  set_off(tab)
  tab.reload()
  expect count_in_help(tab) == newest_count(added: 1) and words_in_help(tab) == ["NED", "THREATEN"]
}

test "Drive again has the words that were added on the last trip" {
  tab = open_game("ABC JKLMNOPQR XY", road: [:straight], word_list: :first)
  add_in_help(tab, ["NED"])
  finish_trip(tab)
  tab.click("Drive again")
  expect count_in_help(tab) == newest_count(added: 1) and words_in_help(tab) == ["NED"]
}

test "adding a word changes nothing in the trip under way, before its first move or after" {
  tab = open_with([], gramps_seat)
  is_added_first = each(true, false)
  if is_added_first { add_in_help(tab, ["GRAMPS"]) }
  play(tab, "GR")
  if not is_added_first { add_in_help(tab, ["GRAMPS"]) }
  tab.reload()
  expect scored_words(tab) == ["RAMPS 5"]
  expect count_in_help(tab) == newest_count() and words_in_help(tab) == ["GRAMPS"]
}

test "a removed word keeps its points, and counts to the end of the trip" {
  tab = open_with(["GRAMPS"], gramps_seat)
  is_removed_first = each(true, false)
  if is_removed_first { remove_in_help(tab, "GRAMPS") }
  play(tab, "GR")
  if not is_removed_first { remove_in_help(tab, "GRAMPS") }
  tab.reload()
  expect scored_words(tab) == ["GRAMPS 6"]
  expect count_in_help(tab) == newest_count(added: 1) and words_in_help(tab) == []
}

test "Our words says that a change waits for a new trip, for just as long as it does" {
  pending = "This trip keeps the words that it began with. Press New trip to use these."
  tab = open_with(["NED"], gramps_seat)
  tab.click("How to play")
  expect not tab.is_visible(pending)
  tab.click("Remove NED")
  expect tab.is_visible(pending)
  add_words(tab, ["NED"])
  expect not tab.is_visible(pending)
}

test "the words outlast a game that's lost or can't be read, and the deal in its place has them" {
  tab = open_with(["NED"], gramps_seat)
  text: Str? = each("from a newer version", none)
  tab.store(:local, "game", text, is_heard: false)
  tab.reload()
  expect count_in_help(tab) == newest_count(added: 1) and words_in_help(tab) == ["NED"]
}

test "a tab that's behind sets off with the newest words" {
  tab = open_quietly(none)
  tab.store(:unsent, "our_words", `{"words":["NED"]}`, is_heard: false)
  set_off(tab)
  expect saved_game(tab).our_words == ["NED"]
}

test "a word that was added while storage was full is saved with the next move or new trip" {
  tab = open_with([], gramps_seat)
  tab.set_storage_full(true)
  add_in_help(tab, ["GRANDMAMA"])
  expect tab.is_visible(couldnt_save)
  tab.set_storage_full(false)
  is_move = each(true, false)
  if is_move { play(tab, "GR") } else { set_off(tab) }
  expect not tab.is_visible(couldnt_save)
  tab.reload()
  expect scores(tab) == [if is_move { "5" } else { "0" }, "0"]
  expect words_in_help(tab) == ["GRANDMAMA"]
}

test "a word that was removed while storage was full stays out once a move is saved" {
  tab = open_with(["NED", "TESS"], gramps_seat)
  tab.set_storage_full(true)
  remove_in_help(tab, "NED")
  tab.set_storage_full(false)
  play(tab, "GR")
  tab.reload()
  expect words_in_help(tab) == ["TESS"]
}

type Deed = change_word | move | set_off | fill_or_clear_storage

// Each tab has words of its own, since one can't see what the other couldn't save.
test "whenever either tab saves the game, every change to Our words so far is saved too" {
  set_time_limit(120s)
  tabs = [open_game(gramps_seat, road: List.filled(30, Stretch.straight)), open_tab("/")]
  names = [["DOSA", "NED"], ["GRAMPS", "TESS"]]
  var rng = random.new(each(0..10)), wanted = Set<Text>(), is_full = false
  for _ in 0..16 {
    which = rng.below(2)
    tab = tabs[which]
    game_before = tab.stored(:local, "game")
    match Deed.all[[0, 0, 0, 1, 1, 2, 3, 3][rng.below(8)]] {
      :change_word => {
        word = names[which][rng.below(2)]
        if wanted.has(word) {
          remove_in_help(tab, word)
          _ = wanted.swap_remove(word)
        } else {
          add_in_help(tab, [word])
          wanted.add(word)
        }
      }
      :move => push_oldest(tab)
      :set_off => set_off(tab)
      :fill_or_clear_storage => {
        is_full = not is_full
        for each in tabs { each.set_storage_full(is_full) }
      }
    }

    wait(1s)
    if tab.stored(:local, "game") != game_before {
      expect saved_words(tab) == wanted.keys().sorted()
    }
  }
}

test "a tab that's behind saves its word with its next move or trip, and undoes no other change" {
  tab = open_with(["NED"], gramps_seat)
  tab.set_storage_full(true)
  add_in_help(tab, ["GRANDMAMA"])
  tab.set_storage_full(false)
  tab.store(:unsent, "our_words", `{"words":["TESS"]}`, is_heard: false)
  is_move = each(true, false)
  if is_move { play(tab, "GR") } else { set_off(tab) }
  expect saved_words(tab) == ["GRANDMAMA", "TESS"] and not tab.is_visible(couldnt_save)
  expect saved_game(tab).our_words == if is_move { ["NED"] } else { saved_words(tab) }
}

test "a word that was saved late stays out once another tab has removed it" {
  tab = open_with([], gramps_seat)
  tab.set_storage_full(true)
  add_in_help(tab, ["GRANDMAMA"])
  tab.set_storage_full(false)
  play(tab, "GR")
  remove_in_help(open_tab("/"), "GRANDMAMA")
  play(tab, "D")
  expect saved_words(tab) == [] and words_in_help(tab) == []
}

test "a change that was taken back while storage was full doesn't undo another tab's later one" {
  tab = open_with(["NED"], gramps_seat)
  tab.set_storage_full(true)
  add_in_help(tab, ["DOSA", "TESS"])
  remove_in_help(tab, "TESS")
  remove_in_help(tab, "NED")
  add_in_help(tab, ["NED"])
  tab.set_storage_full(false)
  tab.store(:unsent, "our_words", `{"words":["TESS"]}`)
  wait(1s)
  expect saved_words(tab) == ["DOSA", "TESS"] and words_in_help(tab) == ["DOSA", "TESS"]
}

test "a word that another tab has left no room for stays listed, and is saved once one is removed" {
  tab = open_with(["NED"], gramps_seat)
  tab.set_storage_full(true)
  add_in_help(tab, ["GRANDMAMA"])
  tab.set_storage_full(false)
  theirs = thirty_words()[1..] + ["NED"]
  tab.store(:unsent, "our_words", json.encode(words_of(theirs)))
  play(tab, "GR")
  expect saved_words(tab) == theirs and tab.is_visible(couldnt_save)
  expect words_in_help(tab) == ["GRANDMAMA", "NED"]
  remove_in_help(tab, "NED")
  expect saved_words(tab) == ["GRANDMAMA"] + thirty_words()[1..]
}
