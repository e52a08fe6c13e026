// A family's words in play. Each trip has those that were there when it was dealt.

import test_tabs { css, wait }
import ./computer { Mood }
import ./driver {
  add_in_help, add_words, count_in_help, drawn, finish_trip, gramps_seat, letters_in, lines,
  newest_count, open_game, open_quietly, open_with_words, pick, play, press_all, push, push_oldest,
  reach, reaches, redeal, remove_in_help, saved_game, scored_words, scores, set_off, status,
  twelve_straight, words_in_help,
}
import ./trip { Stretch }

with test_tabs

test "with no words added, GR scores for RAMPS" {
  tab = open_with_words([], gramps_seat)
  tab.click("Hint")
  expect status(tab) == "Psst, Tess: you can make a word of 5 letters."
  play(tab, "GR")
  expect scores(tab) == ["5", "0"] and scored_words(tab) == ["RAMPS 5"]
}

test "an added word is hinted, shown and marked, and scores once" {
  tab = open_with_words(["GRAMPS"], gramps_seat)
  tab.click("Hint")
  expect status(tab) == "Psst, Tess: you can make a word of 6 letters."
  wait(1s)
  tab.click("Show it, 3 left")
  expect tab.texts(css(".socket[aria-pressed=true]")) == ["G", "R"]
  expect tab.texts(css(".planner .scores")).join("") == "GRAMPS"
  push(tab)
  expect scores(tab) == ["6", "0"] and drawn(tab) == "BDHLN GRAMPSBCD DGLMNPTHL"
  play(tab, "D")
  expect scored_words(tab) == ["GRAMPS 6", "RAMPS 5"]
  tab.reload()
  expect scores(tab) == ["6", "5"]
}

test "the computer reaches for an added word, in every mood" {
  mood = Mood.all[each(0..3)]
  tab = open_with_words(["GRAMPS"], "BCDHLMN CGRTMPSBD DGLANPT", opponent: :computer(mood))
  play(tab, "B")
  wait(5s)
  expect scores(tab) == ["0", "6"] and scored_words(tab) == ["GRAMPS 6"]
  expect drawn(tab) == "CDHLMNT BCGRAMPSB DGLNPTD"
}

test "with no words added, the same reach scores for RAMPS" {
  tab = open_with_words([], "BCDHLMN CGRTMPSBD DGLANPT")
  play(tab, "B")
  reach(tab, "A", 5)
  expect scores(tab) == ["0", "5"] and scored_words(tab) == ["RAMPS 5"]
}

test "a typed reach scores an added word on a turn with a bend" {
  seat = "BCDHLMN CGRTMPSBD DGLANPT"
  tab = open_with_words(["GRAMPS"], seat)
  redeal(tab, seat, road: [Stretch.straight, :bend(:left)] + twelve_straight[2..])
  press_all(tab, "b enter")
  wait(1s)
  press_all(tab, "a 5")
  expect lines(tab) == ["CGRAMPSBD"] and status(tab) == "Reach over to score 6 for GRAMPS!"
  tab.press("enter")
  wait(2s)
  expect drawn(tab) == "CDHLMNTB CGRAMPSBD GLNPTD" and scores(tab) == ["0", "6"]
  expect reaches(tab) == ["Reach ready", "Next reach: turn 7"]
}

test "a word that was taken out of the built-in list can be added, and scores" {
  tab = open_with_words(["gasmans"], "BDGHLNR ASMANSBCD DGLMNPT")
  expect count_in_help(tab) == newest_count(added: 1)
  play(tab, "G")
  push_oldest(tab)
  expect scored_words(tab) == ["GASMANS 7", "MANS 4"] and scores(tab) == ["7", "4"]
}

test "an added word can get away" {
  tab = open_with_words(["GRAMPS"], gramps_seat)
  play(tab, "D")
  expect scored_words(tab) == ["DAMPS 5"]
  finish_trip(tab)
  expect tab.texts(css(".result.left .missed"))[0].starts_with("GRAMPS (turn 1)")
}

test "only the spelling that was added counts" {
  has_plural = each(false, true)
  tab = open_with_words(
    if has_plural { ["DOSA", "DOSAS"] } else { ["DOSA"] },
    "BDGHLNO SASBCDHLM DGLMNPT",
  )
  play(tab, "DO")
  expect letters_in(tab, "row") == "DOSASBCDH"
  expect scored_words(tab).join("") == if has_plural { "DOSAS 5" } else { "" }
}

test "an added word that has scored is called out before it's pushed again" {
  tab = open_with_words(["NED"], "ABC ZZZNEDZZZ XY")
  play(tab, "A")
  pick(tab, "X")
  expect status(tab) == "NED has already scored on this trip."
}

test "the help counts a new trip's added words, and a removed one is unknown again" {
  tab = open_game("ABC JKLMNOPQR XY")
  add_in_help(tab, [" tess ", "Gramps", "NED"])
  tab.reload()
  expect count_in_help(tab) == newest_count() and words_in_help(tab) == ["GRAMPS", "NED", "TESS"]
  set_off(tab)
  expect count_in_help(tab) == newest_count(added: 3)
    and words_in_help(tab) == ["GRAMPS", "NED", "TESS"]
  remove_in_help(tab, "GRAMPS")
  set_off(tab)
  expect count_in_help(tab) == newest_count(added: 2) and words_in_help(tab) == ["NED", "TESS"]
  redeal(tab, gramps_seat)
  play(tab, "GR")
  expect scored_words(tab) == ["RAMPS 5"]
}

test "an added word that a newer list takes in is still listed, and is counted once" {
  tab = open_game(gramps_seat, word_list: :second)
  tab.store(:unsent, "our_words", `{"words":["NED","THREATEN"]}`)
  set_off(tab)
  tab.reload()
  expect count_in_help(tab) == newest_count(added: 1) and words_in_help(tab) == ["NED", "THREATEN"]
}

test "Drive again has the words that were added on the last trip" {
  tab = open_game("ABC JKLMNOPQR XY", road: [:straight], word_list: :first)
  add_in_help(tab, ["NED"])
  finish_trip(tab)
  tab.click("Drive again")
  expect count_in_help(tab) == newest_count(added: 1) and words_in_help(tab) == ["NED"]
}

test "adding a word changes nothing in the trip under way, before its first move or after" {
  tab = open_with_words([], gramps_seat)
  is_added_first = each(true, false)
  if is_added_first { add_in_help(tab, ["GRAMPS"]) }
  play(tab, "GR")
  if not is_added_first { add_in_help(tab, ["GRAMPS"]) }
  tab.reload()
  expect scored_words(tab) == ["RAMPS 5"]
  expect count_in_help(tab) == newest_count() and words_in_help(tab) == ["GRAMPS"]
}

test "a removed word keeps its points, and counts to the end of the trip" {
  tab = open_with_words(["GRAMPS"], gramps_seat)
  is_removed_first = each(true, false)
  if is_removed_first { remove_in_help(tab, "GRAMPS") }
  play(tab, "GR")
  if not is_removed_first { remove_in_help(tab, "GRAMPS") }
  tab.reload()
  expect scored_words(tab) == ["GRAMPS 6"]
  expect count_in_help(tab) == newest_count(added: 1) and words_in_help(tab) == []
}

test "Our words says that a change waits for a new trip, for just as long as it does" {
  pending = "This trip keeps the words that it began with. Press New trip to use these."
  tab = open_with_words(["NED"], gramps_seat)
  tab.click("How to play")
  expect not tab.is_visible(pending)
  tab.click("Remove NED")
  expect tab.is_visible(pending)
  add_words(tab, ["NED"])
  expect not tab.is_visible(pending)
}

test "the words outlast a game that's lost or can't be read, and the deal in its place has them" {
  tab = open_with_words(["NED"], gramps_seat)
  text: Str? = each("from a newer version", none)
  tab.store(:local, "game", text, is_heard: false)
  tab.reload()
  expect count_in_help(tab) == newest_count(added: 1) and words_in_help(tab) == ["NED"]
}

test "a tab that's behind sets off with the newest words" {
  tab = open_quietly(none)
  tab.store(:unsent, "our_words", `{"words":["NED"]}`, is_heard: false)
  set_off(tab)
  expect saved_game(tab).words_at_deal == ["NED"]
}
