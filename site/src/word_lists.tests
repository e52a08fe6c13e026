// A new trip plays by the newest word list. old_saves.tests has the trips that began with another.

import test_tabs { css, wait }
import ./computer { Mood }
import ./dictionary { WordList, newest }
import ./driver {
  letters_in, open_game, open_quietly, open_trip, play, saved_game, scored_words, scores, status,
  words_scored_by,
}

with test_tabs

test "on a new trip, Hint knows of HERO, and it scores" {
  tab = open_game("HBCDGIP EROCLMNGB DGLMNPT")
  tab.click("Hint")
  expect status(tab) == "Psst, Tess: a push makes a word of 4 letters, but a reach makes 5."
  play(tab, "BH")
  expect letters_in(tab, "row") == "BHEROCLMN" and scored_words(tab) == ["HERO 4"]
}

test "on a new trip, an everyday word scores in full and a misspelled one doesn't" {
  (seat, letters, word, score) = each(
    ("DOBCGIP NATEGLMCB DGLMNPT", "DO", "DONATE", "6"),
    ("TOBCDIP GETHERLMC BGLMNPT", "TO", "TOGETHER", "8"),
    ("MIBCGOP SLEADEDCB DGLMNPT", "MI", "MISLEAD", "7"),
  )
  tab = open_game(seat)
  play(tab, letters)
  expect scores(tab) == [score, "0"] and scored_words(tab) == ["{word} {score}"]
  tab.reload()
  expect scores(tab) == [score, "0"] and scored_words(tab) == ["{word} {score}"]
}

test "a first visit has the newest list" {
  expect saved_game(open_quietly(none)).word_list == newest
}

test "on a new trip, the computer finds the new list's best word" {
  (seat, word) = each(("BC GMISLEADG SDE", "MISLEADS 8"), ("BC GGGGDONAG BET", "DONATE 6"))
  tab = open_game(seat, opponent: :computer(:bored))
  play(tab, "B")
  wait(5s)
  expect words_scored_by(tab, "right") == [word]
}

test "a word got away only if it's in the trip's own list" {
  list = WordList.all[each(0..WordList.all.size)]
  tab = open_game(
    "HBCDGIP EROCLMNGB DGLMNPT",
    road: [:straight],
    word_list: list,
    has_reaches: false,
  )
  play(tab, "C")
  wait(2s)
  expect tab.texts(css(".missed")).join("") == if list == :first { "" } else { "HERO (turn 1)" }
}

test "on a new trip, GASMAN's plural is GASMEN, and THREATEN is a word" {
  (seat, letters, word) = each(
    ("BDGHLNR ASMANSBCD DGLMNPT", "G", "GASMAN"),
    ("BDGHLNR ASMENBCDH DGLMNPT", "G", "GASMEN"),
    ("BDGHLNT REATENBCD DGLMNPT", "TH", "THREATEN"),
  )
  tab = open_trip(seat)
  tab.click("Hint")
  expect status(tab) == "Psst, Tess: you can make a word of {word.size} letters."
  play(tab, letters)
  expect scored_words(tab) == ["{word} {word.size}"] and scores(tab) == ["{word.size}", "0"]
}

test "on a new trip, the computer doesn't play GASMANS in any mood" {
  tab = open_trip("BDHLMNR CGASMANDB DGLSNPT", opponent: :computer(Mood.all[each(0..3)]))
  play(tab, "B")
  wait(5s)
  expect scored_words(tab) == ["GASMAN 6", "STAND 5"] and scores(tab) == ["6", "5"]
  expect letters_in(tab, "row") == "BCGASTAND"
}
