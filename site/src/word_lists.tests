// A new trip has the newest word list, and a trip keeps the list that it began with, to its end.

import test_tabs { BrowserTab, css, wait }
import ./computer { Mood }
import ./dictionary { WordList, newest }
import ./driver {
  WayOn, count_in_help, letters_in, newest_count, open_game, open_quietly, open_trip, pick, play,
  push, saved_game, scored_words, scores, start_next_trip, status, words_scored_by,
}
import ./seat { parts_of }

with test_tabs

// Opens a game as the page saved it before a game named its list.
fn open_old_game(picture: Str, pushes: Str = "", opponent: Str = `"friend"`) -> BrowserTab {
  (left, row, right) = parts_of(picture)
  open_quietly(
    `{"settings":{"opponent":`
      + opponent
      + `,"destination":"grandma"},`
      + `"left":"`
      + left
      + `","row":"`
      + row
      + `","right":"`
      + right
      + `",`
      + `"road":["straight","straight","straight","straight"],`
      + `"pushes":[`
      + pushes
      + `],"revealed":[]}`
  )
}

test "on a new trip, Hint knows of HERO, and it scores" {
  tab = open_game("HBCDGIP EROCLMNGB DGLMNPT")
  tab.click("Hint")
  expect status(tab) == "Psst, Tess: a push makes a word of 4 letters, but a reach makes 5."
  play(tab, "BH")
  expect letters_in(tab, "row") == "BHEROCLMN" and scored_words(tab) == ["HERO 4"]
}

test "on a new trip, an everyday word scores in full and a misspelled one doesn't" {
  (seat, letters, word, score) = each(
    ("DOBCGIP NATEGLMCB DGLMNPT", "DO", "DONATE", "6"),
    ("TOBCDIP GETHERLMC BGLMNPT", "TO", "TOGETHER", "8"),
    ("MIBCGOP SLEADEDCB DGLMNPT", "MI", "MISLEAD", "7"),
  )
  tab = open_game(seat)
  play(tab, letters)
  expect scores(tab) == [score, "0"] and scored_words(tab) == ["{word} {score}"]
  tab.reload()
  expect scores(tab) == [score, "0"] and scored_words(tab) == ["{word} {score}"]
}

test "an old trip keeps its points for a misspelled word" {
  tab = open_old_game("MIBCGOP SLEADEDCB DGLMNPT", pushes: `{"two":[0,1]}`)
  expect scores(tab) == ["9", "0"] and scored_words(tab) == ["MISLEADED 9"]
}

test "an old trip gains no longer word, even after another turn and a reload" {
  tab = open_old_game("DOBCGIP NATEGLMCB DGLMNPT", pushes: `{"two":[0,1]}`)
  expect scores(tab) == ["3", "0"] and scored_words(tab) == ["ATE 3"]
  play(tab, "G")
  tab.reload()
  expect tab.is_visible("Turn 3 of 4")
  expect scores(tab) == ["3", "0"] and scored_words(tab) == ["ATE 3"]
}

test "an old trip that was only just dealt has the first list in its hint, lines and help" {
  tab = open_old_game("HBCDGIP EROCLMNGB DGLMNPT")
  tab.click("Hint")
  expect status(tab) == "Psst, Tess: there's no word this turn, so push anything."
  pick(tab, "BH")
  expect status(tab) == "That lands no word on the middle, but you can still push."
  expect tab.count(css(".planner .scores")) == 0
  push(tab)
  expect scores(tab) == ["0", "0"]
  expect count_in_help(tab) == "7,978"
}

test "on an old trip, Show it lines up the first list's best word" {
  tab = open_old_game("MIBCGOP SLEADEDCB DGLMNPT")
  tab.click("Hint")
  wait(1s)
  tab.click("Show it, 3 left")
  expect tab.texts(css(".planner .scores")).join("") == "MISLEADED"
}

test "on an old trip, the computer finds the first list's best word" {
  tab = open_old_game("BC GMISLEADG SDE", opponent: `{"computer":"bored"}`)
  play(tab, "B")
  wait(5s)
  expect words_scored_by(tab, "right") == ["MISLEADED 9"]
}

// The figures are those that the page showed when it saved this. LITE would make it a tie.
test "an old trip that's finished keeps its words, its winner and the words that got away" {
  tab = open_quietly(
    `{"settings":{"opponent":"friend","destination":"seaside"},`
      + `"left":"OCOTSRN","row":"LADITERER","right":"TSPLEPE",`
      + `"road":["straight","straight","straight",{"bend":"left"},{"bend":"right"},"straight",`
      + `"straight",{"bend":"left"},{"bend":"right"},"straight","straight","straight",`
      + `"straight","straight","straight",{"bend":"left"},{"bend":"right"},"straight",`
      + `"straight","straight",{"bend":"right"},{"bend":"left"},"straight","straight",`
      + `"straight","straight","straight","straight",{"bend":"right"},{"bend":"left"}],`
      + `"pushes":[{"two":[5,1]},{"two":[1,4]},{"one":0},{"two":[4,6]},{"two":[0,4]},`
      + `{"two":[6,0]},{"one":2},{"one":0},{"one":2},{"two":[5,1]},{"two":[4,7]},{"two":[4,6]},`
      + `{"one":0},{"two":[4,2]},{"two":[0,5]},{"one":5},{"two":[3,8]},{"one":0},{"two":[2,6]},`
      + `{"one":6},{"two":[4,6]},{"two":[0,4]},{"one":0},{"one":5},{"two":[5,1]},{"one":5},`
      + `{"two":[3,5]},{"one":0},{"two":[0,4]},{"two":[11,8]}],"revealed":[]}`
  )
  wait(2s)
  expect tab.texts(css("dialog h2")) == ["Tess wins, 32 to 30."]
  expect tab.texts(css(".made"))
    == ["CLAD, LOITERS, LITERS, LIT, DOOR, DONOR, DON", "TERSE, TERSER, ERST, LITER, TEPEE, LITRE"]
  expect tab.texts(css(".missed")) == ["LAD (turn 3)", "STEEL (turn 8)"]
}

test "a trip that began with the second list keeps GASMANS, saved before its push or after" {
  is_pushed = each(false, true)
  tab = open_quietly(
    `{"settings":{"opponent":"friend","destination":"pool"},`
      + `"left":"BDGHLNR","row":"ASMANSBCD","right":"DGLMNPT",`
      + `"road":["straight","straight","straight","straight"],"pushes":[`
      + (if is_pushed { `{"one":2}` } else { "" })
      + `],"revealed":[],"word_list":"second","has_reaches":true,"our_words":[]}`
  )
  if not is_pushed { play(tab, "G") }
  tab.reload()
  expect scores(tab) == ["7", "0"] and scored_words(tab) == ["GASMANS 7"]
  expect count_in_help(tab) == "17,469"
}

test "the trip after an old one has the newest list, however it's begun" {
  tab = open_old_game(
    "HBCDGIP EROCLMNGB DGLMNPT",
    pushes: `{"one":0},{"one":0},{"one":0},{"one":0}`,
  )
  wait(3s)
  start_next_trip(tab, WayOn.all[each(0..WayOn.all.size)])
  expect saved_game(tab).word_list == newest
  expect count_in_help(tab) == newest_count()
}

test "a first visit has the newest list" {
  expect saved_game(open_quietly(none)).word_list == newest
}

test "on a new trip, the computer finds the new list's best word" {
  (seat, word) = each(("BC GMISLEADG SDE", "MISLEADS 8"), ("BC GGGGDONAG BET", "DONATE 6"))
  tab = open_game(seat, opponent: :computer(:bored))
  play(tab, "B")
  wait(5s)
  expect words_scored_by(tab, "right") == [word]
}

test "a word got away only if it's in the trip's own list" {
  list = WordList.all[each(0..WordList.all.size)]
  tab = open_game(
    "HBCDGIP EROCLMNGB DGLMNPT",
    road: [:straight],
    word_list: list,
    has_reaches: false,
  )
  play(tab, "C")
  wait(2s)
  expect tab.texts(css(".missed")).join("") == if list == :first { "" } else { "HERO (turn 1)" }
}

test "on a new trip, GASMAN's plural is GASMEN, and THREATEN is a word" {
  (seat, letters, word) = each(
    ("BDGHLNR ASMANSBCD DGLMNPT", "G", "GASMAN"),
    ("BDGHLNR ASMENBCDH DGLMNPT", "G", "GASMEN"),
    ("BDGHLNT REATENBCD DGLMNPT", "TH", "THREATEN"),
  )
  tab = open_trip(seat)
  tab.click("Hint")
  expect status(tab) == "Psst, Tess: you can make a word of {word.size} letters."
  play(tab, letters)
  expect scored_words(tab) == ["{word} {word.size}"] and scores(tab) == ["{word.size}", "0"]
}

test "on a new trip, the computer doesn't play GASMANS in any mood" {
  tab = open_trip("BDHLMNR CGASMANDB DGLSNPT", opponent: :computer(Mood.all[each(0..3)]))
  play(tab, "B")
  wait(5s)
  expect scored_words(tab) == ["GASMAN 6", "STAND 5"] and scores(tab) == ["6", "5"]
  expect letters_in(tab, "row") == "BCGASTAND"
}
