// Trips that older pages saved. Each is text as that page wrote it, and never comes from today's
// `Record`, since a change to that would change the text too, and go unnoticed.

import test_tabs { BrowserTab, css, wait }
import ./dictionary { Vocabulary, newest }
import ./driver {
  WayOn, add_words, count_in_help, headings, lines, listed_words, move_label, newest_count,
  open_quietly, pick, play, push, push_oldest, reaches, saved_game, scored_words, scores,
  start_next_trip, status, words_scored_by,
}
import ./record { Settings, read_record }
import ./seat { Side, parts_of, picture }

const old_save = `{"settings":{"opponent":$opponent,"destination":"grandma"},`
  + `"left":"$left","row":"$row","right":"$right",`
  + `"road":[$road],"pushes":[$pushes],"revealed":[]$last_fields}`

// Later pages wrote more fields at the end.
table OldPage       | last_fields: Str {
  before_list_names | ""
  before_reaches    | `,"word_list":"second"`
  before_third_list | `,"word_list":"second","has_reaches":true,"our_words":[]`
}

// The road is straight. The opponent and the pushes are given as they were saved.
fn open_old_trip(
  page: OldPage,
  seat: Str,
  turns: Int = 4,
  pushes: Str = "",
  opponent: Str = `"friend"`,
) -> BrowserTab {
  (left, row, right) = parts_of(seat)
  open_quietly(
    old_save
      .replace("$opponent", opponent)
      .replace("$left", left)
      .replace("$row", row)
      .replace("$right", right)
      .replace("$road", List.filled(turns, `"straight"`).join(","))
      .replace("$pushes", pushes)
      .replace("$last_fields", page.last_fields)
  )
}

test "a game that's already in someone's browser comes back turn for turn" {
  saved = `{"settings":{"opponent":{"computer":"sly"},"destination":"pool"},`
    + `"left":"ABC","row":"JKLMNOPQR","right":"XY",`
    + `"road":["straight",{"bend":"left"},{"bend":"right"}],`
    + `"pushes":[{"two":[2,0]},{"one":1}],"revealed":[0]}`
  record = read_record(saved) else panic("it's a playable game")
  trip = record.replay() else panic("it's a playable game")
  expect record.settings == Settings { opponent: :computer(:sly), destination: :pool }
  expect trip.turns.map(turn => picture(turn.seat)) == ["B CAJKLMNOP XYQR", "BCA JKLMNOPYX QR"]
  expect trip.bend() == :right
    and trip.vocabulary == Vocabulary { list: :first, words_at_deal: [] }
    and not trip.has_reaches
  expect Side.all.map(side => record.reveals_left(side)) == [2, 3]
}

test "a saved reach names its tile and then its place, both from 0" {
  saved = `{"settings":{"opponent":"friend","destination":"pool"},`
    + `"left":"ABC","row":"JKLMNOPQR","right":"XY","road":["straight"],`
    + `"pushes":[{"reach":[1,4]}],"word_list":"second","has_reaches":true}`
  expect read_record(saved)?.replay().map(trip => picture(trip.seat)) == "AC JKLMBOPQR XYN"
}

test "a saved game is scored by the added words that it was saved with" {
  saved = `{"settings":{"opponent":"friend","destination":"pool"},`
    + `"left":"GR","row":"AMPSBCDHL","right":"DG","road":["straight"],`
    + `"pushes":[{"two":[0,1]}],"word_list":"second","our_words":["GRAMPS"]}`
  expect read_record(saved)?.replay()?.used == ["GRAMPS"]
  expect read_record(saved.replace("GRAMPS", "NED"))?.replay()?.used == ["RAMPS"]
}

test "an old trip keeps its points for a misspelled word" with test_tabs {
  tab = open_old_trip(:before_list_names, "MIBCGOP SLEADEDCB DGLMNPT", pushes: `{"two":[0,1]}`)
  expect scores(tab) == ["9", "0"] and scored_words(tab) == ["MISLEADED 9"]
}

test "an old trip gains no longer word, even after another turn and a reload" with test_tabs {
  tab = open_old_trip(:before_list_names, "DOBCGIP NATEGLMCB DGLMNPT", pushes: `{"two":[0,1]}`)
  expect scores(tab) == ["3", "0"] and scored_words(tab) == ["ATE 3"]
  play(tab, "G")
  tab.reload()
  expect tab.is_visible("Turn 3 of 4")
  expect scores(tab) == ["3", "0"] and scored_words(tab) == ["ATE 3"]
}

test "an old trip that was only just dealt has the first list in its hint, lines and help"
    with test_tabs {
  tab = open_old_trip(:before_list_names, "HBCDGIP EROCLMNGB DGLMNPT")
  tab.click("Hint")
  expect status(tab) == "Psst, Tess: there's no word this turn, so push anything."
  pick(tab, "BH")
  expect status(tab) == "That lands no word on the middle, but you can still push."
  expect tab.count(css(".planner .scores")) == 0
  push(tab)
  expect scores(tab) == ["0", "0"]
  expect count_in_help(tab) == "7,978"
}

test "on an old trip, Show it lines up the first list's best word" with test_tabs {
  tab = open_old_trip(:before_list_names, "MIBCGOP SLEADEDCB DGLMNPT")
  tab.click("Hint")
  wait(1s)
  tab.click("Show it, 3 left")
  expect tab.texts(css(".planner .scores")).join("") == "MISLEADED"
}

test "on an old trip, the computer finds the first list's best word" with test_tabs {
  tab = open_old_trip(:before_list_names, "BC GMISLEADG SDE", opponent: `{"computer":"bored"}`)
  play(tab, "B")
  wait(5s)
  expect words_scored_by(tab, "right") == ["MISLEADED 9"]
}

// The figures are those that the page showed when it saved this. LITE would make it a tie.
test "an old trip that's finished keeps its words, its winner and the words that got away"
    with test_tabs {
  tab = open_quietly(
    `{"settings":{"opponent":"friend","destination":"seaside"},`
      + `"left":"OCOTSRN","row":"LADITERER","right":"TSPLEPE",`
      + `"road":["straight","straight","straight",{"bend":"left"},{"bend":"right"},"straight",`
      + `"straight",{"bend":"left"},{"bend":"right"},"straight","straight","straight",`
      + `"straight","straight","straight",{"bend":"left"},{"bend":"right"},"straight",`
      + `"straight","straight",{"bend":"right"},{"bend":"left"},"straight","straight",`
      + `"straight","straight","straight","straight",{"bend":"right"},{"bend":"left"}],`
      + `"pushes":[{"two":[5,1]},{"two":[1,4]},{"one":0},{"two":[4,6]},{"two":[0,4]},`
      + `{"two":[6,0]},{"one":2},{"one":0},{"one":2},{"two":[5,1]},{"two":[4,7]},{"two":[4,6]},`
      + `{"one":0},{"two":[4,2]},{"two":[0,5]},{"one":5},{"two":[3,8]},{"one":0},{"two":[2,6]},`
      + `{"one":6},{"two":[4,6]},{"two":[0,4]},{"one":0},{"one":5},{"two":[5,1]},{"one":5},`
      + `{"two":[3,5]},{"one":0},{"two":[0,4]},{"two":[11,8]}],"revealed":[]}`
  )
  wait(2s)
  expect headings(tab) == ["Tess wins, 32 to 30."]
  expect tab.texts(css(".made"))
    == ["CLAD, LOITERS, LITERS, LIT, DOOR, DONOR, DON", "TERSE, TERSER, ERST, LITER, TEPEE, LITRE"]
  expect tab.texts(css(".missed")) == ["LAD (turn 3)", "STEEL (turn 8)"]
}

test "a trip that began with the second list keeps GASMANS, saved before its push or after"
    with test_tabs {
  is_pushed = each(false, true)
  pushes = if is_pushed { `{"one":2}` } else { "" }
  tab = open_old_trip(:before_third_list, "BDGHLNR ASMANSBCD DGLMNPT", pushes: pushes)
  if not is_pushed { play(tab, "G") }
  tab.reload()
  expect scores(tab) == ["7", "0"] and scored_words(tab) == ["GASMANS 7"]
  expect count_in_help(tab) == "17,469"
}

test "a word that only a newer list has can't be added, and doesn't score" with test_tabs {
  tab = open_old_trip(:before_third_list, "BDGHLNT REATENBCD DGLMNPT", turns: 12)
  tab.click("How to play")
  add_words(tab, ["threaten"])
  expect tab.is_visible("The game already knows that word.") and listed_words(tab) == []
  tab.click("Got it")
  play(tab, "TH")
  expect scored_words(tab) == ["THREAT 6"] and scores(tab) == ["6", "0"]
}

test "the trip after an old one has the newest list, however it's begun" with test_tabs {
  tab = open_old_trip(
    :before_list_names,
    "HBCDGIP EROCLMNGB DGLMNPT",
    pushes: `{"one":0},{"one":0},{"one":0},{"one":0}`,
  )
  wait(3s)
  start_next_trip(tab, WayOn.all[each(0..WayOn.all.size)])
  expect saved_game(tab).word_list == newest
  expect count_in_help(tab) == newest_count()
}

test "a trip that began before reaches offers none" with test_tabs {
  tab = open_old_trip(:before_reaches, "ABCDGHM GCPLGNETB DGLMNPT", turns: 12)
  expect reaches(tab) == ["No reaches", "No reaches"] and tab.count(css(".place")) == 0
  tab.click("Hint")
  expect status(tab) == "Psst, Tess: there's no word this turn, so push anything."
  pick(tab, "A")
  expect tab.texts(css(".caption")) == ["How the row will read after one tile or two"]
  tab.press("5")
  expect move_label(tab) == "Push" and lines(tab) == ["AGCPLGNET", "A?GCPLGNE"]
  expect status(tab) == "This trip began without reaches. A new trip has them."
  tab.click("How to play")
  expect tab.has_text(css("dialog"), "This trip began without reaches.")
  expect not tab.has_text(css("dialog"), "Or reach over")
}

// Ned has the A, so a reach would score PLANET on his first turn.
test "a trip that began before reaches has none to its end, and the next trip has them"
    with test_tabs {
  set_time_limit(120s)
  tab = open_old_trip(
    :before_reaches,
    "BCDGHM GCPLGNETB ADGLMNPT",
    turns: 12,
    opponent: `{"computer":"bored"}`,
  )
  for _ in 0..6 {
    expect reaches(tab) == ["No reaches", "No reaches"]
    push_oldest(tab)
    wait(3s)
    tab.reload()
  }

  wait(3s)
  expect saved_game(tab).moves.size == 12 and not saved_game(tab).moves.any(move => move.is_reach())
  expect not tab.has_text(css("dialog"), "by a reach")
  start_next_trip(tab, WayOn.all[each(0..WayOn.all.size)])
  expect reaches(tab) == ["Reach ready", "Reach ready"]
}
