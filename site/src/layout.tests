// What fits in each size of window, as Chromium lays it out. car.tests has where each tile is
// drawn.

import json
import test_tabs { BoundingBox, BrowserTab, css, wait }
import ./driver {
  drawn, gramps_seat, is_within, letters_in, lines, open_game, open_quietly, open_trip, pick, play,
  push, reaches, row_place, scores, socket, status, window,
}
import ./record { Record, Settings }
import ./trip { Stretch }

with test_tabs

// These are the corners of all the windows under 320 high that README.md promises, and one between.
const short_phones: List<(Int, Int)> = [(568, 232), (999, 232), (568, 319), (999, 319), (667, 264)]

// The last two of these are a small phone, and one whose browser has drawn its own bars.
const taller_phones: List<(Int, Int)> = [(800, 380), (667, 375), (932, 430), (568, 320), (667, 320)]

fn each_of(sizes: [(Int, Int)]) -> (Int, Int) { sizes[each(0..sizes.size)] }
fn each_sideways_phone() -> (Int, Int) { each_of(taller_phones + short_phones) }

// The parts of the page that every turn needs.
const parts: List<Text> = [
  ".tile[data-area=row][data-place='0']",
  ".tile[data-area=row][data-place='8']",
  ".planner",
  ".lap.left",
  ".lap.right",
  ".major",
  ".minor:last-child",
  ".tag.left",
  ".tag.right",
  ".reach.left",
  ".reach.right",
  ".commentary",
]

// These would be wider than their boxes if their words had no room.
const worded_parts: List<Text> = [
  "html",
  ".commentary",
  ".caption",
  ".major",
  ".minor:last-child",
  ".tag.right",
  ".reach.left",
  ".reach.right",
]

// All of a turn is in the window, no part of it covers another, and each has room for its words.
fn expect_turn_fits(tab: BrowserTab, area: BoundingBox) {
  // In the other layouts, the route and the header share a margin, and a bubble clears only the
  // sign's words.
  is_sideways_phone = area.height < area.width < 1000.0 and area.height < 500.0
  others: List<Text> = if is_sideways_phone { [".route", "header", ".sign"] } else { [".sign p"] }
  targets = parts
    + (others + [".minor:nth-child(2)", ".bubble"]).filter(target => tab.count(css(target)) > 0)
  boxes = targets.map(target => (target, tab.bounding_box(css(target))))
  expect boxes.filter(((_, box)) => not is_within(box, area)) == []
  expect overlapping(boxes) == []
  expect tab.bounding_boxes(css(".tile")).all(tile => is_within(tile, area))

  expect worded_parts.filter(target => tab.overflows_horizontally(css(target))) == []
  for (words, holder) in [(".commentary span", ".commentary"), (".sign p", ".sign")] {
    if tab.count(css(holder)) == 0 { continue }
    expect is_within(tab.bounding_box(css(words)), tab.bounding_box(css(holder)))
  }

  // A caption that had wrapped would be taller than the line below it.
  expect tab.bounding_box(css(".caption")).height < tab.bounding_box(css(".caption + .line")).height
}

fn overlapping(boxes: [(Text, BoundingBox)]) -> List<(Text, Text)> {
  var pairs = List<(Text, Text)>()
  for later, (target, box) in boxes {
    for (other, other_box) in boxes[..later] {
      if box.overlaps(other_box) { pairs.push((other, target)) }
    }
  }

  pairs
}

test "a turn can be played by tapping, with all of it in view before and after" {
  set_time_limit(120s)
  (width, height) = each((800, 380), (667, 375))
  tab = open_game("HBCDGIP EROCLMNGB DGLMNPT")
  tab.resize(width, height)
  wait(1s)
  expect_turn_fits(tab, window(width, height))
  car = tab.bounding_box(css(".car"))

  for target in [socket("left", "B"), socket("left", "H"), "Push"] { tab.tap(target) }

  wait(2s)
  expect letters_in(tab, "row") == "BHEROCLMN" and scores(tab) == ["4", "0"]
  expect_turn_fits(tab, window(width, height))
  expect tab.bounding_box(css(".car")) == car
}

test "a short phone shows a whole turn, with every tile of both laps, and it can be played" {
  set_time_limit(240s)
  (width, height) = each((568, 232), (568, 260), (667, 264))
  seat = each(gramps_seat, "BDGHLNRABCDE AMPSBCDHL PT")
  tab = open_game(seat, road: [:straight, :bend(:left)])
  tab.resize(width, height)
  wait(1s)
  expect_turn_fits(tab, window(width, height))

  for target in [socket("left", "G"), socket("left", "R"), "Push"] { tab.tap(target) }

  wait(2s)
  expect status(tab) == "Tess scored 5 for RAMPS. Ned, pick one or two tiles."
  expect scores(tab) == ["5", "0"] and tab.is_visible(css(".sign"))
  expect_turn_fits(tab, window(width, height))
}

test "on any phone held sideways, each stage of a turn fits with nothing overlapping" {
  set_time_limit(240s)
  (width, height) = each_sideways_phone()
  tab = open_game("ERBCDGH STORINGLM ACDEIPT", road: List.filled(30, :bend(:right)))
  tab.resize(width, height)
  wait(1s)
  expect tab.is_visible(css(".sign"))
  expect_turn_fits(tab, window(width, height))
  tab.click("Hint")
  expect_turn_fits(tab, window(width, height))
  pick(tab, "D")
  wait(1s)
  expect_turn_fits(tab, window(width, height))
  pick(tab, "E")
  wait(1s)
  expect_turn_fits(tab, window(width, height))
  push(tab)
  wait(600ms)
  expect tab.is_visible(css(".bubble"))
  expect_turn_fits(tab, window(width, height))
}

test "on any phone held sideways, a tile is easy to tap, however the laps are shared" {
  set_time_limit(240s)
  (width, height) = each_sideways_phone()
  seat = each("HBCDGIPDGLMNP EROCLMNGB T", "T EROCLMNGB HBCDGIPDGLMNP", "HBCDGIPDGLMNPT EROCLMNGB ")
  tab = open_game(seat, opponent: :computer(:bored))
  tab.resize(width, height)
  wait(1s)
  expect_turn_fits(tab, window(width, height))

  // A fingertip needs 44 pixels. The smaller windows only have room for less.
  least = if height >= 375 { 44.0 } else if height >= 320 { 36.0 } else { 28.0 }
  for target in [".major", ".minor:last-child"] {
    expect tab.bounding_box(css(target)).height >= least
  }

  for side in ["left", "right"] {
    lap = tab.bounding_box(css(".lap.{side}"))
    for place in 0..tab.count(css(".lap.{side} .socket")) {
      button = tab.bounding_box(css(".lap.{side} .socket:nth-child({place + 1})"))
      expect button.width >= least and button.height >= least and is_within(button, lap)
      expect is_within(
        tab.bounding_box(css(".tile[data-area={side}][data-place='{place}']")),
        button,
      )
    }
  }
}

test "a reach can be played by tapping on a small phone, either way up, with no scrolling" {
  set_time_limit(120s)
  (width, height) = each((320, 640), (667, 375))
  tab = open_trip("HBCDGIP EROCLMNGB DGLMNPT")
  tab.resize(width, height)
  wait(1s)
  car = tab.bounding_box(css(".car"))
  for (target, line) in [
    (socket("left", "I"), "IEROCLMNG"),
    (row_place(6), "EROCLINGB"),
    (row_place(6), "IEROCLMNG"),
    (row_place(6), "EROCLINGB"),
  ] {
    tab.tap(target)
    wait(1s)
    expect lines(tab)[0] == line
    expect_turn_fits(tab, window(width, height))
  }

  tab.tap("Reach over")
  wait(2s)
  expect drawn(tab) == "HBCDGP EROCLINGB DGLMNPTM" and scores(tab) == ["5", "0"]
  expect_turn_fits(tab, window(width, height))
  expect tab.bounding_box(css(".car")) == car
}

// This has the longest news and labels: a word of nine letters, and a reach that comes on turn 13.
test "in any window, each stage of a reach fits with nothing overlapping" {
  set_time_limit(240s)
  (width, height) = each_of(
    short_phones + [(568, 320), (667, 375), (932, 430), (320, 640), (750, 700), (1280, 800)]
  )
  tab = open_quietly(json.encode(Record {
    settings: Settings { opponent: :friend },
    left: "BCDRT",
    row: "ESPORINGB",
    right: "BBBA",
    road: List.filled(6, Stretch.straight) + List.filled(12, Stretch.bend(:right)),
    moves: List.filled(6, :one(0)),
    has_reaches: true,
  }))

  tab.resize(width, height)
  for step in ["Hint", "Show it, 3 left", row_place(9), row_place(9), row_place(3), "Reach over"] {
    tab.click(step)
    wait(if step == "Reach over" { 2400ms } else { 600ms })
    expect_turn_fits(tab, window(width, height))
  }

  expect status(tab) == "Tess reached over and scored 9 for RESTORING. Ned, pick one or two tiles."
  expect reaches(tab)[0] == "Next reach: turn 13"
}

test "an upright phone and a wide screen keep their title and scenery, even in a short window" {
  (width, height) = each((375, 667), (320, 470), (1280, 450), (900, 600))
  tab = open_game("HBCDGIP EROCLMNGB DGLMNPT")
  tab.resize(width, height)
  expect tab.bounding_box(css("h1")).y < tab.bounding_box(css(".route")).y
  expect tab.is_visible(css(".window"))
}

test "on a short phone, the help opens at its top" {
  tab = open_game("ABC JKLMNOPQR XY")
  tab.resize(375, 553)
  tab.click("How to play")
  wait(1s)
  expect tab.bounding_box(css("dialog h2")).y >= tab.bounding_box(css("dialog")).y
}

test "every dialog opens with its heading in sight, however short the window" {
  set_time_limit(120s)
  opener: Str? = each("How to play", "New trip", none)
  (width, height) = each((320, 470), (568, 260))
  tab = open_game("STQ ARTJDOGKL XY", road: [:straight])
  if opener is none { play(tab, "Q") }
  tab.resize(width, height)
  if opener is some(label) { tab.click(label) }
  wait(2s)
  (heading, box) = (tab.bounding_box(css("dialog h2")), tab.bounding_box(css("dialog")))
  expect box.y <= heading.y and heading.y + heading.height <= box.y + box.height
}
