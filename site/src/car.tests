// These measure the real layout, since the styles and not the code decide where a tile is drawn.

import test_tabs { BoundingBox, css, wait }
import ./driver { drawn, open_game, pick, row_place, socket }

with test_tabs

fn center(box: BoundingBox) -> (F64, F64) { (box.x + box.width / 2.0, box.y + box.height / 2.0) }

fn is_over(tile: BoundingBox, area: BoundingBox) -> Bool {
  (x, y) = center(tile)
  area.x < x < area.x + area.width and area.y < y < area.y + area.height
}

test "each tile lies on its own button, and the fifth of the row on the middle seat" {
  set_time_limit(120s)
  (left, right) = each(("ABCDEFG", "HISTUVW"), ("A", "BCDEFGHISTUVW"))
  tab = open_game("{left} JKLMNOPQR {right}")
  for width in [1280, 760, 390, 320] {
    tab.resize(width, 800)
    wait(1s)
    expect not tab.overflows_horizontally(css("html"))
    for letter in "{left}{right}".chars {
      tile = tab.bounding_box(css(".tile", text: "{letter}"))
      expect is_over(tile, tab.bounding_box(css(".socket", text: "{letter}")))
      expect not tile.overlaps(tab.bounding_box(css(".controls")))
    }

    middle_seat = tab.bounding_box(css(".middle-seat"))
    expect is_over(tab.bounding_box(css(".tile", text: "N")), middle_seat)
    expect is_over(tab.bounding_box(css(".line:last-child span:nth-child(5)")), middle_seat)
  }
}

test "picked tiles line up beside the row, in the order that they'll read" {
  tab = open_game("ABC JKLMNOPQR XY")
  tab.resize(1280, 800)
  pick(tab, "CA")
  wait(1s)
  lefts = ["C", "A", "J"].map(letter => tab.bounding_box(css(".tile", text: letter)).x)
  expect lefts[0] < lefts[1] < lefts[2]
}

// This is what a small phone has left once its browser has drawn its own bars.
test "on a short phone, tapping a tile doesn't move the next one" {
  tab = open_game("ABC JKLMNOPQR XY")
  tab.resize(375, 553)
  before = tab.bounding_box(socket("left", "B"))
  tab.tap(socket("left", "A"))
  wait(1s)
  expect tab.bounding_box(socket("left", "B")) == before
}

test "wherever the window cuts off the car, picking and pushing never scroll the page" {
  set_time_limit(120s)
  (width, height) = each((320, 470), (390, 600), (844, 340), (1100, 340))
  tab = open_game("ABC JKLMNOPQR XY")
  tab.resize(width, height)
  way = if height < 400 { "key" } else { each("key", "pointer") }
  top = tab.bounding_box(css("h1")).y
  for letter in ["A", "B"] {
    if way == "key" { tab.press(letter.lower_ascii()) } else { tab.click(socket("left", letter)) }
    expect tab.bounding_box(css("h1")).y == top
  }

  for key in ["left", "backspace", "enter"] {
    tab.press(key)
    expect tab.bounding_box(css("h1")).y == top
  }

  wait(1s)
  expect drawn(tab) == "AC BJKLMNOPQ XYR"
}

test "each place lies over its own tile, and a reach's tile hovers between the line and the row" {
  set_time_limit(120s)
  (width, height) = each((1280, 800), (320, 640), (667, 375))
  tab = open_game("ABC JKLMNOPQR XY")
  tab.resize(width, height)
  pick(tab, "A")
  tab.click(row_place(9))
  wait(1s)
  for index, place in tab.bounding_boxes(css(".place")) {
    expect is_over(tab.bounding_box(css(".tile[data-area=row][data-place='{index}']")), place)
  }

  (hovering, under) =
    (tab.bounding_box(css(".reaching")), tab.bounding_box(css(".tile", text: "R")))
  expect under.x < center(hovering).0 < under.x + under.width and hovering.y < under.y
  expect not hovering.overlaps(under) and not hovering.overlaps(tab.bounding_box(css(".chosen")))
}
