// A phone that's held sideways shows all that a turn needs, with no scrolling.

import test_tabs { BoundingBox, BrowserTab, css, wait }
import ./driver { letters_in, open_game, scores, socket }

with test_tabs

// The parts of the page that a turn needs, apart from the sign for a bend.
const parts: List<Text> = [
  ".tile[data-area=row][data-place='0']",
  ".tile[data-area=row][data-place='8']",
  ".planner",
  ".lap.left",
  ".lap.right",
  ".push",
  ".minor:last-child",
  ".tag.left",
  ".tag.right",
  ".commentary",
]

fn is_within(inner: BoundingBox, outer: BoundingBox) -> Bool {
  inner.width > 0.0
    and inner.x >= outer.x
    and inner.y >= outer.y
    and inner.x + inner.width <= outer.x + outer.width
    and inner.y + inner.height <= outer.y + outer.height
}

fn window(width: Int, height: Int) -> BoundingBox {
  BoundingBox { x: 0.0, y: 0.0, width: F64(width), height: F64(height) }
}

fn out_of_view(tab: BrowserTab, targets: [Text], area: BoundingBox) -> List<Text> {
  targets.filter(target => not is_within(tab.bounding_box(css(target)), area))
}

test "a turn can be played by tapping, with all of it in view before and after" {
  set_time_limit(120s)
  (width, height) = each((800, 380), (667, 375))
  tab = open_game("HBCDGIP EROCLMNGB DGLMNPT")
  tab.resize(width, height)
  wait(1s)
  expect out_of_view(tab, parts, window(width, height)) == []
  car = tab.bounding_box(css(".car"))

  for target in [socket("left", "B"), socket("left", "H"), "Push"] { tab.tap(target) }

  wait(2s)
  expect letters_in(tab, "row") == "BHEROCLMN" and scores(tab) == ["4", "0"]
  expect out_of_view(tab, parts, window(width, height)) == []
  expect tab.bounding_box(css(".car")) == car
}
