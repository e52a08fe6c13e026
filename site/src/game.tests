// What's saved, and what happens when the game is open in more than one tab.

import test_tabs
import ./driver { drawn, open_quietly }

with test_tabs

test "the first deal is still there after a reload" {
  tab = open_quietly(none)
  dealt = drawn(tab)
  tab.reload()
  expect drawn(tab) == dealt
}
