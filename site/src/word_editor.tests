// Adding and removing words in the help.

import test_tabs { BrowserTab, css, wait }
import ./driver { add_words, listed_words, open_game, pick, saved_game }
import ./our_words { thirty_words }

with test_tabs

fn open_help() -> BrowserTab {
  tab = open_game("ABC JKLMNOPQR XY")
  tab.click("How to play")
  tab
}

fn news(tab: BrowserTab) -> Text { tab.texts(css(".our-words .news")).join("") }

test "a word is added by Add or by Enter, and is listed in capitals until it's removed" {
  tab = open_help()
  expect listed_words(tab) == []
  tab.type("Word to add", " tess ")
  tab.click("Add")
  expect news(tab) == "Added TESS." and tab.value("Word to add") == ""
  add_words(tab, ["Gramps", "NED"])
  expect listed_words(tab) == ["GRAMPS", "NED", "TESS"]
  tab.click("Remove NED")
  expect news(tab) == "Removed NED." and listed_words(tab) == ["GRAMPS", "TESS"]
  tab.reload()
  tab.click("How to play")
  expect listed_words(tab) == ["GRAMPS", "TESS"]
}

test "a refusal says why, leaves the text to be mended, and changes nothing" {
  too_short = "That's too short. A word needs at least 3 letters."
  no_tile = "isn't a letter on the tiles. They have only ABCDEGHILMNOPRST."
  (typed, why) = each(
    ("", too_short),
    ("MO", too_short),
    ("GRANDPAPAS", "That's too long. A word can have at most 9 letters."),
    ("BHAJI", "“J” {no_tile}"),
    ("NAN A", "A space {no_tile}"),
    ("R2D2", "“2” {no_tile}"),
    ("planet", "The game already knows that word."),
    ("ned", "You've already added that word."),
  )
  tab = open_help()
  add_words(tab, ["NED"])
  saved = tab.stored(:unsent, "our_words")
  add_words(tab, [typed])
  expect news(tab) == why and tab.value("Word to add") == typed
  expect tab.attribute("Word to add", "aria-invalid") == "true"
  expect listed_words(tab) == ["NED"]
  expect saved is not none and tab.stored(:unsent, "our_words") == saved
}

test "a 31st word is refused until one is removed" {
  tab = open_help()
  add_words(tab, thirty_words() + ["PANEER"])
  expect news(tab) == "There's no room for more than 30 words. Remove one first."
  expect listed_words(tab) == thirty_words()
  tab.click("Remove {thirty_words()[0]}")
  tab.click("Add")
  expect listed_words(tab) == thirty_words()[1..] + ["PANEER"]
  expect tab.attribute("Word to add", "aria-invalid") == "false"
}

test "keys in Our words never pick a tile or play a move, even once the focused button has gone" {
  tab = open_game("ABC JKLMNOPQR XY")
  pick(tab, "C")
  tab.click("How to play")
  add_words(tab, ["NED"])
  tab.click(each("Word to add", "Remove NED"))
  for key in ["a", "5", "b", "left", "backspace", "enter"] { tab.press(key) }

  wait(2s)
  tab.click("Got it")
  expect tab.texts(css(".socket[aria-pressed=true]")) == ["C"] and tab.is_enabled("Push")
  expect saved_game(tab).moves.is_empty()
}
