// Adding and removing words in the help.

import json
import test_tabs { BrowserTab, css, open_tab, wait }
import ./driver { add_words, is_within, listed_words, open_game, pick, saved_game, window }
import ./our_words { thirty_words, words_of }

with test_tabs

fn open_help() -> BrowserTab {
  tab = open_game("ABC JKLMNOPQR XY")
  tab.click("How to play")
  tab
}

fn news(tab: BrowserTab) -> Text { tab.texts(css(".our-words .news")).join("") }

test "a word is added by Add or by Enter, and is listed in capitals until it's removed" {
  tab = open_help()
  expect listed_words(tab) == []
  tab.type("Word to add", " tess ")
  tab.click("Add")
  expect news(tab) == "Added TESS." and tab.value("Word to add") == ""
  add_words(tab, ["Gramps", "NED"])
  expect listed_words(tab) == ["GRAMPS", "NED", "TESS"]
  tab.click("Remove NED")
  expect news(tab) == "Removed NED." and listed_words(tab) == ["GRAMPS", "TESS"]
  tab.reload()
  tab.click("How to play")
  expect listed_words(tab) == ["GRAMPS", "TESS"]
}

test "a refusal says why, leaves the text to be mended, and changes nothing" {
  too_short = "That's too short. A word needs at least 3 letters."
  no_tile = "isn't a letter on the tiles. They have only ABCDEGHILMNOPRST."
  (typed, why) = each(
    ("", too_short),
    ("MO", too_short),
    ("GRANDPAPAS", "That's too long. A word can have at most 9 letters."),
    ("BHAJI", "“J” {no_tile}"),
    ("NAN A", "A space {no_tile}"),
    ("R2D2", "“2” {no_tile}"),
    ("planet", "The game already knows that word."),
    ("ned", "You've already added that word."),
  )
  tab = open_help()
  add_words(tab, ["NED"])
  saved = tab.stored(:unsent, "our_words")
  add_words(tab, [typed])
  expect news(tab) == why and tab.value("Word to add") == typed
  expect tab.attribute("Word to add", "aria-invalid") == "true"
  expect listed_words(tab) == ["NED"]
  expect saved is not none and tab.stored(:unsent, "our_words") == saved
}

test "a 31st word is refused until one is removed" {
  tab = open_help()
  add_words(tab, thirty_words() + ["PANEER"])
  expect news(tab) == "There's no room for more than 30 words. Remove one first."
  expect listed_words(tab) == thirty_words()
  tab.click("Remove {thirty_words()[0]}")
  tab.click("Add")
  expect listed_words(tab) == thirty_words()[1..] + ["PANEER"]
  expect tab.attribute("Word to add", "aria-invalid") == "false"
}

test "keys in Our words never pick a tile or play a move, even once the focused button has gone" {
  tab = open_game("ABC JKLMNOPQR XY")
  pick(tab, "C")
  tab.click("How to play")
  add_words(tab, ["NED"])
  tab.click(each("Word to add", "Remove NED"))
  for key in ["a", "5", "b", "left", "backspace", "enter"] { tab.press(key) }

  wait(2s)
  tab.click("Got it")
  expect tab.texts(css(".socket[aria-pressed=true]")) == ["C"] and tab.is_enabled("Push")
  expect saved_game(tab).moves.is_empty()
}

test "a double click adds or removes just one word" {
  tab = open_help()
  add_words(tab, ["NED", "PAM"])
  tab.type("Word to add", "TESS")
  tab.double_click("Add")
  expect news(tab) == "Added TESS."
  tab.double_click("Remove NED")
  expect listed_words(tab) == ["PAM", "TESS"]
}

test "two tabs share the words, and neither undoes the other's change" {
  tab = open_help()
  other = open_tab("/")
  other.click("How to play")
  tab.type("Word to add", "DOSA")
  add_words(other, ["NED", "TESS"])
  tab.click("Add")
  other.click("Remove NED")
  expect listed_words(tab) == ["DOSA", "TESS"] and listed_words(other) == ["DOSA", "TESS"]
}

test "a tab that's behind keeps the words that it hasn't heard of, and counts them" {
  tab = open_help()
  add_words(tab, ["NED"])
  (unheard, typed, listed): (List<Text>, Text?, List<Text>) = each(
    (["NED", "TESS"], "DOSA", ["DOSA", "NED", "TESS"]),
    (["NED", "TESS"], none, ["TESS"]),
    (thirty_words(), "DOSA", thirty_words()),
  )
  tab.store(:unsent, "our_words", json.encode(words_of(unheard)), is_heard: false)
  if typed is some(word) { add_words(tab, [word]) } else { tab.click("Remove NED") }
  expect listed_words(tab) == listed
}

test "saved words that can't be read are left alone by a refusal, and set aside by a new word" {
  tab = open_help()
  tab.store(:unsent, "our_words", "from a newer version")
  add_words(tab, ["MO"])
  expect tab.stored(:unsent, "our_words") == "from a newer version"
  add_words(tab, ["NED"])
  expect listed_words(tab) == ["NED"]
  expect tab.stored(:unsent, "our_words.unread") == "from a newer version"
}

fn is_in_dialog(tab: BrowserTab, target: Str) -> Bool {
  is_within(tab.bounding_box(target), tab.bounding_box(css("dialog")))
}

test "on a phone held either way, thirty long words can each be read and removed" {
  set_time_limit(240s)
  (width, height) = each((320, 640), (667, 375))
  tab = open_game("ABC JKLMNOPQR XY")
  tab.store(:unsent, "our_words", json.encode(words_of(thirty_words())))
  tab.resize(width, height)
  tab.tap("How to play")
  wait(1s)
  expect is_within(tab.bounding_box(css("dialog")), window(width, height))
  for part in ["html", "dialog", ".our-words"] { expect not tab.overflows_horizontally(css(part)) }

  for word in thirty_words() {
    tab.focus("Remove {word}")
    (letters, button) =
      (tab.bounding_box(css("li span", text: word)), tab.bounding_box("Remove {word}"))
    expect is_in_dialog(tab, css("li span", text: word)) and not letters.overlaps(button)
    expect button.width >= 44.0 and button.height >= 44.0
    tab.tap("Remove {word}")
    wait(1s)
  }

  expect listed_words(tab) == []
  tab.tap("Got it")
  expect tab.count(css("dialog")) == 0
}

test "on a phone, a refusal comes into view with the box, and the help closes over a full list" {
  set_time_limit(120s)
  (width, height) = each((320, 640), (667, 375))
  tab = open_game("ABC JKLMNOPQR XY")
  tab.store(:unsent, "our_words", json.encode(words_of(thirty_words())))
  tab.resize(width, height)
  tab.tap("How to play")
  wait(1s)

  // This leaves the box at the dialog's bottom edge, as it is just above a phone's keyboard.
  (box, dialog) = (tab.bounding_box("Word to add"), tab.bounding_box(css("dialog")))
  tab.scroll_by(css("dialog"), 0.0, box.y + box.height + 4.0 - dialog.y - dialog.height)
  add_words(tab, ["BHAJI"])
  wait(1s)
  expect is_in_dialog(tab, css(".news")) and is_in_dialog(tab, "Word to add")
  tab.tap("Got it")
  expect tab.count(css("dialog")) == 0
}
