import ./dictionary { newest }
import ./seat { seat_of }

fn word_in(row: Str, used: [Text]) -> Word? {
  longest_new_word(Vocabulary { list: newest, words_at_deal: [] }, seat_of("X {row} X").row, used)
}

test "a word scores only if it covers the middle seat" {
  expect word_in("XXCATXXXX", []) == Word { text: "CAT", start: 2 }
  expect word_in("XXXXCATXX", []) == Word { text: "CAT", start: 4 }
  expect word_in("XCATXXXXX", []) is none
  expect word_in("XXXXXCATX", []) is none
}

test "a word reads from left to right" { expect word_in("XXXTACXXX", []) is none }

test "the longest word is the one that scores" {
  expect word_in("XXSTARTXX", []) == Word { text: "START", start: 2 }
  expect word_in("RESTORING", []) == Word { text: "RESTORING", start: 0 }
}

test "a word that has been used gives way to the longest one that hasn't" {
  expect word_in("XXSTARTXX", ["START"])?.text == "STAR"
  expect word_in("XXSTARTXX", ["START", "STAR"])?.text == "TART"
  expect word_in("XXXCATXXX", ["CAT"]) is none
}

test "of two words that are equally long, the one further left scores" {
  expect word_in("XXCATAPXX", []) == Word { text: "CAT", start: 2 }
  expect word_in("XXCATAPXX", ["CAT"]) == Word { text: "TAP", start: 4 }
}

test "a word is worth a point a letter" {
  expect points(Word { text: "START", start: 2 }) == 5
  expect points(none) == 0
}
