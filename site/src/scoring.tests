test "a word scores only if it covers the middle seat" {
  expect longest_new_word("XXCATXXXX", []) == Word { text: "CAT", start: 2 }
  expect longest_new_word("XXXXCATXX", []) == Word { text: "CAT", start: 4 }
  expect longest_new_word("XCATXXXXX", []) is none
  expect longest_new_word("XXXXXCATX", []) is none
}

test "a word reads from left to right" { expect longest_new_word("XXXTACXXX", []) is none }

test "the longest word is the one that scores" {
  expect longest_new_word("XXSTARTXX", []) == Word { text: "START", start: 2 }
  expect longest_new_word("RESTORING", []) == Word { text: "RESTORING", start: 0 }
}

test "a word that has been used gives way to the longest one that hasn't" {
  expect longest_new_word("XXSTARTXX", ["START"])?.text == "STAR"
  expect longest_new_word("XXSTARTXX", ["START", "STAR"])?.text == "TART"
  expect longest_new_word("XXXCATXXX", ["CAT"]) is none
}

test "a word is worth a point a letter" {
  expect points(Word { text: "START", start: 2 }) == 5
  expect points(none) == 0
}
