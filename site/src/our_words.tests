pub fn words_of(typed: [Text]) -> OurWords {
  var ours = OurWords()
  for word in typed {
    _ = ours.add(word) catch _ { panic("{word} can be added") }
  }

  ours
}

// Thirty different words of nine wide letters, in alphabetical order.
pub fn thirty_words() -> List<Text> {
  List.filled_by(30, number => "MMMMMMM{Char(alphabet[number / 16])}{Char(alphabet[number % 16])}")
}

test "words are kept in capitals and in order, without the spaces around them" {
  expect words_of([" tess ", "Gramps", "NED"]).words == ["GRAMPS", "NED", "TESS"]
  expect words_of(["\u{a0}dosas\t", "dosa", "grandpapp"]).words == ["DOSA", "DOSAS", "GRANDPAPP"]
}

test "a refusal says what the trouble is" {
  (typed, trouble) = each(
    ("", WordRefusal.too_short),
    ("     ", :too_short),
    (" MO ", :too_short),
    ("GRANDPAPAS", :too_long),
    ("bhaji", :not_a_tile('J')),
    ("NAN A", :not_a_tile(' ')),
    ("R2D2", :not_a_tile('2')),
    ("GRÉGORIÉS", :not_a_tile('É')),
    ("teß", :not_a_tile('ß')),
    ("NED🙂", :not_a_tile('🙂')),
    ("planet", :built_in),
    ("hero", :built_in),
    ("ned", :already_added),
  )
  var ours = words_of(["NED"])
  expect ours.add(typed) fails trouble
  expect ours.words == ["NED"]
}

test "a word that only an older list had can be added" {
  expect words_of(["misleaded"]).words == ["MISLEADED"]
}

test "there's room for thirty, and removing one makes room for another" {
  var ours = words_of(thirty_words())
  expect ours.add("PANEER") fails WordRefusal.no_room
  expect ours.add(thirty_words()[7]) fails WordRefusal.already_added
  ours.remove(thirty_words()[0])
  expect ours.add("PANEER") == "PANEER"
  expect ours.words == thirty_words()[1..] + ["PANEER"]
}

test "whatever is typed is added or refused" (typed: Text) {
  var ours = OurWords()
  word = ours.add(typed) catch _ {
    expect ours.words.is_empty()
    return
  }

  expect ours.words == [word]
}

test "saved words are still read once one of them is built in" {
  expect json.try_decode<OurWords>(`{"words":["HERO","NED"]}`)?.words == ["HERO", "NED"]
}

test "changes are laid over another tab's words, unless that would make more than thirty" {
  (before, after) = (words_of(["NED", "PAM"]), words_of(["DOSA", "PAM"]))
  changes = Changes.between(before, after)
  expect words_of(["NED", "TESS"]).with_changes(changes)?.words == ["DOSA", "TESS"]
  expect after.with_changes(changes) == after

  others = thirty_words()[1..]
  expect words_of(others + ["NED"]).with_changes(changes)?.words == ["DOSA"] + others
  expect words_of(others + ["DOSA"]).with_changes(changes)?.words == ["DOSA"] + others
  expect words_of(others + ["TESS"]).with_changes(changes) is none
}

test "a change that's taken back is no longer one" {
  var changes = Changes.between(words_of(["NED"]), words_of(["DOSA"]))
  changes.note("NED", :added)
  changes.note("DOSA", :removed)
  expect changes.by_word.is_empty()
}
