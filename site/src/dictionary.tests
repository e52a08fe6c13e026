import codec
import sha256

// A saved game is scored again from the list at each visit, so a change to the list also changes
// games that are under way. If you mean to make one, put the new figures in these two tests.
test "the list has all its words, at every length" {
  sizes = words.keys().map(word => word.size)
  counts = [3, 4, 5, 6, 7, 8, 9].map(letters => sizes.count(each => each == letters))
  expect counts == [294, 1071, 1703, 2148, 1748, 787, 227]
  expect size == 7978
}

test "no word has been respelled, or swapped for another" {
  digest = sha256.sha256(words.keys().sorted().join(" "))
  expect codec.hex(digest) == "0434d3ab305885b98510bf533330514e99d989aee43dfa6943a871c5b6455487"
}

test "each word of the list is found, and a near miss is found only if it's listed too" {
  listed = Set.of(word_list.replace("\n", " ").split(' ').list().filter(word => word != ""))
  expect listed.size == size
  for word in listed {
    expect is_word(word)
    for near in [Text(word[1..]), Text(word[..word.size - 1]), "{word}S"] {
      expect is_word(near) == listed.has(near)
    }
  }
}
