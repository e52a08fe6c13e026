import codec
import sha256

// A list's words, read from its files in another way than the page reads them.
fn listed(list: WordList) -> List<Text> {
  match list {
    :first => split(first_text)
  }
}

fn split(text: Str) -> List<Text> {
  text.replace("\n", " ").split(' ').list().filter(word => word != "").map(word => Text(word))
}

// Saved games are scored from these lists, so never change a row to make a test pass. Add a list.
table counts_by_length(list: WordList) -> List<Int> {
  :first => [294, 1071, 1703, 2148, 1748, 787, 227]
}

table checksum(list: WordList) -> Str {
  :first => "0434d3ab305885b98510bf533330514e99d989aee43dfa6943a871c5b6455487"
}

test "each list has all its words, at every length" {
  for list in WordList.all {
    sizes = listed(list).map(word => word.size)
    counts = [3, 4, 5, 6, 7, 8, 9].map(letters => sizes.count(each => each == letters))
    expect counts == counts_by_length(list) and list.size() == counts.sum()
  }
}

test "no word has been respelled, or swapped for another" {
  for list in WordList.all {
    expect codec.hex(sha256.sha256(listed(list).sorted().join(" "))) == checksum(list)
  }
}

test "each word of a list is found, and a near miss is found only if it's listed too" {
  for list in WordList.all {
    words = Set.of(listed(list))
    expect words.size == list.size()
    for word in words {
      expect list.has(word)
      for near in [Text(word[1..]), Text(word[..word.size - 1]), "{word}S"] {
        expect list.has(near) == words.has(near)
      }
    }
  }
}

test "every word has three to nine letters that a tile can have" {
  for word in WordList.all.flat_map(list => listed(list)) {
    expect 3 <= word.size <= 9 and word.bytes.all(letter => alphabet.has(letter))
  }
}

test "everyday words are there, with their endings" {
  for list in WordList.all {
    for word in ["CAT", "SEAT", "TILES", "MIDDLE", "STOPPED", "SIBLING", "RESTORING"] {
      expect list.has(word)
    }

    for text in ["", "AT", "TSE", "STOPED", "cat"] { expect not list.has(text) }
  }
}
