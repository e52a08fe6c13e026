// The built-in words. The list has only those that this set's sixteen letters can spell.

pub const alphabet = "ABCDEGHILMNOPRST"

const word_list: Str = embed "words.txt"
const words = Set.of(word_list.words().list().map(word => Text(word)))

pub const size = words.size

pub fn is_word(text: Str) -> Bool { words.has(text) }

test "every word has three to nine letters that a tile can have" {
  for word in words {
    expect 3 <= word.size <= 9 and word.bytes.all(letter => alphabet.has(letter))
  }
}

test "everyday words are there, with their endings" {
  for word in ["CAT", "SEAT", "TILES", "MIDDLE", "STOPPED", "SIBLING", "RESTORING"] {
    expect is_word(word)
  }

  for text in ["", "AT", "TSE", "STOPED", "cat"] { expect not is_word(text) }
}
