// Reads the row to find the word that scores.

import ./dictionary { Vocabulary }
import ./seat { Tile, middle, row_size, spell }

pub const shortest_word = 3

// A word, and the place in the row where it starts.
pub data Word { text: Text, start: Int }

pub fn Word.end(self) -> Int { @start + @text.size }
pub fn Word.covers(self, place: Int) -> Bool { @start <= place < @end() }

// A word scores a point for each letter.
pub fn points(word: Word?) -> Int {
  claim if word is some(found) { result == found.text.size } else { result == 0 }

  word?.text.size else 0
}

// Whether the letters from `start` up to `end` are a word that may score.
pub spec fn may_score(known: Vocabulary, row: [Tile], used: [Text], start: Int, end: Int) -> Bool {
  0 <= start <= 4 < end <= row.size
    and end - start >= 3
    and known.has(spell(row[start..end]))
    and not used.has(spell(row[start..end]))
}

// Of two that are equally long, this gives the one that starts further left.
pub fn longest_new_word(known: Vocabulary, row: [Tile], used: [Text]) -> Word? {
  require row.size == row_size
  claim if result is some(word) {
    may_score(known, row, used, word.start, word.end())
      and word.text == spell(row[word.start..word.end()])
  }

  claim every start in 0..9 {
    every end in 0..=9 {
      if may_score(known, row, used, start, end) { end - start <= points(result) }
    }
  }

  claim if result is some(word) {
    every start in 0..word.start {
      not may_score(known, row, used, start, start + word.text.size)
    }
  }

  var best: Word? = none
  for start in 0..=middle {
    for end in max(middle + 1, start + shortest_word)..=row_size {
      text = spell(row[start..end])
      if text.size > points(best) and known.has(text) and not used.has(text) {
        best = Word { text, start }
      }
    }
  }

  best
}
