// The words that a family has added, and which ones it may.

import json { Json }
import unicode
import ./dictionary { alphabet }
import ./scoring { shortest_word }
import ./seat { row_size }

pub const most_words = 30

pub type Refusal = not_a_tile(Char) | too_short | too_long | built_in | already_added | no_room

// That no word is built in is left out here, so that a later list which takes one in doesn't make
// the family's saved words unreadable.
pub type OurWords { pub readonly words: List<Text> }
  claim @words.size <= 30
  claim every word in @words { fits_tiles(word) }
  // They're in alphabetical order, and none is there twice.
  // allow(slow-guard): there are thirty at most
  claim every later in 0..@words.size {
    every earlier in 0..later { @words[earlier] < @words[later] }
  }

pub OurWords is Json

fn fits_tiles(word: Str) -> Bool {
  3 <= word.size <= 9 and word.bytes.all(letter => alphabet.has(letter))
}

pub fn OurWords.new() -> OurWords { OurWords { words: [] } }

// Only A to Z have their case changed, so that an ß isn't taken for SS.
fn tidied(typed: Str) -> Text { unicode.trim(typed).upper_ascii() }

// Returns the word as it's listed.
pub fn OurWords.add(edit self, typed: Str) -> Text {
  spec wanted = tidied(typed)
  spec is_new = not dictionary.newest.has(wanted) and not (old @words).has(wanted)
  claim succeeds == (fits_tiles(wanted) and is_new and (old @words).size < 30)
  claim if fails { identical(self, old self) } else { result == wanted and @words.has(wanted) }

  // No word is lost to make room, and no other comes with it.
  claim every other: Text {
    if other != wanted { @words.has(other) == (old @words).has(other) }
  }

  word = tidied(typed)
  if word.bytes.find_where(letter => not alphabet.has(letter)) is some(place) {
    fail Refusal.not_a_tile(word[place..].chars.first() else panic("a character starts there"))
  }

  if word.size < shortest_word { fail Refusal.too_short }
  if word.size > row_size { fail Refusal.too_long }
  if dictionary.newest.has(word) { fail Refusal.built_in }
  if @words.has(word) { fail Refusal.already_added }
  if @words.size == most_words { fail Refusal.no_room }

  @words.insert(@words.partition_point(other => other < word), word)
  word
}

pub fn OurWords.remove(edit self, word: Str) {
  claim not @words.has(word)
  claim every other: Text {
    if other != word { @words.has(other) == (old @words).has(other) }
  }

  @words.retain(other => other != word)
}

// These words, with the changes that turned `before` into `after`. It's none if that's too many.
pub fn OurWords.with_changes(self, before: OurWords, after: OurWords) -> OurWords? {
  claim if result is some(merged) {
    every word: Text {
      is_changed = before.words.has(word) != after.words.has(word)
      merged.words.has(word) == if is_changed { after.words.has(word) } else { @words.has(word) }
    }
  }

  var merged = OurWords {
    words: @words.filter(word => after.words.has(word) or not before.words.has(word)),
  }

  for word in after.words {
    if before.words.has(word) or merged.words.has(word) { continue }
    if merged.words.size == most_words { return none }
    merged.words.insert(merged.words.partition_point(other => other < word), word)
  }

  merged
}
