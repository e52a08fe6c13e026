// The list that the page calls Our words: those that a family has added, as they are today, and
// which ones it may add. A trip never reads this list, but has a fixed copy, `words_at_deal`.

import json { Json }
import unicode
import ./dictionary { alphabet }
import ./scoring { shortest_word }
import ./seat { row_size }

pub const most_words = 30

pub type WordRefusal = not_a_tile(Char) | too_short | too_long | built_in | already_added | no_room

// That no word is built in is left out here, so that a later list which takes one in doesn't make
// the family's saved words unreadable.
pub type OurWords { pub readonly words: List<Text> }
  claim @words.size <= 30
  claim every word in @words { fits_tiles(word) }
  // They're in alphabetical order, and none is there twice.
  // allow(slow-guard): there are thirty at most
  claim every later in 0..@words.size {
    every earlier in 0..later { @words[earlier] < @words[later] }
  }

pub OurWords is Json

fn fits_tiles(word: Str) -> Bool {
  3 <= word.size <= 9 and word.bytes.all(letter => alphabet.has(letter))
}

pub fn OurWords.new() -> OurWords { OurWords { words: [] } }

// Only A to Z have their case changed, so that an ß isn't taken for SS.
fn tidied(typed: Str) -> Text { unicode.trim(typed).upper_ascii() }

// Returns the word as it's listed.
pub fn OurWords.add(edit self, typed: Str) -> Text {
  spec wanted = tidied(typed)
  spec is_new = not dictionary.newest.has(wanted) and not (old @words).has(wanted)
  claim succeeds == (fits_tiles(wanted) and is_new and (old @words).size < 30)
  claim if fails { identical(self, old self) } else { result == wanted and @words.has(wanted) }

  // No word is lost to make room, and no other comes with it.
  claim every other: Text {
    if other != wanted { @words.has(other) == (old @words).has(other) }
  }

  word = tidied(typed)
  if word.bytes.find_where(letter => not alphabet.has(letter)) is some(place) {
    fail WordRefusal.not_a_tile(word[place..].chars.first() else panic("a character starts there"))
  }

  if word.size < shortest_word { fail WordRefusal.too_short }
  if word.size > row_size { fail WordRefusal.too_long }
  if dictionary.newest.has(word) { fail WordRefusal.built_in }
  if @words.has(word) { fail WordRefusal.already_added }
  if @words.size == most_words { fail WordRefusal.no_room }

  @words.insert(@words.partition_point(other => other < word), word)
  word
}

pub fn OurWords.remove(edit self, word: Str) {
  claim not @words.has(word)
  claim every other: Text {
    if other != word { @words.has(other) == (old @words).has(other) }
  }

  @words.retain(other => other != word)
}

pub type Change = added | removed

// What has been done to each word, kept apart from any list so that it can be done to another.
pub type Changes { pub readonly by_word: Map<Text, Change> }
  claim every word, change in @by_word { change == :removed or fits_tiles(word) }

pub fn Changes.between(before: OurWords, after: OurWords) -> Changes {
  claim every word: Text {
    result.by_word.get(word) == match (before.words.has(word), after.words.has(word)) {
      (false, true) => some(Change.added)
      (true, false) => some(Change.removed)
      else => none
    }
  }

  changed =
    (before.words + after.words).filter(word => before.words.has(word) != after.words.has(word))
  Changes {
    by_word: Map.of(
      changed,
      word => (word, if after.words.has(word) { Change.added } else { :removed }),
    ),
  }
}

// Adding a word and removing it again, or the other way round, leaves no change to that word.
pub fn Changes.note(edit self, word: Str, change: Change) {
  require change == :removed or fits_tiles(word)
  spec is_taken_back = (old @by_word).get(word) is some(earlier) and earlier != change
  claim if is_taken_back { not @by_word.has(word) } else { @by_word.get(word) == change }
  claim every other: Text {
    if other != word { @by_word.get(other) == (old @by_word).get(other) }
  }

  if @by_word.get(word) is some(earlier) and earlier != change {
    _ = @by_word.swap_remove(word)
  } else {
    @by_word[word] = change
  }
}

// This is none if there would be too many words.
pub fn OurWords.with_changes(self, changes: Changes) -> OurWords? {
  // Each changed word is in or out as it was left, and every other is as it is in this list.
  claim if result is some(merged) {
    every word: Text {
      merged.words.has(word) == match changes.by_word.get(word) {
        some(change) => change == :added
        none => @words.has(word)
      }
    }
  }

  var merged = OurWords {
    words: @words.filter(word => changes.by_word.get(word) != Change.removed),
  }

  for word, change in changes.by_word {
    if change == :removed or merged.words.has(word) { continue }
    if merged.words.size == most_words { return none }
    merged.words.insert(merged.words.partition_point(other => other < word), word)
  }

  merged
}
