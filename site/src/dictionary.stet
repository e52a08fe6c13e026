// The words that count. A built-in list has only those that this set's sixteen letters can spell.

pub const alphabet = "ABCDEGHILMNOPRST"

// A saved game names its list, and is scored from it again at each visit. So a list that has been
// released never changes. To add or remove a word, add another list, and make that the newest.
pub type WordList = first | second | third

pub const newest = WordList.third

const first_text: Str = embed "words/first.txt"
const first_words = words_in(first_text)

// A later list is kept as its changes to the one before, so that the page has each word just once.
const second_added_text: Str = embed "words/second_added.txt"
const second_removed_text: Str = embed "words/second_removed.txt"
const second_added = words_in(second_added_text)
const second_removed = words_in(second_removed_text)

const third_added_text: Str = embed "words/third_added.txt"
const third_removed_text: Str = embed "words/third_removed.txt"
const third_added = words_in(third_added_text)
const third_removed = words_in(third_removed_text)

fn words_in(text: Str) -> Set<Text> { Set.of(text.words().list().map(word => Text(word))) }

pub fn WordList.has(self, text: Str) -> Bool {
  match self {
    :first => first_words.has(text)
    :second => second_has(text)
    :third => if second_has(text) { not third_removed.has(text) } else { third_added.has(text) }
  }
}

fn second_has(text: Str) -> Bool {
  if first_words.has(text) { not second_removed.has(text) } else { second_added.has(text) }
}

pub fn WordList.size(self) -> Int {
  second_size = first_words.size - second_removed.size + second_added.size
  match self {
    :first => first_words.size
    :second => second_size
    :third => second_size - third_removed.size + third_added.size
  }
}

// All the words that a trip knows: a built-in list, and those that the family had added when it was
// dealt.
pub data Vocabulary { list: WordList, words_at_deal: List<Text> }

pub fn Vocabulary.has(self, text: Str) -> Bool { @list.has(text) or @words_at_deal.has(text) }

// A later list may take in a word that a family has added, and it's still just one word.
pub fn Vocabulary.size(self) -> Int {
  @list.size() + @words_at_deal.count(word => not @list.has(word))
}

// A word that's neither built in nor added never counts, however like an added one it is.
pub proof fn only_listed_words_count(known: Vocabulary, text: Text) {
  claim if known.words_at_deal.all(word => word != text) { known.has(text) == known.list.has(text) }
}
