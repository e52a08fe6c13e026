// The words that this browser's family has added. They're saved apart from the game, so nothing
// that ends or replaces a trip touches them.

import storage
import ./our_words { OurWords, Refusal }

// In this area, they outlast a browser that's killed.
live saved = storage.slot("our_words", OurWords(), area: :unsent)

pub live words = @saved.value.words

// A tab that was asleep may not have heard of the last change.
pub fn newest_words() -> List<Text> {
  @saved.read_again()
  @words
}

// Both of these change the newest saved words, so a tab that's behind can't undo another's change.
pub fn add(typed: Str) -> Text fails Refusal { @saved.change(it => it.add(typed)) }
pub fn remove(word: Str) { @saved.change(it => it.remove(word)) }
