// The words that this browser's family has added. They're saved apart from the game, so nothing
// that ends or replaces a trip touches them.

import json
import storage
import ./our_words { OurWords, Refusal }

const storage_key = "our_words"

// In this area, they outlast a browser that's killed.
live saved = storage.slot(storage_key, OurWords(), area: :unsent)

pub live words = @saved.value.words

// While this tab has changes that couldn't be saved, these are the words that they were made to.
var before_changes: OurWords? = none

// A slot whose save has failed stops taking what other tabs save, so this reads that for itself.
fn stored() -> OurWords {
  json.try_decode<OurWords>(Storage.get(:unsent, storage_key) else "") else OurWords()
}

// A tab that was asleep may not have heard of the last change.
pub fn newest_words() -> List<Text> {
  @saved.read_again()
  before = @before_changes else return @words
  stored().with_changes(before, @saved.value)?.words else @words
}

// Both of these change the newest saved words, so a tab that's behind can't undo another's change.
pub fn add(typed: Str) -> Text fails Refusal {
  word = @saved.change(it => it.add(typed))
  note_change()
  word
}

pub fn remove(word: Str) {
  @saved.change(it => it.remove(word))
  note_change()
}

fn note_change() {
  @before_changes = if @saved.has_failed { @before_changes else stored() } else { none }
  save_changes()
}

// Tries again to save this tab's changes, on top of any that other tabs have saved meanwhile.
pub fn save_changes() {
  before = @before_changes else return
  theirs = stored()
  merged = theirs.with_changes(before, @saved.value) else return
  @saved.set(merged)
  @before_changes = if @saved.has_failed { theirs } else { none }
}

// If another tab has saved anything, there may be room again.
live other_tabs = storage.watch("", on.outside_change: save_after_other_tab())

// That tab may be about to save its own words, and a browser has no lock on them.
action save_after_other_tab() {
  restart if running

  await sleep(200ms)
  save_changes()
}
