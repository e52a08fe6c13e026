// The words that this browser's family has added. They're saved apart from the game, so nothing
// that ends or replaces a trip touches them.

import json
import storage
import ./our_words { Change, Changes, OurWords, WordRefusal }

const storage_key = "our_words"

// In this area, they outlast a browser that's killed. If a save fails, the slot keeps the changed
// words for this tab to list, and stops taking what other tabs save.
live saved = storage.slot(storage_key, OurWords(), area: :unsent)

// Our words as this tab lists them. A trip goes by its own copy, which is made at the deal.
pub live words_today = @saved.value.words

// This tab's changes, for as long as it can't save them.
var waiting: Changes? = none

// A tab that was asleep may not have heard of the last change, so this looks again.
pub fn words_for_next_deal() -> List<Text> {
  @saved.read_again()
  merged_words()?.words else @words_today
}

// Both of these change the newest saved words, so a tab that's behind can't undo another's change.
pub fn add(typed: Str) -> Text fails WordRefusal {
  word = @saved.change(it => it.add(typed))
  note_change(word, :added)
  word
}

pub fn remove(word: Str) {
  @saved.change(it => it.remove(word))
  note_change(word, :removed)
}

// A change joins any that are waiting, since other tabs may have saved since those were made.
fn note_change(word: Str, change: Change) {
  if edit @waiting is some(earlier) {
    earlier.note(word, change)
  } else {
    @waiting = unsaved_changes()
  }

  save_waiting_changes()
}

pub fn save_waiting_changes() {
  @saved.set(merged_words() else return)
  @waiting = unsaved_changes()
}

// The waiting changes, on top of whatever other tabs have saved meanwhile. It's none if nothing is
// waiting, or if together they'd make too many words.
fn merged_words() -> OurWords? { read_storage().with_changes(try @waiting) }

// Just after a save, whatever this tab lists differently from storage is what couldn't be saved.
fn unsaved_changes() -> Changes? {
  if @saved.has_failed { Changes.between(read_storage(), @saved.value) } else { none }
}

// This goes around the slot, which may have stopped listening.
fn read_storage() -> OurWords {
  json.try_decode<OurWords>(Storage.get(:unsent, storage_key) else "") else OurWords()
}

// Every key starts with "", so this hears whatever another tab saves, which may mean there's room.
live other_tabs = storage.watch("", on.outside_change: save_after_other_tab())

// That tab may be about to save its own words, and a browser has no lock on them.
action save_after_other_tab() {
  restart if running

  await sleep(200ms)
  save_waiting_changes()
}
