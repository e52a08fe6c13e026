// The part of the help in which a family adds and removes its own words.

import icons { Icon }
import ./dictionary
import ./family
import ./game
import ./our_words { WordRefusal, most_words }
import ./scoring { shortest_word }
import ./seat { row_size }

pub view WordEditor() {
  var typed = ""
  var news = ""
  var is_refused = false

  fn add() {
    // On a phone, the box may be the last thing in view.
    Window.scroll_into_view("our-words-news")
    word = family.add(@typed) catch refusal {
      @news = explain(refusal)
      @is_refused = true
      return
    }

    @typed = ""
    @news = "Added {word}."
    @is_refused = false
  }

  fn remove(word: Str) {
    family.remove(word)
    @news = "Removed {word}."
    @is_refused = false
  }

  // This takes the focus from a button that's removed, so that keys stay in the dialog.
  <section class="our-words" aria-labelledby="our-words" tabindex="-1">
    <h3 id="our-words">"Our words"</h3>
    <p class="muted">
      "Add up to {most_words} words that the game doesn't know, such as your names. "
      "A change counts from the next trip."
    </p>
    <form on.submit={add()}>
      <input
        aria-label="Word to add"
        aria-describedby="our-words-news"
        aria-invalid={@is_refused}
        autocomplete="off"
        autocapitalize="characters"
        autocorrect="off"
        spellcheck="false"
        value={edit @typed}
      />
      // A double click mustn't go on to refuse the box that it has just emptied.
      <button on.click={if event.click_count > 1 { event.prevent_default() }}>
        "Add"
      </button>
    </form>
    <p id="our-words-news" class="news" class.danger={@is_refused} role="status">{@news}</p>
    if not family.words_today.is_empty() {
      <ul>
        for word in family.words_today {
          <li>
            <span>{word}</span>
            <button class="ghost icon" aria-label="Remove {word}" on.click={remove(word)}>
              <Icon name={icons.x}/>
            </button>
          </li>
        }
      </ul>
    }
    if game.trip.vocabulary.words_at_deal != family.words_today {
      <p class="pending">
        "This trip keeps the words that it began with. Press New trip to use these."
      </p>
    }
  </section>
}

fn explain(refusal: WordRefusal) -> Text {
  match refusal {
    :not_a_tile(char) => {
      culprit = if char.is_space() { "A space" } else { "“{char}”" }
      "{culprit} isn't a letter on the tiles. They have only {dictionary.alphabet}."
    }
    :too_short => "That's too short. A word needs at least {shortest_word} letters."
    :too_long => "That's too long. A word can have at most {row_size} letters."
    :built_in => "The game already knows that word."
    :already_added => "You've already added that word."
    :no_room => "There's no room for more than {most_words} words. Remove one first."
  }
}
