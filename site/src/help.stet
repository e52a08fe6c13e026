// The rules, for a player.

import widgets/dialog
import widgets/shortcuts { KeyCaps }
import ./dictionary
import ./game
import ./seat { middle, row_size }
import ./word_editor { WordEditor }

pub view HelpDialog(on.close) {
  <dialog.Dialog aria-label="How to play" on.close={on.close()}>
    <h2 tabindex="-1" autofocus>"How to play"</h2>
    <Example/>
    <ol>
      <li>
        <b>"Push one or two tiles in from your side. "</b>
        "The row slides along, and whatever falls off the far end lands in your sibling's lap."
      </li>
      if game.trip.has_reaches {
        <li>
          <b>"Or reach over, once in every six turns. "</b>
          "Pick one tile, and tap a place in the row to put it there. "
          "Nothing slides, and the tile that lay there lands in your sibling's lap. "
          "You get one reach for turns 1 to 6, one for 7 to 12, and so on. "
          "It's spent even if it doesn't score, and you can't save it up."
        </li>
      }
      <li>
        <b>"Land a word on the middle. "</b>
        "It needs three letters or more, reads left to right, and scores a point a letter. "
        "Only the longest new word counts, and each word scores once a trip. "
        "If you leave another new word on the middle, your sibling can score it with their move."
      </li>
      <li>
        <b>"Watch for bends. "</b>
        "A bend slides everything one more place after your move, before the row is read. "
        "The tile with the dotted ring slips out of a lap to fill the gap."
      </li>
      <li><b>"Be ahead when you arrive."</b></li>
    </ol>
    if not game.trip.has_reaches {
      <p class="muted">
        "This trip began without reaches. On a new trip, once in every six turns, you can reach "
        "over and put a tile on any place in the row."
      </p>
    }
    <p class="muted">
      "The tiles use only the letters {dictionary.alphabet}, and the game knows "
      "{game.trip.vocabulary.size().with_commas()} words. "
      "You see whether a word counts before you push."
    </p>
    <p class="muted wide-only">
      "You can type the letters. " <KeyCaps keys="enter"/> " pushes, " <KeyCaps keys="backspace"/>
      " puts one back, and " <KeyCaps keys="left"/> " swaps two."
      if game.trip.has_reaches {
        " " <KeyCaps keys="1"/> " to " <KeyCaps keys="9"/> " choose a place to reach over to."
      }
    </p>
    <WordEditor/>
    <footer><button class="primary" on.click={on.close()}>"Got it"</button></footer>
  </dialog.Dialog>
}

view Example() {
  <div
    class="example"
    role="img"
    aria-label="Pushing S and T into a row that starts A, R, E makes STARE, and drops two tiles."
  >
    <Strip letters="STAREBOLING" row_start={2} word_size={0}/>
    <p>"Tess pushes S and T, scores 5, and drops N and G into Ned's lap."</p>
    <Strip letters="STAREBOLING" row_start={0} word_size={5}/>
  </div>
}

view Strip(letters: Str, row_start: Int, word_size: Int) {
  <div class="strip">
    for index, letter in letters.bytes key index {
      place = index - row_start
      <span
        class.off={place < 0 or place >= row_size}
        class.middle={place == middle}
        class.word={index < word_size}
        style.grid-column={place + 3}
      >
        "{Char(letter)}"
      </span>
    }
  </div>
}
