// Each sibling's score, and the words that it came from.

import ./commentary { name }
import ./game
import ./scoring { points }
import ./seat { Side }

pub view ScoreTag(side: Side) {
  live is_playing = not game.trip.is_over() and game.trip.side() == side

  <p class="tag {side.name}" class.playing={@is_playing}>
    <span>
      {name(side)}
      if game.settings.opponent != :friend {
        <small>
          if game.settings.mood(side) is none { "you" } else { "computer" }
        </small>
      }
    </span>
    <strong class="score" key={game.trip.score(side)}>{game.trip.score(side)}</strong>
  </p>
}

pub view ScoredWords() {
  <div class="scored-words">
    for side in Side.all {
      words = game.trip.words(side)
      <section class="words {side.name}">
        <h2>"{name(side)}'s words"</h2>
        if words.is_empty() { <p class="muted">"None yet."</p> }
        <ol>
          for word in words key word.text { <li>"{word.text} " <b>{points(word)}</b></li> }
        </ol>
      </section>
    }
  </div>
}
