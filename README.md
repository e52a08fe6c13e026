# The Middle of the Seat

A word game for two siblings on a long drive. Nine letter tiles lie across the back seat. You push
one or two in from your side, and try to land a word on the middle. Whatever falls off the far end
drops into your sibling's lap. Play a friend on the same screen, or the computer.

Click or type one or two of your letters, and press **Push** or Enter. The lines under the row show
where the letters will land. Backspace puts a tile back, and ← or → swaps two. **Hint** gives the
length of the best word, and **Show it** lines that word up, three times a trip. The game is saved
in the browser, so it carries on after a reload.

The page is HTML and SVG, written in Stet. **Stet's pages are experimental.** The commands need Node
22.15 or later, and some of the tests need Chromium.

    stet run --watch    # serves it at http://127.0.0.1:8080
    stet test           # runs the tests
    stet prove          # proves the claims
    stet release        # writes the site to site/dist

## The rules that it keeps

These three are from [the brief](SPEC.md):

1. Tiles are never created or lost, and anything pushed off goes to the other sibling.
2. Only the longest new word covering the middle scores, once per trip.
3. The computer never overlooks a word that it can make on its current turn.

Where the brief is silent, the page decides:

- Each lap starts with seven tiles, and Tess, on the left, goes first. A trip has 12, 18 or 30
  turns. The higher score wins, and a tie is possible.
- A word has three letters or more, reads from left to right, and scores a point a letter.
- A word is new if neither sibling has scored it on this trip. If the longest word has been used,
  the longest unused one scores. Of two that are equally long, the one further left scores.
- A bend slides the row one place after that turn's push. The row is read once, after both, and the
  word goes to whoever pushed. Every bend is on the route from the start, and each sibling gets one
  in every six turns.
- In a bend, the end tile drops into the lap on that side. The gap is filled by the oldest tile of
  the lap beside it, or from the other lap if that would take someone's last tile.
- The computer always takes the most points on offer. Its mood (sweet, bored or sly) only chooses
  between pushes that score the same.
- The tiles use sixteen letters, and the game knows about 8,000 words. The list was written by hand
  and isn't a whole dictionary, so the page shows whether a word counts before you push.

## What's proved

The rules are in `seat.stet`, `scoring.stet`, `trip.stet` and `computer.stet`, in site/src. They
have no vars or views, and these claims about them hold for every seat and every road. The proofs
take for granted that each call returns.

- The row always has nine tiles, and a trip always has just the tiles that it started with.
- A push puts the chosen tiles in at the pusher's end, in order, and moves the rest along. The tiles
  that fall off go to the other sibling.
- A bend moves the row one place, and never takes anyone's last tile. Its end tile lands in the lap
  on that side, given two tiles or more between the laps. (A deal has fourteen.)
- The sibling whose turn it is always has a tile to push.
- A word that scores is in the list, has three letters or more, covers the middle and is new. No
  longer word qualifies, and a turn scores nothing only if no word does.
- No word scores twice in a trip.
- A word adds a point a letter to the pusher's score, and nothing to the other's. The leader is the
  sibling with more points.
- In every mood, the computer's push is an allowed one, and no allowed push would score more, with
  the turn's bend counted.

## What's only tested

- What the claims take as given: looking a word up in the list, which pushes are allowed, and that
  the siblings take turns. The list itself is checked for length and letters, but not against a
  dictionary.
- Which tile fills a bend's gap, and which of two equally long words scores.
- The deal, the road, the computer's moods, hints, and the closing list of words that got away.
- That the page plays by the rules and draws what they say. Page tests read back the tiles, the
  scores and the route, and whole games are compared with a separate model of the rules.
- Saving, reloading, full storage, and two tabs that play at once.
- The layout, at four widths from 320 to 1280 pixels.

The page has been tried only in Chromium. The sounds run without an error, but nobody has listened
to them.

## Stet's parts

The page uses Stet's look, icons, dialog, tooltips and shortcuts. It leaves these:

- **toasts**, since the news of each turn belongs in the line on the seat, where the player is
  looking.
- **extra/sortable**, since tiles are picked and not put in order, and have to glide between a lap
  and the row.
- **The shortcuts' sheet and palette**, since a command for each letter would swamp them.
