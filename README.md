# The Middle of the Seat

A word game for two siblings on a long drive. Nine letter tiles lie across the back seat. You push
one or two in from your side, and try to land a word on the middle. Whatever falls off the far end
drops into your sibling's lap. Play a friend on the same screen, or the computer.

Click or type one or two of your letters, and press **Push** or Enter. The lines above the row show
where the letters will land. Backspace puts a tile back, and ← or → swaps two. **Hint** gives the
length of the best word, and **Show it** lines that word up, three times a trip for each
sibling. The game is saved in the browser, so it carries on after a reload.

Once in every six turns you can **reach over** instead. Pick one tile, tap a place in the row or type
its number, and press **Reach over** or Enter.

A family can add its own words, under **Our words** in **How to play**. They count from the next
trip.

The page is HTML and SVG, written in Stet. **Stet's pages are experimental.** The commands need Node
22.15 or later, and some of the tests need Chromium.

    stet run --watch    # serves it at http://127.0.0.1:8080
    stet test           # runs the tests
    stet prove          # proves the claims
    stet release        # writes the site to site/dist

## The rules that it keeps

These three are from [the brief](SPEC.md):

1. Tiles are never created or lost, and anything pushed off goes to the other sibling.
2. Only the longest new word covering the middle scores, once per trip.
3. The computer never overlooks a word that it can make on its current turn.

A word there means one in the trip's own list, which includes its added words. The owner has added
these:

4. A change to the word list never changes the words, scores or winner of a trip that has begun.
5. Nobody reaches over twice in the same six turns, or at all in a trip that began without reaches.
6. A tile that a reach knocks out goes to the other sibling, and rule 3 covers reaches too.
7. Wherever an added word counts, it counts alike for both siblings, the computer and the hints.
8. An added word stays in Our words until someone removes it, and a removed one stays out. A refusal
   changes nothing.
9. A finished trip stays until someone chooses **Drive again** or **Set off**.

Where the brief is silent, the page decides:

- Each lap starts with seven tiles, and Tess, on the left, goes first. A trip has 12, 18 or 30
  turns. The higher score wins, and a tie is possible.
- No word is dealt onto the middle, but the first push can put one there.
- A word has three letters or more, reads from left to right, and scores a point a letter.
- A word is new if neither sibling has scored it on this trip. If the longest word has been used,
  the longest unused one scores. Of two that are equally long, the one further left scores.
- A word that was already over the middle scores for whoever moves next, if it still covers the
  middle and is the longest new word. So after Tess's START, Ned may get TART.
- A bend slides the row one place after that turn's move. The row is read once, after both, and the
  word goes to whoever moved. So a word that the bend carries off the middle doesn't score.
- Every bend is on the route from the start, and each sibling gets one in every six turns: 1 to 6,
  7 to 12, and so on. The first two turns have none.
- In a bend, the end tile drops into the lap on that side. The gap is filled by the oldest tile of
  the lap beside it, or from the other lap if that would take someone's last tile.
- The computer always takes the most points on offer, and reaches only if that scores more than
  every push. Its mood (sweet, bored or sly) only chooses between the moves that are left. Sweet
  leaves you the most ways to score, sly leaves you the shortest best word, and bored doesn't look
  ahead. Sweet and sly count your reach, if you'll have one.
- Each sibling has **Show it** three times a trip. Showing the same turn's word again costs nothing,
  and a double click on **Hint** is just a hint.
- The result opens by itself a moment after the last move. **Result** takes the place of **Push**,
  and opens it at any time. **Drive again** does nothing in the first second after each opening,
  since on a small phone it appears where **Push** was.
- A saved game that was edited by hand only has to be playable.
- The computer moves only in a tab that can be seen.
- A speech bubble goes after three seconds, with "reduce motion" on or off.
- A phone held sideways shows a whole turn with no scrolling: the row, the lines above it, both
  laps, the buttons, both scores, both reaches, the news and any bend. The title and the scenery
  make way. That's any window that's wider than it's high, and under 1000 by 500 pixels, down to
  568 by 232. Under 320 high, the tiles and buttons are smaller, and a lap has two lines of seven.
- The tiles use sixteen letters, and a new trip knows 17,502 words, and the family's own. No list is
  complete. This one was written by hand and isn't a whole dictionary, so the page shows whether a
  word counts before you push. British and American spellings both count, and names, abbreviations,
  slurs and crude words aren't built in.
- A trip keeps the list that it began with, to its end. That goes for its scores, the lines above
  the row, hints, the computer, the words that got away and the count in the help. A first visit,
  **New trip** and **Drive again** deal and play by the newest list.
- A saved game that names no list has the first, of 7,978 words. The second has 17,469. A game that
  names a list which the page doesn't have can't be read.

### Reaching over

- In place of a push, a sibling may put one tile from their lap on any of the row's nine places. The
  tile that lay there drops into the other lap as its newest, even if it has the same letter, and
  nothing slides. Any bend follows, and the row is read and scored just as after a push.
- Each sibling has one reach in turns 1 to 6, one in 7 to 12, and so on. It's spent whether or not
  it scores, and an unused one is lost.
- A label by each score says whether that sibling has their reach, and if not, on which turn the
  next comes, or that none does. Both come with the first of the six turns, so Ned's label says turn
  7 though he plays on turn 8.
- With one tile picked, the row's places are numbered 1 to 9 from the left. Choosing one shows how
  the row will read and what would score, and nothing is spent until **Reach over** or Enter.
  Another place moves the choice. The same place, a second tile or Backspace goes back to a push.
- Trying a place with no reach left, or without just one tile picked, changes nothing, and the news
  says why.
- **Hint** gives the length of the best push's word, or says that no push scores. If a reach that
  the sibling has would score more, it gives that length too. **Show it** lines up the better move,
  or the push on a tie, and spends no reach.
- The words that got away count a reach only if the sibling had one on that turn, and mark the words
  that needed it. A turn still adds only its best word, so a reach's can take the place of a push's.
- A first visit, **New trip** and **Drive again** have reaches. The deal takes no account of them,
  so a first push can still make a word.
- A trip that began before reaches has none, to its end. Its labels and its help say so, and its row
  can't be tapped.
- A saved game with a reach that wasn't allowed can't be read.

### Our words

- Type a word, and press **Add** or Enter. Capitals, and spaces around the word, don't matter. The
  words are listed in capitals, in alphabetical order, each with a button that removes it. Typing
  there never picks a tile or plays a move.
- A word is refused if it has anything but the tiles' sixteen letters, has fewer than 3 or more than
  9, is in the newest built-in list, has been added already, or would be the 31st. The refusal names
  the first of those that applies, and leaves the text in the box.
- An added word counts like any other, in just that spelling: in the scores, the lines above the
  row, **Hint**, **Show it**, the computer's moves, the words that got away, the help's count and
  the deal.
- **Adding or removing a word takes effect on the next trip,** because of rule 4. A trip's list is
  the built-in one and Our words as they were when it was dealt, even if nobody has moved yet. Our
  words says so while the two differ.
- The words are kept in this browser, apart from the game. So they outlast a reload, a new trip, and
  a saved game that can't be read.
- If storage is full, the page says so, and the change waits in that tab. It's saved, if it fits,
  whenever a move, a new trip or another change is saved in any tab. It goes on top of what other
  tabs have changed meanwhile, and waits on if together they'd make more than 30 words.

## Changing the words

The lists are in site/src/words. Saved games are scored from them, so never edit one that has been
released. Add a case to `WordList` in `dictionary.stet`, make it `newest`, give it its counts and
checksum in `dictionary.tests`, and run `stet accept`. If it takes in a word that a family has
added, that stays in Our words, and is counted once.

## What's proved

These hold for every seat, road and word list, with any added words. They're about the rules, in the
files of site/src that are named here. That the page follows those rules is only tested.

**Tiles** (`seat.stet`)

- The row always has nine tiles, and a trip always has just the tiles that it started with.
- A push may be any one tile of the lap, or any two in either order. It puts them in at the pusher's
  end, in order, and moves the rest along. The tiles that fall off go to the other sibling.
- A reach may put any tile of the lap on any of the nine places. The tile that lay there joins the
  other sibling's lap, and the rest of the row stays where it is.
- A bend moves the row one place. Its end tile drops into the lap on that side, and the gap is
  filled by the oldest tile of the lap that the rules name. It never takes anyone's last tile.
- A lap keeps its order through every push, reach and bend, and new tiles join its end. So its first
  tile is its oldest.

**Turns and scores** (`scoring.stet`, `trip.stet`)

- A trip starts from the seat, road and list that it was given, with no score. Tess goes first, the
  siblings take turns until the road ends, and the seat changes only by their moves and its bends.
- No turn changes a trip's list, or whether it has reaches. The rest of rule 4 is only tested: that
  a change to Our words, or a newer built-in list, leaves a trip that has begun alone.
- The sibling whose turn it is always has a tile to push.
- Nobody reaches over twice in the same six turns, or at all in a trip without reaches. In a trip
  with them, a sibling who hasn't yet reached in these six turns may.
- The next reach is said to come on turn 7, 13, 19 or 25, whichever is next, if the trip gets there.
- A word that scores is in the trip's list, has three letters or more, covers the middle and is new.
  No longer word qualifies, nor an equally long one further left, and a turn scores nothing only if
  no word does.
- No word scores twice in a trip.
- A word adds a point a letter to the mover's score, and nothing to the other's. The leader is the
  sibling with more points.

**The computer and hints** (`computer.stet`, `record.stet`)

- In every mood, the computer makes an allowed move that scores as much as any could, with the
  turn's bend counted. It reaches only if that scores more than every push.
- Among such moves, it takes one that its mood rates highest. The ratings are only tested.
- A hint's move also scores as much as any could, and is a reach only if that beats every push. The
  push that it's compared with is the best one.
- **Show it** uses up one of that sibling's three, and never one of the other's. A fourth is
  refused, but showing the same turn's word again is free.

**Our words** (`our_words.stet`, `dictionary.stet`, `computer.stet`)

- Our words has 30 words at most, in alphabetical order, with none twice. Each has 3 to 9 of the
  tiles' letters.
- A word is accepted just when it has such letters, is neither in the newest list nor added already,
  and there's room. A refusal changes nothing. Trimming the text, putting it in capitals, and which
  trouble a refusal names, are only tested.
- Adding or removing a word changes no other word. The rest of rule 8, that the browser keeps them,
  is only tested.
- When changes that couldn't be saved are laid over another tab's words, each changed word is in or
  out as it was left, and every other is as that tab has it. That they're held back only if there
  would be more than 30 is only tested.
- A trip's added words count for both siblings. A move that leaves a new one over the middle, after
  any bend, scores at least its length. Neither the computer nor a hint settles for less.
- Adding a word makes no other spelling count.

**New and saved games** (`deal.stet`, `record.stet`)

- A new game has the chosen settings, the newest list, the added words that it's given, reaches,
  seven tiles in each lap, and 12, 18 or 30 turns to match its destination. Each sibling gets one
  bend in every six turns, and the first two turns are straight.
- No word, built in or added, lies on its middle, and the first push can make one. The dealer checks
  that on every deal, and deals again if it has to. That it ever finds such a deal is only tested.
- A game that was played by the rules can always be read back from the text that it's saved as. It
  has the same tiles, road, list, added words, reaches and moves, and so the same scores.
- A saved game with a move that wasn't allowed, such as a second reach in six turns, is refused.
- Reading an older page's game is only tested: it gets the first list if it names none, and has no
  reaches or added words if it doesn't mention them.

**What the page is given to draw** (`outlook.stet`, `spots.stet`)

- Once tiles are picked, their line above the row has just the letters and the word that the move
  would give. A line with blanks promises no word.
- No tile vanishes or is doubled while a turn plays out. At rest, each is at its place in its lap or
  the row.

### Where the proofs stop

- They don't rule out a panic or an endless loop.
- They take the built-in lists, and looking a word up in one, as given.
- They don't cover the page. So it's only tested that a tap or a key makes the move that was meant,
  that each **Show it** is counted, that a new trip is given Our words, and that anything is saved.
  The compiler does check that only saving the game, saving Our words and the Sound button write to
  storage, and that only the result and **New trip** can start another trip.
- They don't cover what the page draws or says. That includes the lengths in a hint's sentence, the
  winner's name and the words that got away.

## What's checked as it runs

A saved game is replayed when it's read, and one with an impossible seat or move, or an unknown
list, gives way to a new deal. That deal isn't saved until someone plays. Nothing checks that a game
which was edited by hand has a fair deal, a fair road, a true count of **Show it**, or added words
that Our words would accept.

A move, a **Show it** or a new trip is dropped if another tab has changed the game since this one
last heard. A word is added to, or removed from, the newest saved words, so a tab that's behind
undoes nothing.

## Limits

- A tab that's still running an older page can show a wrong score for a newer trip, or another trip
  altogether. It saves no move over the newer trip, and says that it couldn't save. Reload it.
- If an older page is served again, as after a rollback, a move there does change a newer trip: it
  loses what that page doesn't know, or is replaced if that page can't read it.
- A browser that's killed can lose its last minute of turns, or a trip that has just set off. The
  deal in its place may lack the added words, until the next trip.
- Saved words that can't be read count as none, with no message. Their text is set aside when a word
  is added, but the page can't bring it back.
- If two tabs change Our words within a few milliseconds, one change can be lost. So is a change
  that's still waiting for room when its tab is closed or reloaded.
- A slow double tap, of about half a second, can remove two of Our words, since the next one slides
  under the finger. The news names only the last.
- Some everyday words and endings are still missing. Our words can hold 30 of them.
- After a click on **Hint**, with no tile picked, Enter spends a **Show it**.

## What's only tested

- Each word list: its letters, its count at each length, a checksum, and that each word is found.
  The newest is also held to a sample of everyday words and to the rules for spelling endings. No
  list has been checked against a dictionary.
- That games saved with an older list, or before lists had names, keep their words, scores and
  winner, and that each part of the page goes by the trip's list.
- That each part of the page goes by the trip's added words, and that a change to Our words leaves
  the trip under way alone.
- Adding, removing and each refusal's words, and that keys there never pick or play. That the words
  outlast a reload, a new trip, a lost game, and a tab that's behind. That a change made while
  storage is full is saved with the next move or trip, in either of two tabs.
- What each mood prefers, that it counts your reach, and that the mood chosen in the dialog is the
  one that plays.
- Which letters are dealt, that reaches haven't changed the deal of four seeds, and that the bends
  vary in place and go the same ways for both siblings.
- The closing list of words that got away and its marks for a reach, the lines with blanks, the ring
  on the loose tile, and where tiles are while they move.
- Lining up a reach and dropping it, by tapping and by typing, and what the labels, the news and
  **Hint** say about reaches. That a reload or a second tab gives no reach back.
- That the page plays by the rules and draws what they say. Page tests read back the tiles, the
  scores, the route and the count of **Show it**, and whole games are compared with a separate model
  of the rules.
- Saving from the first deal on, reloading, full storage, and tabs that play at once, are hidden or
  have fallen behind.
- That stray taps and keys leave a finished trip alone, and that **Drive again** waits its second.
- Playing by the keyboard, and that Tab reaches every tooltip.
- The layout, at four widths from 320 to 1280 pixels. In a short window, picking never scrolls the
  page, and each dialog opens at its top.
- That a turn fits ten sizes of phone held sideways, down to 568 by 232, with nothing overlapping,
  however the tiles are shared. A lap's buttons are at least 44 pixels square at 667 by 375 and up,
  and 28 at the least size.
- That each stage of a reach fits eleven sizes of window, from 568 by 232 and 320 by 640 to 1280 by
  800.
- That thirty words of nine letters can be read and removed at 320 by 640 and 667 by 375, with
  buttons 44 pixels square, and that a refusal comes into view.
- That a speech bubble goes, and that the page says the same with reduced motion as without.
- That the Sound button silences the notes.

The page has been tried only in Chromium. The sounds run without an error, but nobody has listened
to them.

## Stet's parts

The page uses Stet's look, icons, dialog, tooltips and shortcuts. It leaves these:

- **toasts**, since the news of each turn belongs in the line on the seat, where the player is
  looking.
- **combobox's MultiSelect**, for Our words, since it takes a word at a comma or on leaving the box,
  and Backspace in the empty box removes one. Here only **Add** or Enter adds a word, a refused one
  stays in the box, and only its own button removes one.
- **extra/sortable**, since tiles are picked and not put in order, and have to glide between a lap
  and the row.
- **The shortcuts' sheet and palette**, since a command for each letter would swamp them.
