# The Middle of the Seat

This is a word game for two siblings on a long drive, or for anyone else who likes words. Nine
letter tiles lie across the back seat, between Tess and Ned. You push one or two in from your side,
and try to land a word on the middle. Whatever falls off the far end drops into your sibling's lap.
You can play a friend on the same screen, or the computer, on a phone or a desktop.

## Starting it

The game is a page of HTML and SVG, written in Stet, whose pages are experimental. The commands need
Node 22.15 or later, and some of the tests need Chromium. Run them in this folder.

    stet run --watch    # serves the game at http://127.0.0.1:8080
    stet test           # runs the tests, which takes a few minutes
    stet prove          # proves the claims
    stet release        # writes the site to site/dist

## Playing

Click or type one or two of your letters, and press **Push** or Enter. The lines above the row show
where the letters will land, and whether they make a word. Backspace puts a tile back, and ← or →
swaps two. Here Tess picks G and then R, and pushes:

              Tess's lap       The row                Ned's lap
    Before    B D G H L N R    A M P S [B] C D H L    D G L M N P T
    After     B D H L N        G R A M [P] S B C D    D G L M N P T H L

The row has slid two places, so H and L have dropped into Ned's lap. RAMPS is the longest word that
covers the middle, which is in brackets, so Tess scores 5 and leads 5 to 0.

Once in every six turns you can **reach over** instead. Pick one tile, tap a place in the row or type
its number, and press **Reach over** or Enter. If you're stuck, press **Hint**. **New trip** chooses
who plays Ned and how far you drive, and **How to play** has **Our words**, where a family can add
words for its next trip. The game is saved in the browser, so it carries on after a reload.

## The rules that must always hold

The first three are from [the brief](SPEC.md), and the owner added the rest.

1. Tiles are never created or lost. Any that's pushed off, or knocked out by a reach, goes to the
   other sibling.
2. Only the longest new word covering the middle scores, once per trip.
3. The computer never overlooks a word that it can make on its current turn, by a push or a reach.
4. A trip's words are the built-in list and Our words as they were at its deal. No later change to
   either alters its words, scores or winner, even if nobody has moved yet. The lines above the row,
   the hints, the computer, the words that got away and the help's count all go by those words.
5. Nobody reaches over twice in the same six turns, or at all in a trip that began without reaches.
6. Wherever an added word counts, it counts alike for both siblings, the computer and the hints.
7. An added word stays in Our words until someone removes it, and a removed one stays out. A refusal
   changes nothing.
8. A finished trip stays until someone chooses **Drive again** or **Set off**.

## The other rules

### A trip

- A trip has 12, 18 or 30 turns. Each lap starts with seven tiles, and Tess, on the left, goes
  first. The higher score wins, and a tie is possible.
- A first visit, **New trip** and **Drive again** each deal a trip that has reaches, the newest
  built-in list and Our words. None of its words is dealt onto the middle, but the first push can
  put one there.
- Every bend is on the route from the start. Each sibling gets one in turns 1 to 6, one in 7 to 12,
  and so on, and the first two turns have none.
- A bend slides the row one place after that turn's move. The end tile drops into the lap on that
  side. The gap is filled by the oldest tile of the lap beside it, or from the other lap if that
  would take someone's last tile.
- The result opens by itself a moment after the last move. **Result** takes the place of **Push**,
  and opens it at any time. **Drive again** does nothing in the first second after each opening,
  since on a small phone it appears where **Push** was.
- The result lists the words that got away, and a turn adds only its best one. A reach counts there
  only if the sibling had one on that turn, and a word that needed it is marked.

### Scoring

- A word has three letters or more, reads from left to right, and scores a point a letter.
- The row is read once, after the move and any bend, and the word goes to whoever moved. So a word
  that the bend carries off the middle doesn't score.
- A word is new if neither sibling has scored it on this trip. Of two new words that are equally
  long, the one further left scores.
- A new word that was already over the middle can score for whoever moves next, if it still covers
  the middle. So after Tess's START, Ned may get TART.
- The tiles use sixteen letters, and the newest list has 17,502 words. It was written by hand, and
  isn't a whole dictionary. British and American spellings both count, and names, abbreviations,
  slurs and crude words aren't built in.

### Reaching over

- In place of a push, a sibling may put one tile from their lap on any of the row's nine places. The
  tile that lay there becomes the other lap's newest, even if it has the same letter, and nothing
  slides.
- Each sibling has one reach in turns 1 to 6, one in 7 to 12, and so on. It's spent whether or not
  it scores, and an unused one is lost.
- A label by each score says whether that sibling has their reach, and if not, on which turn the
  next comes, or that none does. Both come with the first of the six turns, so Ned's label says turn
  7 though he plays on turn 8.
- With one tile picked, the row's places are numbered 1 to 9 from the left. Choosing one shows how
  the row will read and what would score, and nothing is spent until **Reach over** or Enter.
  Another place moves the choice. The same place, a second tile or Backspace goes back to a push.
- Trying a place with no reach left, or without just one tile picked, changes nothing, and the news
  says why.

### The computer and the hints

- The computer always takes the most points on offer, and reaches only if that scores more than
  every push. Its mood only chooses between the moves that are left. Sweet leaves you the most ways
  to score, sly leaves you the shortest best word, and bored doesn't look ahead. Sweet and sly count
  your reach, if you'll have one.
- The computer moves only in a tab that can be seen.
- **Hint** gives the length of the best push's word, or says that no push scores. If a reach that
  the sibling has would score more, it gives that length too.
- **Show it** then lines up the better move, or the push on a tie, and spends no reach. Each sibling
  has it three times a trip. Showing the same turn's word again costs nothing, and a double click on
  **Hint** is just a hint.

### Our words

- Type a word, and press **Add** or Enter. Capitals, and spaces around the word, don't matter. The
  words are listed in capitals, in alphabetical order, each with a button that removes it. Typing
  there never picks a tile or plays a move.
- A word is refused if it has anything but the tiles' sixteen letters, has fewer than 3 or more than
  9, is in the newest built-in list, has been added already, or would be the 31st. The refusal names
  the first of those that applies, and leaves the text in the box.
- An added word counts like any other, in just that spelling. If a later built-in list takes it in,
  it stays in Our words, and is counted once.
- While Our words differs from the trip's copy, it says that the change waits for a new trip.
- The words are kept in this browser, apart from the game. So they outlast a reload, a new trip, and
  a saved game that can't be read.

### Saving

- A saved game is replayed when it's read. One with an impossible seat, a move that wasn't allowed,
  or a list that the page doesn't have gives way to a new deal, which isn't saved until someone
  plays.
- A game that was edited by hand only has to be playable. Nothing checks its deal, its road, its
  count of **Show it** or its added words.
- A move, a **Show it** or a new trip is dropped if another tab has changed the game since this one
  last heard. A word is added to, or removed from, the newest saved words, so a tab that's behind
  undoes nothing.
- If storage is full, the page says so, and a change to Our words waits in that tab. It's saved, if
  it fits, whenever a move, a new trip or another change is saved in any tab. It goes on top of what
  other tabs have changed meanwhile, and waits on if together they'd make more than 30 words.

### The screen

- A phone held sideways shows a whole turn with no scrolling: the row, the lines above it, both
  laps, the buttons, both scores, both reaches, the news and any bend. The title and the scenery
  make way. That's any window that's wider than it's high, and under 1000 by 500 pixels, down to
  568 by 232. Under 320 high, the tiles and buttons are smaller, and a lap has two lines of seven.
- A speech bubble goes after three seconds, with "reduce motion" on or off.

### Older trips

- A saved trip that names no list has the first, of 7,978 words. The second has 17,469. One that
  mentions no added words has none.
- A trip that was saved before there were reaches began without them. Its labels and its help say
  so, and its row can't be tapped.

## What's proved, and what's only tested

The proofs are about the rules, in the files of site/src that are named below. They hold for every
seat, road and word list, with any added words, though they don't rule out a panic or an endless
loop.

**Tiles** (`seat.stet`). It's proved that the row always has nine tiles, and that a trip always has
just the tiles that it started with. A push may be any one tile of the lap, or any two in either
order, and a reach may put any tile on any place. Each push, reach and bend moves the tiles just as
the rules say. A lap keeps its order, with new tiles at its end, and no bend takes a last tile.

**Turns and scores** (`trip.stet`, `scoring.stet`). It's proved that a trip starts with no score,
that Tess goes first, and that the siblings take turns until the road ends. The seat changes only by
their moves and its bends, and whoever's turn it is has a tile to push. Rules 2 and 5 are proved,
and so are the rules for which word scores, who gets its points, who leads, when a sibling may reach
and which turn brings the next reach. No turn changes a trip's words, or whether it has reaches. The
rest of rule 4 is only tested: that a change to Our words, or a newer list, leaves a trip alone.

**The computer and the hints** (`computer.stet`, `hint.stet`, `record.stet`). Rule 3 is proved: in
every mood the computer makes an allowed move that scores as much as any could, with the bend
counted, and it reaches only if that beats every push. Among such moves it takes one that its mood
rates highest, but the ratings are only tested. A hint's move is proved to be as good, and the push
that it's compared with is the best one. **Show it** uses up one of that sibling's three, and never
one of the other's. A fourth is refused, and a repeat on the same turn is free.

**Our words** (`our_words.stet`, `dictionary.stet`, `computer.stet`). It's proved that there are 30
at most, in order, with none twice, and that a word is accepted just when the rules allow it. A
refusal changes nothing, and adding or removing a word changes no other. Rule 6 is proved for the
scores, the computer and the hints, and adding a word makes no other spelling count. When waiting
changes are laid over another tab's words, each changed word is in or out as it was left, and every
other is as that tab has it. It's only tested that they're held back just when there would be more
than 30, that typed text is tidied, and that a refusal names the right trouble.

**New and saved games** (`deal.stet`, `record.stet`). It's proved that a new game has the chosen
settings and length, the newest list, the added words that it's given, reaches, seven tiles in each
lap, and one bend for each sibling in every six turns, after two straight ones. The dealer checks on
every deal that no word lies on the middle and that the first push can make one, and deals again if
it has to. A game that was played by the rules can always be read back from its saved text, with the
same scores, and one with a move that wasn't allowed is refused. It's only tested that the dealer
ever finds a deal, which letters it deals, that the bends vary, and that older pages' saves are read
as they should be.

**What the page is given to draw** (`outlook.stet`, `spots.stet`). It's proved that the picked
tiles' line above the row has just the letters and the word that the move would give, and that a
line with blanks promises no word. No tile vanishes or is doubled while a turn plays out, and at
rest each is in its place. The letters of the lines with blanks, the ring on the loose tile, and
where tiles are while they move are only tested.

**The word lists are only tested.** The proofs take them, and looking a word up, as given. Each list
is held to its counts and a checksum, and the newest to a sample of everyday words and to the rules
for spelling endings. None has been checked against a dictionary.

**The page itself is only tested.** That goes for what it draws and says, including a hint's
sentence, the winner's name and the words that got away. It goes too for what each tap and key does,
for counting each **Show it**, for giving a new trip Our words, and for all saving, and so for rule 8
and the rest of rule 7. The compiler does check that only saving the game, saving Our words and the
Sound button write to storage, and that only the result and **New trip** can start another trip.

The tests play the page by pointer, touch and keyboard, with reloads, full storage and several tabs,
and they compare whole games with a separate model of the rules. They measure the layout in windows
from 320 to 1280 pixels wide, and down to 232 high. The page has been tried only in Chromium, and
the sounds run without an error, but nobody has listened to them.

## Limits

- A tab that's still running an older page can show a wrong score for a newer trip, or another trip
  altogether. It saves no move over the newer trip, and says that it couldn't save. Reload it.
- If an older page is served again, as after a rollback, a move there does change a newer trip: it
  loses what that page doesn't know, or is replaced if that page can't read it.
- A browser that's killed can lose its last minute of turns, or a trip that has just set off. The
  deal in its place may lack the added words, until the next trip.
- Saved words that can't be read count as none, with no message. Their text is set aside when a word
  is added, but the page can't bring it back.
- If two tabs change Our words within a few milliseconds, one change can be lost. So is a change
  that's still waiting for room when its tab is closed or reloaded.
- The notice that something couldn't be saved covers some buttons until it's dismissed.
- A slow double tap, of about half a second, can remove two of Our words, since the next one slides
  under the finger. The news names only the last.
- Some everyday words and endings are still missing. Our words can hold 30 of them.
- After a click on **Hint**, with no tile picked, Enter spends a **Show it**.

## Changing the words

The lists are in site/src/words. Saved games are scored from them, so never edit one that has been
released. To make another:

1. Put the words that it adds, and those that it removes, in two new files there.
2. Add a case to `WordList` in `dictionary.stet`, look its words up and count them as the others do,
   and make it `newest`.
3. Give it its files, counts and checksum in `dictionary.tests`.
4. Run `stet accept`, and bring the counts in this file up to date.

The dealer goes by the newest list, so new words can change the seats that `deal.tests` expects of
four seeds.

## Stet's parts

The page uses Stet's look, icons, dialog, tooltips and shortcuts. It leaves four others.

- It has no **toasts**, since the news of each turn belongs in the line on the seat, where the
  player is looking.
- Our words isn't **combobox's MultiSelect**, since that takes a word at a comma or on leaving the
  box, and Backspace in the empty box removes one. Here only **Add** or Enter adds a word, a refused
  one stays in the box, and only its own button removes one.
- The laps aren't **extra/sortable**, since tiles are picked and not put in order, and have to glide
  between a lap and the row.
- It has no **shortcuts' sheet or palette**, since a command for each letter would swamp them.
