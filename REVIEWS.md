# Reviews

## 2027-01-09, at a9dda11

One small bug, in the layout. None was found in the tiles, the scores, the computer or Our words.

### Bug: a short phone held sideways doesn't show a whole turn

- **Input.** Open a new trip in a window of 568 by 232, about what a small phone has left under its
  browser's bars. Then try 568 by 260, with a lap of twelve tiles, as in BDGHLNRABCDE AMPSBCDHL PT.
- **Right answer.** Both laps and all the buttons are in view. README.md promises a whole turn with
  no scrolling in "any window that's wider than it's high, and under 1000 by 500 pixels".
- **What it did.** At 568 by 232, **Hint** and **Swap** are wholly below the window, at 234 to 276
  pixels, and a lap's sixth and seventh tiles are cut off. At 568 by 260, those buttons and the
  lap's third line are cut in half. The turn needs 278 pixels, so 640 by 280 just fits. The sizes
  that the owner asked for, 800 by 380 and 667 by 375, are well above that.

### Gaps for the owner to decide

README.md names each of these. Each was tried, and could cost a player something.

1. **A tab that's still running an older page shows wrong scores, and its turns are lost.** With
   GRAMPS added, Tess pushes GR from BDGHLNR AMPSBCDHL DGLMNPT in a new tab, and has 6. A tab from
   before Our words shows 5, with no warning. Turns played there get "Your changes couldn't be saved
   on this device", and a reload goes back to 6 to 0. Tabs from before reaches, and from before
   lists had names, did the same. README.md says that such a tab changes the saved trip, but none
   did. That happened only when the older page was served again, as after a rollback: one move
   there turned Tess's GRAMPS into RAMPS for good, against rule 4.
2. **A word that's added while storage is full can be lost, though room comes back.** The page says
   "Added GRANDMAMA.", and that it couldn't save. Once there was room, a move and a new trip were
   saved, but the word wasn't, and after a reload it was gone from Our words, against rule 8. The
   notice did stay up. README.md's "next change that fits" has to be a change to Our words.
3. **A killed browser can lose the trip, and the deal in its place can lack the added words.** On a
   first visit, GRAMPS was added, a new trip set off, and the browser was killed a second later.
   GRAMPS came back, but with another deal that didn't know it, as Our words then said. A kill after
   eight seconds lost nothing, and no kill lost a word.
4. **Saved words that can't be read vanish without a message.** With the saved text cut short, or
   out of order, Our words is just empty. The text is set aside, but the page can't bring it back.
5. **Two tabs that add a word at the same instant lose one.** That happened 8 times in 8, and never
   when they were 50 ms apart, so a person is unlikely to meet it.

### What was tried

All of it was on the built page, in Chromium.

- 63 whole trips, of 1,248 turns, by mouse at 1280 by 800 and by touch at 320 by 640 and 667 by 375,
  with reloads along the way. They were against a friend and the computer, each with 30 added words
  that its deal could make, and 398 turns scored one. The tiles, scores, chosen line, **Hint**,
  **Show it**, the computer's points and the words that got away all matched a model that was
  written for this review.
- Thirty texts in Our words, among them accents, emoji, odd spaces, markup and 200,000 letters.
- Keys in the help and in New trip, held Enter, shifted digits and the number pad. Double clicks and
  taps on **Add**, a word's button and **Hint**.
- Two windows playing one trip against the computer, storage that's blocked, and games that were
  edited by hand.
- Windows from 280 to 1366 pixels wide, and thirty of the widest words on three phones.
- A sample of everyday words, crude words and names against the newest list.

## 2027-01-09, a second review, at c1014e3

This one looked where the review above didn't. It found two small bugs, one in the word list and one
in the layout, and none in the rules, the computer or the saving. The findings above still stand,
since no code has changed.

### Bug 1: GASMANS scores, and GASMEN doesn't

- **Input.** On a straight road with the newest list, Tess pushes G from BDGHLNR ASMANSBCD DGLMNPT,
  and then, in another trip, from BDGHLNR ASMENBCDH DGLMNPT.
- **Right answer.** 6 for GASMAN, and then 6 for GASMEN, which is its plural. GASMANS isn't a word,
  and the owner had MISLEADED and "any other plain misspelling" taken out when this list was made.
- **What it did.** "Tess scored 7 for GASMANS", and then "Tess scored 3 for MEN". The computer plays
  it too: from BDHLMNR CGASMANDB DGLSNPT, after Tess pushes B, Ned reaches over for 7.

### Bug 2: with reduced motion, a speech bubble covers the bend's sign for the whole turn

- **Input.** Turn on the device's "reduce motion", and hold a phone upright, at 320 by 640. From
  BCDGHMN GCPLGNETB DGLMNPT, between friends and with a bend on turn 6, each sibling pushes their
  oldest tile until that turn comes.
- **Right answer.** The sign can be read while the move is chosen, since the brief has bends
  announced. Without that setting, the bubble fades after three seconds.
- **What it did.** Ten seconds later, with a tile picked, "Stop breathing my air." still hid the
  whole arrow and a third of "Bend after this move". At 360, 375 and 390 pixels wide, each of three
  remarks hid the whole arrow. "Everything slides left" could always be read. How much of the words
  is hidden will depend on the phone's fonts.

### Gaps for the owner to decide

1. **One stray tap throws away a finished trip.** **Again** takes the place of **Push** before the
   result is shown. Between friends, another tap one second after the last push dealt a new
   trip, and the result never came. On a phone held sideways, **See the seat** lies over
   **Again**, so two taps half a second apart did the same. Nothing asks first, and nothing brings
   the trip back. A quick double click or tap was safe in both places.
2. **A slow double tap removes two of Our words.** The next word slides under the finger, so taps
   450 ms apart took both, and the news names only the last. Taps 300 ms apart took one.
3. **Some everyday words and endings are still missing,** as README.md allows. THREATEN scored 6 for
   THREAT, CHAPPED would get 3 for APP, and CHORTLE nothing. HANDLEBAR, LOATHSOME, SMARTEN, SINGLED,
   BEECHES, CELEBS and POOPED aren't known either. PALMTOP, PENTACLE and BESTRIDE came into the
   newest list without their S, though the owner asked for an added word's endings.
4. **Enter after a click on Hint spends a Show it,** with no tile picked. The hint has just said
   that there's a word, and Enter is otherwise the key that pushes.

### What was tried

All of it was on the released page, in Chromium.

- The whole of the newest list was read for misspellings, names, slurs and crude words. That was by
  eye, with no dictionary at hand. GASMANS was the only plain fault.
- 32 whole trips and 677 turns in all, 270 of them in trips saved as the oldest page would, at five
  sizes from 390 by 844 to 1600 by 900. A new model checked what the first didn't: that each of 245
  sweet and sly moves was one that its mood likes best, the lines with blanks, the ring on the loose
  tile, the reach labels, the route and its sign, the winner, and where each tile is drawn, with up
  to fourteen in a lap. All of it matched.
- A hidden tab, a frozen one, and Back to a page whose trip had moved on in another tab or was in
  the middle of a move. **New trip** at six moments of a turn and the computer's reply.
- Adding and removing words with the clock set back a day, and removing them all.
- A processor six times slower, where no pause was over about half a second. Losing the network in
  the middle of a trip, which plays on, though the page can't be reloaded until it's back.
- A whole trip by Tab and Space alone, Caps Lock, and Enter after a click elsewhere on the page.
- Dark mode, forced colors, large type, and nine-letter words in the result at 320 pixels. With type
  half as large again, the words in **New trip** spill out of their boxes, but can be read.
- Full storage on three phones. The notice covers some of the buttons until it's dismissed, once.
