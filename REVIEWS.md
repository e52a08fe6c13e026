# Reviews

## 2027-01-09, at a9dda11

One small bug, in the layout. None was found in the tiles, the scores, the computer or Our words.

### Bug: a short phone held sideways doesn't show a whole turn

- **Input.** Open a new trip in a window of 568 by 232, about what a small phone has left under its
  browser's bars. Then try 568 by 260, with a lap of twelve tiles, as in BDGHLNRABCDE AMPSBCDHL PT.
- **Right answer.** Both laps and all the buttons are in view. README.md promises a whole turn with
  no scrolling in "any window that's wider than it's high, and under 1000 by 500 pixels".
- **What it did.** At 568 by 232, **Hint** and **Swap** are wholly below the window, at 234 to 276
  pixels, and a lap's sixth and seventh tiles are cut off. At 568 by 260, those buttons and the
  lap's third line are cut in half. The turn needs 278 pixels, so 640 by 280 just fits. The sizes
  that the owner asked for, 800 by 380 and 667 by 375, are well above that.

### Gaps for the owner to decide

README.md names each of these. Each was tried, and could cost a player something.

1. **A tab that's still running an older page shows wrong scores, and its turns are lost.** With
   GRAMPS added, Tess pushes GR from BDGHLNR AMPSBCDHL DGLMNPT in a new tab, and has 6. A tab from
   before Our words shows 5, with no warning. Turns played there get "Your changes couldn't be saved
   on this device", and a reload goes back to 6 to 0. Tabs from before reaches, and from before
   lists had names, did the same. README.md says that such a tab changes the saved trip, but none
   did. That happened only when the older page was served again, as after a rollback: one move
   there turned Tess's GRAMPS into RAMPS for good, against rule 4.
2. **A word that's added while storage is full can be lost, though room comes back.** The page says
   "Added GRANDMAMA.", and that it couldn't save. Once there was room, a move and a new trip were
   saved, but the word wasn't, and after a reload it was gone from Our words, against rule 8. The
   notice did stay up. README.md's "next change that fits" has to be a change to Our words.
3. **A killed browser can lose the trip, and the deal in its place can lack the added words.** On a
   first visit, GRAMPS was added, a new trip set off, and the browser was killed a second later.
   GRAMPS came back, but with another deal that didn't know it, as Our words then said. A kill after
   eight seconds lost nothing, and no kill lost a word.
4. **Saved words that can't be read vanish without a message.** With the saved text cut short, or
   out of order, Our words is just empty. The text is set aside, but the page can't bring it back.
5. **Two tabs that add a word at the same instant lose one.** That happened 8 times in 8, and never
   when they were 50 ms apart, so a person is unlikely to meet it.

### What was tried

All of it was on the built page, in Chromium.

- 63 whole trips, of 1,248 turns, by mouse at 1280 by 800 and by touch at 320 by 640 and 667 by 375,
  with reloads along the way. They were against a friend and the computer, each with 30 added words
  that its deal could make, and 398 turns scored one. The tiles, scores, chosen line, **Hint**,
  **Show it**, the computer's points and the words that got away all matched a model that was
  written for this review.
- Thirty texts in Our words, among them accents, emoji, odd spaces, markup and 200,000 letters.
- Keys in the help and in New trip, held Enter, shifted digits and the number pad. Double clicks and
  taps on **Add**, a word's button and **Hint**.
- Two windows playing one trip against the computer, storage that's blocked, and games that were
  edited by hand.
- Windows from 280 to 1366 pixels wide, and thirty of the widest words on three phones.
- A sample of everyday words, crude words and names against the newest list.
