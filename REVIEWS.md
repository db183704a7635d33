# Reviews

## 2027-01-08, after Mirror (at fce2007)

Two bugs were found, both in the built page in Chromium. E1 is the ground cell just east of the court,
W1 the one just west, and so on.

### Bugs, worst first

**1. A double tap on a question's button also uses the tool on the real palace, and that can be for good.**

- Input: at 667 by 375, by touch, on an empty court, build wells in W1, E1 and E2, and two more on
  top of E1. Pick Hall. Choose Mirror and **Copy east to west**, and tap the middle of **Replace it**
  twice, about 150 ms apart.
- Right answer: the wings match and the east one is as it was, as after a single tap. Those are the
  ticket's two "must hold" rules, and the player never aimed at a cell.
- What it did: it mirrored, and then turned the well in E2 into a hall, with no notice. Seven seconds
  later that hall had a fresco, so the well can never be put back. At 390 by 800, the well on top of
  E1 became a hall. With a mouse at 1280 by 800, and wells out to E5, a double click did that to E1's
  top well.
- **Discard the draft** does it too, under the words "The palace will stay as it is". With the same
  wells at 667 by 375, draft a hall on top of E1, choose Discard, and tap **Discard the draft** twice.
  The real palace gains a hall on top of E2.

**2. A merge can take an unrelated palace for a tab's copy, so that the copy is lost and the other palace gets its ships.**

- Input:
  1. In Phaistos, build a hall in E1, and storerooms in E2, in E3 and on top of E3. Wait for 1 fresco,
     9 jars and 2 ships. Open a second tab, and go back to the first.
  2. Fill the browser's storage. Build a hall in W1, and wait for its fresco, which can't be saved.
  3. Go to the second tab, and free the storage. There, build a well in E4. Then found Malia, build
     halls in its E1 and W1, and wait for their frescoes.
  4. Go back to the first tab.
- Right answer: by README.md's "Saving", neither Phaistos has all the other's moves, so the first tab's
  is "kept whole as a further palace". That's Zakros, with 5 rooms, 2 frescoes and 9 jars, and Malia
  still has 1 ship. The page does just that if Malia's two rooms are porches.
- What it did: it said "this tab's Phaistos is kept as Malia", and showed Malia's own 2 rooms and 0 jars.
  There's no Zakros, and Phaistos has nothing in W1, so the palace of 5 rooms is gone. Malia, which
  never held a jar, now has Oil for the Winter. It's the same after a reload.

### For the owner to decide

Each of these was seen, and most look deliberate.

- **Closing a tab loses its drafts without a question,** however large they are, though Discard asks.
  README.md and Rules both say that they go.
- **A reload makes a draft's mirror final.** Draft halls in E1 to E3, and choose **Copy west to east**
  by mistake. They go without a question, and after a reload Undo can't bring them back.
- **A fresco and its ship can go if two windows save at the same moment.** One window finishes a first
  fresco, and another that hasn't yet heard of it takes the room down. The first then goes from 1 fresco
  and 1 ship to none, with no notice. This takes a race of milliseconds, and was only seen with a window
  made late on purpose, as in two_windows.tests. The limits in "Saving" don't name it.
- **Mirror's reason can go stale.** It still said "It's 2 sets of doors short" once 18 jars had come in
  and the mirror was allowed.
- **The smallest upright phones scroll,** though the ticket asks for no scrolling on a phone. At 320 by
  568 and 375 by 553, under a long commission, the page is about 45 px too tall, and 78 in a draft. The
  ticket's own two sizes fit.
- **A save that can't be read is put aside for good** at the next move. Its text is kept, even if that
  happens twice, but a player has no way to get it back.

### What else was tried, and held

- 1,560 random steps by keys, against a model written apart from the code: tools, drafts, Undo, Redo,
  Build it, Discard, and 114 mirrors that were made. The pieces, doors, light, counts of bright, dim and
  dark rooms, refusals and questions all agreed, and no fresco changed.
- Shortcuts while a menu, Rules or a question is open. Double clicks on Mirror's choices, Build it and
  Discard.
- Killing the browser just after a mirror. Leaving a draft, and coming back after another tab had built.
- 40 palaces of 84 pieces, where a move took about 35 ms. The layout at 13 sizes of window.

Only Chromium was tried, and its touch screen was emulated.
