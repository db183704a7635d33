# Reviews

## 2027-01-08, after Mirror (at fce2007)

Two bugs were found, both in the built page in Chromium. E1 is the ground cell just east of the court,
W1 the one just west, and so on.

### Bugs, worst first

**1. A double tap on a question's button also uses the tool on the real palace, and that can be for good.**

- Input: at 667 by 375, by touch, on an empty court, build wells in W1, E1 and E2, and two more on
  top of E1. Pick Hall. Choose Mirror and **Copy east to west**, and tap the middle of **Replace it**
  twice, about 150 ms apart.
- Right answer: the wings match and the east one is as it was, as after a single tap. Those are the
  ticket's two "must hold" rules, and the player never aimed at a cell.
- What it did: it mirrored, and then turned the well in E2 into a hall, with no notice. Seven seconds
  later that hall had a fresco, so the well can never be put back. At 390 by 800, the well on top of
  E1 became a hall. With a mouse at 1280 by 800, and wells out to E5, a double click did that to E1's
  top well.
- **Discard the draft** does it too, under the words "The palace will stay as it is". With the same
  wells at 667 by 375, draft a hall on top of E1, choose Discard, and tap **Discard the draft** twice.
  The real palace gains a hall on top of E2.

**2. A merge can take an unrelated palace for a tab's copy, so that the copy is lost and the other palace gets its ships.**

- Input:
  1. In Phaistos, build a hall in E1, and storerooms in E2, in E3 and on top of E3. Wait for 1 fresco,
     9 jars and 2 ships. Open a second tab, and go back to the first.
  2. Fill the browser's storage. Build a hall in W1, and wait for its fresco, which can't be saved.
  3. Go to the second tab, and free the storage. There, build a well in E4. Then found Malia, build
     halls in its E1 and W1, and wait for their frescoes.
  4. Go back to the first tab.
- Right answer: by README.md's "Saving", neither Phaistos has all the other's moves, so the first tab's
  is "kept whole as a further palace". That's Zakros, with 5 rooms, 2 frescoes and 9 jars, and Malia
  still has 1 ship. The page does just that if Malia's two rooms are porches.
- What it did: it said "this tab's Phaistos is kept as Malia", and showed Malia's own 2 rooms and 0 jars.
  There's no Zakros, and Phaistos has nothing in W1, so the palace of 5 rooms is gone. Malia, which
  never held a jar, now has Oil for the Winter. It's the same after a reload.

### For the owner to decide

Each of these was seen, and most look deliberate.

- **Closing a tab loses its drafts without a question,** however large they are, though Discard asks.
  README.md and Rules both say that they go.
- **A reload makes a draft's mirror final.** Draft halls in E1 to E3, and choose **Copy west to east**
  by mistake. They go without a question, and after a reload Undo can't bring them back.
- **A fresco and its ship can go if two windows save at the same moment.** One window finishes a first
  fresco, and another that hasn't yet heard of it takes the room down. The first then goes from 1 fresco
  and 1 ship to none, with no notice. This takes a race of milliseconds, and was only seen with a window
  made late on purpose, as in two_windows.tests. The limits in "Saving" don't name it.
- **Mirror's reason can go stale.** It still said "It's 2 sets of doors short" once 18 jars had come in
  and the mirror was allowed.
- **The smallest upright phones scroll,** though the ticket asks for no scrolling on a phone. At 320 by
  568 and 375 by 553, under a long commission, the page is about 45 px too tall, and 78 in a draft. The
  ticket's own two sizes fit.
- **A save that can't be read is put aside for good** at the next move. Its text is kept, even if that
  happens twice, but a player has no way to get it back.

### What else was tried, and held

- 1,560 random steps by keys, against a model written apart from the code: tools, drafts, Undo, Redo,
  Build it, Discard, and 114 mirrors that were made. The pieces, doors, light, counts of bright, dim and
  dark rooms, refusals and questions all agreed, and no fresco changed.
- Shortcuts while a menu, Rules or a question is open. Double clicks on Mirror's choices, Build it and
  Discard.
- Killing the browser just after a mirror. Leaving a draft, and coming back after another tab had built.
- 40 palaces of 84 pieces, where a move took about 35 ms. The layout at 13 sizes of window.

Only Chromium was tried, and its touch screen was emulated.

## 2027-01-08, a second look (at 43f1789)

This looked where the review above didn't, chiefly at what the browser does to the page. Four more bugs
were found, all in the built page in Chromium. The code hasn't changed, so bugs 1 and 2 still stand, and
the numbers go on from them.

### Bugs, worst first

**3. The Back button can bring back an older draft, and the next step then erases the newer one.**

- Input, all in one tab, with the storage working:
  1. On an empty Phaistos, choose Draft, and draft a hall in E1.
  2. Go to another page. Then open the game again by its address, as a bookmark would.
  3. Draft halls out to E7, so that the page says "2 bright, 5 dim and 0 dark".
  4. Press Back twice, which returns to the game. Draft a hall in W1, and reload.
- Right answer: the draft has 7 halls after Back, and 8 at the end. README.md says that each tab has its
  own draft of each palace, which only goes when the tab is closed, and that the page says if it can't
  be kept.
- What it did: after Back it showed the draft of 1 hall. After the reload it had 2, and the other six
  were gone, with no notice or question. Forward can still find them, but not once the player has gone
  on to another page.
- It reaches other palaces too. With no draft in step 1, Back shows Phaistos with no draft at all. Just
  opening a draft of Knossos then erases the 7 halls drafted for Phaistos.
- With Chromium's back/forward cache turned off, Back shows all 7. It's on by default.

**4. A merge can put a tab's copy in place of another palace, and so spoil that one's draft.**

- Input:
  1. Found Phaistos, and leave it empty. Open a second tab, and go back to the first.
  2. Fill the browser's storage. Build wells in E1 and E2, which can't be saved.
  3. Go to the second tab, and free the storage. There, build a well in W1. Then found Malia, build a
     well in its E1, and draft halls in its E1 to E7.
  4. Go back to the first tab, and then to the second.
- Right answer: by README.md's "Saving", the first tab's Phaistos is "kept whole as a further palace".
  That's Zakros. Nobody made another move in Malia, so it has its one well, and its draft can be built.
- What it did: it said "this tab's Phaistos is kept as Malia". There's no Zakros, and Malia has a well
  in E2 that nobody built there. Its draft now says "Another tab has changed this palace", and can only
  be built if the player takes down the very work that the merge was to keep.
- It also happens if Malia is an empty court with a draft. It didn't when Phaistos had a piece in step 1.
  Unlike bug 2, it needs no frescoes, and it's the other palace that gives way.

**5. A double tap acts on a second cell if the first tap moves the picture, and that can be for good.**

- Input: at 667 by 375, by touch, on an empty court, build porches in E1 and E2. Tap the middle of E3
  twice, about 150 ms apart.
- Right answer: 3 porches. A second tap on a piece that's just been built does nothing elsewhere, and the
  player never aimed at E4.
- What it did: it built porches in E3 and E4. Both were painted, so E4 can never be taken down.
- With wells in E1 to E3, a double click on E3 with **Take down** took down E2 as well. That was with a
  mouse at 1280 by 800, and by touch at 390 by 800.
- No question is open here, so it isn't bug 1. But that one is also wider than it says, since the menu
  of palaces does it. At 667 by 375, give Phaistos wells three high in E1 and E2, visit Knossos, pick
  Hall, and tap **Phaistos** in the menu twice. Phaistos gains a hall that roofs over the wells of E2.

**6. The palace vanishes when the browser's graphics restart.**

- Input: with canvases drawn by the GPU, build a hall in E1, and wait for its fresco. Then have the GPU
  process restart, as it does after a driver's reset. Here that was DevTools' `Browser.crashGpuProcess`,
  with SwiftShader as the GPU.
- Right answer: the picture comes back, since the browser restores each canvas and tells the page.
- What it did: the bull ran on a blank ground, with no palace, court or landscape, and five of the tools
  had lost their pictures. It was still so after 30 seconds. The palace came back at the next move, and
  the tools only after a reload. Nothing saved was lost.

### For the owner to decide

- **A draft can blame a tab that doesn't exist.** With full storage, build a well, draft a hall beside
  it, and reload in spite of the browser's question. The well is lost, as it warned. But the draft, which
  was kept, can't be built, and says "Another tab has changed this palace".
- **A new palace can start with a ship.** Earn The Grandstand, take the porches down before they're
  painted, and choose **Found a new palace**. It stays in that same court, with 1 of 12 ships, so the
  player can't start afresh until something is built there.

### What else was tried, and held

- About 400 moves in one of two to four real windows, with the porters at work and some windows slowed
  up to six times. No move was lost, and no palace was added.
- A killed browser whose newest save had to be put back: with three windows opening at once, with a
  processor 20 times slower, and with that save held up for two seconds while the painters worked.
- Storage blocked altogether, a frozen tab, and a tab that hears of others' saves after its own has failed.
- Closing a menu or Rules by a tap outside it, a right click, and a drag that ends off the picture.
- Keys with Caps Lock, from the number pad, with Shift for a digit, and after Undo has lost the focus.
- 3,000 moves in one visit, which took about 3 MB, and a draft of 1,000 steps undone to its start.
- Dark mode, a menu of 24 palaces on a sideways phone, and the saved picture of a palace six stories high.

Only Chromium was tried, and its touch screen and keyboards were emulated.
