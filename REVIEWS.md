# Reviews

## 2027-01-08, of commit 0461057

Two bugs were found. Both need storage to have been full, and more than one tab.

### What was tried

All but the last was done on the built page in real Chromium. Storage was filled to its real limit with another key, and room was made by removing that key.

- **Puzzles.** A separate solver read 60 towns off the page, 15 of each size, with Nos. 1 and 9,999. Each had one answer, and needed every given height. Under random ranges, the counts of sunny and shaded roofs and of met and broken marks were right. Each was won, by hand or by hints, with the right record.
- **Limits.** 1,003 moves and a reload, moves in 21 towns, 100 cities looked at, and 12 odd links.
- **Controls.** Keys after the focused button is disabled, digits that need Shift, a key during a drag, and windows from 320 to 1,366 pixels wide.
- **Saving.** The Back button, a frozen tab, a killed browser reopened with two tabs, storage that's blocked, full or nearly full, and five kinds of damage.
- slow/every_town.stet, which found all 39,996 towns as they were published.

### Bugs

**1. When two tabs are waiting for room, one loses its plan and its win, and its warning goes.**

1. In tab 1, open hamlet 2 and set A1 to 5. Fill storage.
2. Win hamlet 3 in tab 2, and hamlet 5 in tab 3. Each says that it couldn't save. Leave both open.
3. Make room. In tab 1, set B1 to 2, and wait two seconds. Reload tabs 2 and 3.

Both towns should be won, and Hamlet should say "2 restored". README.md says that a tab holds on to its moves and tries again when another tab saves, and rule 7 says that a failed save costs no other town its plan or win.

Both warnings went before the reload. After it, one of the two towns had its starting plan and wasn't in the save, and Hamlet said "1 restored". That happened in 8 runs of 8. With one move in place of each win, and a window for each tab, a move was lost in 6 of 8, and it vanished from its tab's screen without a reload.

README.md gives two saves within a few milliseconds as a limit, which the owner allowed because "nobody moves in two tabs within milliseconds". Here the player makes one move, in one tab.

**2. When one tab is waiting for room, a move in another costs that other town its Undo.**

1. In tab 1, open hamlet 2 and set A1 to 5. Open hamlet 3 in tab 2. Fill storage.
2. In tab 2, set B1 to 5. It says that it couldn't save.
3. Make room. In tab 1, set B1 to 2, wait two seconds, and reload.

Undo should take back B1 and then A1. README.md says that Undo outlasts a reload, and no other tab touched hamlet 2.

Both plans were kept, but hamlet 2's Undo was disabled, with no warning. That happened in 12 runs of 12, and in none of 3 where storage was never full.

### For the owner to decide

Each of these was seen, and may be acceptable.

- **Should a dismissed warning come back?** With storage full, make a move and dismiss "Your changes couldn't be saved". Then open village 1 and win it. The page says "1 restored" with no new warning, and a reload loses the win. The warning does return once a save has worked and a later one fails.
- **Should a town that doesn't fit hold up those that do?** Set A1 in hamlet 2, and leave 300 characters of room. Move in city 1, which can't be saved, and then win hamlet 2 and reload. The warning shows, and the win is lost. Without the city's move, the same win is saved. Read strictly, that breaks rule 7.
- **Should damage that leaves the save readable be noticed?** These took an edit by hand, and neither gave a notice. With `"visits"` changed to `"visitz"`, every plan and win is gone. With hamlet 2's number changed to 3, hamlet 3 opens with hamlet 2's heights in place of its own, against rule 7. The next move copies the old text to "progress.replaced".
- **Should a hint outlast an older page's save?** README.md says that such a page drops every count. Press Hint in hamlet 2 without moving, and take the counts out of the save as it would (this was done by hand). A win there then says "First restored unaided".

## 2027-01-08, a second review, of commit 5447623

Two more bugs were found, both when the thumbs' slider is touched by a finger. The code hasn't changed since the review above, and its findings weren't tried again.

### What was tried

This was done on the built page in real Chromium, except that the search for the slowest city ran outside it. Touch was Chromium's emulation, in a window of 390 by 700, and not a real phone.

- **Fingers and thumbs.** Scrolls that begin on the plan, the model, the sketches, the height buttons and each slider. Both thumbs were dragged from all 28 of a city's ranges, by mouse and by finger.
- **Sentences.** In 16 towns, 582 hints and the words of 325 marks were checked against a separate model of rule 1. All were right.
- **Going back.** 960 random moves, Undos, Redos, reloads and looks agreed with a plain model, as did the count and the slip of 54 uses of "Go back".
- **Controls.** Double clicks on each stage of Hint, a held Enter, 249 quick presses of "Next number", Caps Lock, the number pad, AltGr, a Russian layout, a phone on its side, and high contrast.
- **Older pages.** Four earlier commits were built and played, and then replaced by this one with their tab left open. Every plan and win from before the change was carried over.
- **Size.** With 6,000 cities saved, the first move took 0.9 seconds and later ones 0.2. A save of 1,000 that was cut short kept the other 999. The slowest of 9,735 cities opened in 0.4 seconds.

### Bugs

**1. On a phone, a scroll that begins on the thumbs' track changes the plan, and takes the player's place.**

1. In city 7, set C1 to 5. Open a link to city 4821.
2. Put a finger on the middle of the line between the two thumbs, and slide it straight down by 150 pixels, to scroll the page.
3. Press City.

The page should only scroll, and City should open No. 7. The player only looked, and rule 10 and the ticket say that looking never changes a place.

The page scrolled, and B2 went from 1–7 to 1–4, which was saved. City stayed on No. 4821, and an address with no town opened it too. That happened in 5 runs of 5, and at 8 of 10 points along the track, which is all but the thumbs themselves. The track spans most of the screen, between the height buttons and the message.

It also spoils a plan that's being played. In city 7, set C1 to 5 and D1 to 3, press Undo, select C1, and scroll from a quarter of the way along the track. C1 became 2–5. Undo mends that, but Redo had lost D1's move for good.

**2. A finger can't drag the lower thumb up to the upper one.** This is a small one, since the height buttons still work.

In a fresh city 7, tap C1, and drag the left thumb by finger all the way to the right.

C1 should be settled at 7, as it is when a mouse makes the same drag, or the arrow keys move that thumb. A finger can also drag the upper thumb all the way down.

It stopped at 6–7, and a second drag didn't move it. It stopped one short from all 21 unsettled ranges, so from 1–2 it doesn't move at all. With both a mouse and a touch screen it's worse: after a click on the track set C1 to 1–6, a finger's drag of the lower thumb to 3 did nothing.

### For the owner to decide

Each of these was seen, and may be acceptable.

- **Should a height button finish a sign?** In hamlet 2, select A1 and press >. While the page shows "A1: at least…", click the button 3. A1 becomes exactly 3, where the key gives 3–5. README.md says "press a number" for both.
- **Should the plan be readable in high contrast?** With forced colors on, set C1 to 5 and E1 to 7 in city 7, and select another plot. C1 looks just like the given B1, and E1's broken mark just like F1's open one. The sketches still show which is broken.
- **Should a crash cost a town its Undo?** Move in hamlet 2, make two moves in city 7, kill the browser, and open city 7. The plan is back, and Undo is disabled. After one more move the earlier two are gone for good, and "Go back" can't reach a slip among them (3 runs of 3). README.md says to reload first, but the page doesn't.
- **Should a tab of the first version be able to lose moves in silence?** Once this page has saved, a move in a tab that still runs commit 468edf3 gives no warning, and is gone after a reload.

The last question of the review above may matter less than it seemed. Tabs that really ran commits 499dac6 and 015c539 didn't drop the counts or the places, as README.md says they would. Once this page had saved, they said that their changes couldn't be saved, and left the save alone.
