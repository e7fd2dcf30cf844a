# Reviews

## 2027-01-08, of commit 0461057

Two bugs were found. Both need storage to have been full, and more than one tab.

### What was tried

All but the last was done on the built page in real Chromium. Storage was filled to its real limit with another key, and room was made by removing that key.

- **Puzzles.** A separate solver read 60 towns off the page, 15 of each size, with Nos. 1 and 9,999. Each had one answer, and needed every given height. Under random ranges, the counts of sunny and shaded roofs and of met and broken marks were right. Each was won, by hand or by hints, with the right record.
- **Limits.** 1,003 moves and a reload, moves in 21 towns, 100 cities looked at, and 12 odd links.
- **Controls.** Keys after the focused button is disabled, digits that need Shift, a key during a drag, and windows from 320 to 1,366 pixels wide.
- **Saving.** The Back button, a frozen tab, a killed browser reopened with two tabs, storage that's blocked, full or nearly full, and five kinds of damage.
- slow/every_town.stet, which found all 39,996 towns as they were published.

### Bugs

**1. When two tabs are waiting for room, one loses its plan and its win, and its warning goes.**

1. In tab 1, open hamlet 2 and set A1 to 5. Fill storage.
2. Win hamlet 3 in tab 2, and hamlet 5 in tab 3. Each says that it couldn't save. Leave both open.
3. Make room. In tab 1, set B1 to 2, and wait two seconds. Reload tabs 2 and 3.

Both towns should be won, and Hamlet should say "2 restored". README.md says that a tab holds on to its moves and tries again when another tab saves, and rule 7 says that a failed save costs no other town its plan or win.

Both warnings went before the reload. After it, one of the two towns had its starting plan and wasn't in the save, and Hamlet said "1 restored". That happened in 8 runs of 8. With one move in place of each win, and a window for each tab, a move was lost in 6 of 8, and it vanished from its tab's screen without a reload.

README.md gives two saves within a few milliseconds as a limit, which the owner allowed because "nobody moves in two tabs within milliseconds". Here the player makes one move, in one tab.

**2. When one tab is waiting for room, a move in another costs that other town its Undo.**

1. In tab 1, open hamlet 2 and set A1 to 5. Open hamlet 3 in tab 2. Fill storage.
2. In tab 2, set B1 to 5. It says that it couldn't save.
3. Make room. In tab 1, set B1 to 2, wait two seconds, and reload.

Undo should take back B1 and then A1. README.md says that Undo outlasts a reload, and no other tab touched hamlet 2.

Both plans were kept, but hamlet 2's Undo was disabled, with no warning. That happened in 12 runs of 12, and in none of 3 where storage was never full.

### For the owner to decide

Each of these was seen, and may be acceptable.

- **Should a dismissed warning come back?** With storage full, make a move and dismiss "Your changes couldn't be saved". Then open village 1 and win it. The page says "1 restored" with no new warning, and a reload loses the win. The warning does return once a save has worked and a later one fails.
- **Should a town that doesn't fit hold up those that do?** Set A1 in hamlet 2, and leave 300 characters of room. Move in city 1, which can't be saved, and then win hamlet 2 and reload. The warning shows, and the win is lost. Without the city's move, the same win is saved. Read strictly, that breaks rule 7.
- **Should damage that leaves the save readable be noticed?** These took an edit by hand, and neither gave a notice. With `"visits"` changed to `"visitz"`, every plan and win is gone. With hamlet 2's number changed to 3, hamlet 3 opens with hamlet 2's heights in place of its own, against rule 7. The next move copies the old text to "progress.replaced".
- **Should a hint outlast an older page's save?** README.md says that such a page drops every count. Press Hint in hamlet 2 without moving, and take the counts out of the save as it would (this was done by hand). A win there then says "First restored unaided".
