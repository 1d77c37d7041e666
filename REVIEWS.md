# Reviews

## 2027-01-09, at 30ce714
One bug was found.

### Bug: in some narrow windows, the drag that solves an order is thrown away
**Input.** Use desktop Chromium with a mouse, and scrollbars that take up room. Make the window 720 by 1295 inside, and open a fresh Monday.
1. Turn Bygone to 8 h.
2. Drag from Dimmock (8,12) through 9,12 and 10,10 to 13,10. There are 21 of 72 to spare.
3. Drag from Cobnut (8,2) to Elmstead (13,2), and let go after resting there for half a second.

**The right answer.** Five pieces are laid, leaving 16 of 72, with 64 of 64 on time. That's what happens at 720 by 1280 and 720 by 1305. It has to be the same with a question open, since README.md says that "an open question doesn't change what's built … in any size of window". README.md lets a drag end if the map changes size, but here the player does nothing but drag.

**What it did.** The pieces show as they're drawn, and all vanish after the drag reaches Elmstead. There are still 21 to spare and 50 of 64 on time, and there's no message. It did so on each of three tries in a row. A quick release sometimes gets through.

Pressing "Why?" on Cobnut → Dimmock before step 3 changes what's built, both ways round:

| Window | No question | Question open |
|-|-|-|
| 720 by 1295, or 500 by about 1165 | nothing is laid | five pieces |
| 500 by 1395 | five pieces | nothing is laid |

With no question it also failed at 850 by 1385 to 1395. At each width, the bad heights were a band of under 20 pixels, in which the page only just needs its scrollbar. The heights may differ with other fonts.

### For the owner to decide
- **One Undo after a reload can cost a finished railway.** On Monday, lay any piece, press Start over, and then solve the day. Reload, and press Undo. It goes back to the board from before Start over, as README.md says, where a player may expect to lose just the last move. Open Tuesday and then Monday: Undo and Redo are both off, and the solved board is gone.
- **On a phone held sideways, a question leaves little room to build.** With Wednesday's 21:45 asked about at 11 h, the panel that has the dials, Lift and Undo is 68 pixels high at 844 by 390, and 38 at 740 by 360. It does scroll.
- **A save that's cut short loses the whole week without a word.** The text is kept under "progress.unread", as README.md says, but the player isn't told. Nor are they when damage costs a piece.
- **Two tabs that save at once can lose a save,** even on different days. It happened in 6 of 10 scripted tries 5 ms apart, and in none 50 ms apart, so a person is unlikely to meet it.

### What was tried
All of it was on the built page in Chromium, with a software GPU that was mostly told not to draw. The rest found nothing.
- The ledger of 120 random boards from Monday to Saturday, and 436 answers to "Why?", against a separate model written from README.md's rules. Times, ride lengths, clashes, holders and villages in reach all agreed, with ghosts of up to 189 steps.
- Thirty random drags, keyboard lines, dials, undos and redos, with a question open and without, on six days in six windows from 390 by 800 to 1920 by 1080. The boards and saves matched, and the question kept its acorn.
- About 1,700 random presses, keys and changes of day, many in the middle of a drag or a ride, with no panic.
- A tap, a drag and a pinch by touch; a drag at the moment that a ghost arrives; a dial pushed past its budget; Escape and Undo from a dial; two tabs; and full storage, which does warn.
- 300 Sundays in a row. Each began unsolved and was solved by its answer, and the slowest took 0.3 s to open. On Tuesday, a turn of the dial with a question open took 15 to 35 ms.

A real GPU, other browsers and a killed browser weren't tried.
