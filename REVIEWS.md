# Reviews

## 2027-01-09, at 30ce714
One bug was found.

### Bug: in some narrow windows, the drag that solves an order is thrown away
**Input.** Use desktop Chromium with a mouse, and scrollbars that take up room. Make the window 720 by 1295 inside, and open a fresh Monday.
1. Turn Bygone to 8 h.
2. Drag from Dimmock (8,12) through 9,12 and 10,10 to 13,10. There are 21 of 72 to spare.
3. Drag from Cobnut (8,2) to Elmstead (13,2), and let go after resting there for half a second.

**The right answer.** Five pieces are laid, leaving 16 of 72, with 64 of 64 on time. That's what happens at 720 by 1280 and 720 by 1305. It has to be the same with a question open, since README.md says that "an open question doesn't change what's built … in any size of window". README.md lets a drag end if the map changes size, but here the player does nothing but drag.

**What it did.** The pieces show as they're drawn, and all vanish after the drag reaches Elmstead. There are still 21 to spare and 50 of 64 on time, and there's no message. It did so on each of three tries in a row. A quick release sometimes gets through.

Pressing "Why?" on Cobnut → Dimmock before step 3 changes what's built, both ways round:

| Window | No question | Question open |
|-|-|-|
| 720 by 1295, or 500 by about 1165 | nothing is laid | five pieces |
| 500 by 1395 | five pieces | nothing is laid |

With no question it also failed at 850 by 1385 to 1395. At each width, the bad heights were a band of under 20 pixels, in which the page only just needs its scrollbar. The heights may differ with other fonts.

### For the owner to decide
- **One Undo after a reload can cost a finished railway.** On Monday, lay any piece, press Start over, and then solve the day. Reload, and press Undo. It goes back to the board from before Start over, as README.md says, where a player may expect to lose just the last move. Open Tuesday and then Monday: Undo and Redo are both off, and the solved board is gone.
- **On a phone held sideways, a question leaves little room to build.** With Wednesday's 21:45 asked about at 11 h, the panel that has the dials, Lift and Undo is 68 pixels high at 844 by 390, and 38 at 740 by 360. It does scroll.
- **A save that's cut short loses the whole week without a word.** The text is kept under "progress.unread", as README.md says, but the player isn't told. Nor are they when damage costs a piece.
- **Two tabs that save at once can lose a save,** even on different days. It happened in 6 of 10 scripted tries 5 ms apart, and in none 50 ms apart, so a person is unlikely to meet it.

### What was tried
All of it was on the built page in Chromium, with a software GPU that was mostly told not to draw. The rest found nothing.
- The ledger of 120 random boards from Monday to Saturday, and 436 answers to "Why?", against a separate model written from README.md's rules. Times, ride lengths, clashes, holders and villages in reach all agreed, with ghosts of up to 189 steps.
- Thirty random drags, keyboard lines, dials, undos and redos, with a question open and without, on six days in six windows from 390 by 800 to 1920 by 1080. The boards and saves matched, and the question kept its acorn.
- About 1,700 random presses, keys and changes of day, many in the middle of a drag or a ride, with no panic.
- A tap, a drag and a pinch by touch; a drag at the moment that a ghost arrives; a dial pushed past its budget; Escape and Undo from a dial; two tabs; and full storage, which does warn.
- 300 Sundays in a row. Each began unsolved and was solved by its answer, and the slowest took 0.3 s to open. On Tuesday, a turn of the dial with a question open took 15 to 35 ms.

A real GPU, other browsers and a killed browser weren't tried.

## 2027-01-09, a second look, at 9ba50c1
Three more bugs were found. None is in the bookings. The code hasn't changed since the review above, so its bug is still open.

### Bug: a tap on empty grass can lay a piece, and leave the question open
**Input.** On a touch screen of 390 by 800, open a fresh Monday, and press "Why?" on Cobnut → Dimmock. Tap the grass just short of halfway from 7,9 to 8,9, and let the finger slip 2 pixels east before it lifts. Here that was from pixel 162,288 to 164,288. With a mouse at 1280 by 800, it was from 401,471 to 403,471.

**The right answer.** The question closes, and there are still 27 of 72 to spare. The ticket's case 5 says that "a click on empty grass closes it, and lays nothing", and README.md says that a click on the map closes it. That's what a still tap does at either pixel, and what the same slip does 3 pixels further west.

**What it did.** It laid and saved a piece from 7,9 to 8,9, leaving 26 of 72, and the question stayed open. The piece is laid with no question open too. Of 200 taps at random spots in that field, each with a slip of 2 pixels, 24 laid a piece on the phone and 7 with the mouse. A slip of 1 pixel can be enough.

### Bug: with Lift, a click during a ride asks about an acorn
**Input.** At 1280 by 800, open a fresh Monday and choose Lift. In the ledger, follow the 03:00 Ashby → Birchley, and pause after two seconds. Click the pile on Cobnut's shelf.

**The right answer.** The ride ends, and no question opens. README.md says that "with Lift, a click on the map asks nothing, just as it follows nothing". With no ride under way, the same click asks nothing.

**What it did.** It opened "Left behind: the 10:00 Cobnut → Dimmock". A right click or a Shift-click does the same with Lay chosen. It happens during a ghost's ride too, where the press should just close the question. On Wednesday's answer at 11 h, with the 21:45's ghost paused, a Lift click on Birchley's shelf opened one about the 22:15.

### Bug: what a drag builds depends on its pace
**Input.** On a touch screen of 390 by 800, open a fresh Monday. Drag from Cobnut (8,2) to Elmstead (13,2), think better of it, and slide back to Cobnut before letting go. The way back is 91 pixels.

**The right answer.** Nothing is laid, as happened every time that the way back took 0.2 s or more. README.md says that "a drag builds the same whatever its pace".

**What it did.** When the way back took 0.1 s, two to four pieces stayed and were saved, in 4 of 8 tries. At 0.15 s, it was 1 of 3. A drag that never turns back can differ too. At 1280 by 800, a straight one from Dimmock (8,12) to 13,10 goes through 10,10 if the mouse reports three moves along it, and through 10,11 if it reports eight.

### For the owner to decide
- **On a phone, scrolling can turn a dial.** On a fresh Monday at 390 by 800, swipe straight up from near the left end of Bygone's dial. The page scrolls, but the dial also goes from 4 h to 1 h, and 50 on time become none. Undo puts it back.
- **Trying out the answer can push out the player's own railway.** Solve Monday your own way. Ten times, press Show an answer and turn the dial to a new hour, and then press it once more. Open Tuesday and then Monday. The ten boards that Undo has are all the answer with its dial turned, and yours is gone.
- **A killed browser loses work without a word,** as README.md allows. A dial that was turned 15 s before the kill was back where it had been.
- **One drag of a dial is a step of Undo for each hour that it passes,** where a drag on the map is one step.
- **Escape doesn't give up a drag,** though it gives up a line from the keyboard. The pieces are laid on release.

### What was tried
All of it was on the built page in Chromium, with a software GPU that drew only for pictures. The rest found nothing.
- Sundays against a separate model written from README.md's rules: 120 boards in 40 countries, with 5,256 rows of the ledger, and every line of 300 booked acorns' tickets.
- Sorting the ledger by each column and filtering it, with Follow and "Why?" afterward. Undo's keys and Escape while a dialog is open. Clicks along the chart, and its keys at both midnights.
- The middle and right buttons, two buttons at once, the wheel during a drag, and a release over the panel.
- Blocked storage, which does warn. Storage cleared by another tab, a frozen tab, and Back after another tab's change.
- No WebGPU, a GPU process that crashes during a ghost's ride, and the picture of a board with no track and no rides.
- The widths of the header and the page, with all seven days ticked, in nineteen windows from 320 by 200 up.
- Two minutes of play at 4× with 200 turns of a dial, in which the script's heap didn't grow. Of 480 turns of a dial on six days with a question open, the slowest took 0.16 s.

A real GPU, a real finger and other browsers weren't tried.
