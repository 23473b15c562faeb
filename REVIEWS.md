# Reviews

## 2027-01-09, after Mirror (7f5ea19)

Lattices are given from the top, with `o` for over and `.` for under. Heart is `o...... .oo.oo. .oooooo .oooooo .ooooo. ..ooo.. ...o...`.

### Bugs, worst first

**1. By keyboard, pressing Undo twice can turn a crossing instead of undoing.** It happens whenever the first Undo takes back a change of size, with Mirror on or off.

- Input: open a new board. Press Tab three times, and Space to switch Mirror on. Press Shift+Tab twice to reach Size, and Up to choose 6 × 6. Press Tab to reach Undo, and then Enter twice. Space does the same.
- Right answer: the 7 × 7 checker, with Mirror off. README.md says that Undo takes back each change, and the baker hasn't moved off the button or asked for a turn.
- What it did: the first press brought back 7 × 7, and the focus jumped from Undo to A1. The second turned A1 and G1, so strip 1 was `..o.o..`, and Mirror was still on. Further presses turn A1 back and forth, and undo nothing.
- Likewise, reopen Heart, press Down twice on Size, and press Enter twice on Undo. That should bring Heart back, and it leaves an 8 × 8 checker with A1 turned. Nothing is lost for good, since Undo works again once the baker has gone back to it.

**2. Menu doesn't ask about one lattice that's opened from a verdict.** This is slight, since that lattice is the one that a new board has.

- Input: weave Peach Freestyle as a plain checker with A1 over, choose Open on the board, and then Menu.
- Right answer: "Discard your unsaved changes?" README.md says that a lattice from a verdict counts as unsaved, "even if it hasn't been touched".
- What it did: it went straight to the menu.

### For the owner to decide

README.md allows each of these, but each could hurt a baker. All were seen in the built page.

- **A thirteenth design can't be kept.** Save says that "one has to be deleted first", but Delete is on the menu, and the way there is to discard the drawing. Nothing warns of that before the drawing is begun. A second tab is the only way round.
- **A rename in a stale tab destroys newer work.** Open Heart on the board in two tabs. In one, mirror it, save it and win three stars. In the other, just rename it and save. That says "Saved.", and the mirrored crossings and their stars are gone, with no warning.
- **A save clears stars without warning, and Undo doesn't bring them back.** Reopen Heart with three stars, switch Mirror on, save, Undo and save. Heart has its old crossings, and no stars.
- **A reload discards an unsaved drawing without asking,** though Menu asks.
- **A flawless design can win nothing because it's shifted.** Heart woven three uprights to the right is "35 of 35" in pattern, but strips 3, 4 and D drop, so it has no stars. One upright to the right, it has three. SPEC.md says that patterns are judged fairly even if shifted.
- **Two names can look the same, and one can look blank.** "Cherry Checker" with two spaces, or with a no-break space, is saved, and the menu shows it just as it shows the classic's name. A name that's only a zero-width space is saved too.
- **Make it hold can switch Mirror off and leave a picture lopsided.** That's README.md's open question.

### What was tried, and was right

All but the last of these were in the built page, in Chromium.

- 500 random steps on the board, of whole strips turned, sizes, Mirror, Make it hold and Undo, and then 761 Undos back to the opening. The crossings, the switch and the strips that would drop matched a separate model throughout.
- 18 weaves of the six patterned classics, with random shifts, slips and mistakes. The crossings, marks, stars and number of strips kept matched a separate model. One more was woven by touch, in real time.
- Pausing, resuming and starting over after the focus has moved, double clicks on the menu, and storage that's turned off.
- Names with markup, emoji, accents, Hebrew and 24 or 25 characters, and twelve designs through a reload.
- The 11 × 11 board with its longest messages at 360 × 640, a phone on its side, and an 11 × 11 kitchen card printed to PDF, upright, sideways and in dark mode.
- Mending by twins, on 100,000 layered lattices from 7 × 7 to 11 × 11, in a test that isn't committed. It matched a search with no limit on turns, both on when Mirror has to go off and on ties.
