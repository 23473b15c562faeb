# Reviews

## 2027-01-09, after Mirror (7f5ea19)

Lattices are given from the top, with `o` for over and `.` for under. Heart is `o...... .oo.oo. .oooooo .oooooo .ooooo. ..ooo.. ...o...`.

### Bugs, worst first

**1. By keyboard, pressing Undo twice can turn a crossing instead of undoing.** It happens whenever the first Undo takes back a change of size, with Mirror on or off.

- Input: open a new board. Press Tab three times, and Space to switch Mirror on. Press Shift+Tab twice to reach Size, and Up to choose 6 × 6. Press Tab to reach Undo, and then Enter twice. Space does the same.
- Right answer: the 7 × 7 checker, with Mirror off. README.md says that Undo takes back each change, and the baker hasn't moved off the button or asked for a turn.
- What it did: the first press brought back 7 × 7, and the focus jumped from Undo to A1. The second turned A1 and G1, so strip 1 was `..o.o..`, and Mirror was still on. Further presses turn A1 back and forth, and undo nothing.
- Likewise, reopen Heart, press Down twice on Size, and press Enter twice on Undo. That should bring Heart back, and it leaves an 8 × 8 checker with A1 turned. Nothing is lost for good, since Undo works again once the baker has gone back to it.

**2. Menu doesn't ask about one lattice that's opened from a verdict.** This is slight, since that lattice is the one that a new board has.

- Input: weave Peach Freestyle as a plain checker with A1 over, choose Open on the board, and then Menu.
- Right answer: "Discard your unsaved changes?" README.md says that a lattice from a verdict counts as unsaved, "even if it hasn't been touched".
- What it did: it went straight to the menu.

### For the owner to decide

README.md allows each of these, but each could hurt a baker. All were seen in the built page.

- **A thirteenth design can't be kept.** Save says that "one has to be deleted first", but Delete is on the menu, and the way there is to discard the drawing. Nothing warns of that before the drawing is begun. A second tab is the only way round.
- **A rename in a stale tab destroys newer work.** Open Heart on the board in two tabs. In one, mirror it, save it and win three stars. In the other, just rename it and save. That says "Saved.", and the mirrored crossings and their stars are gone, with no warning.
- **A save clears stars without warning, and Undo doesn't bring them back.** Reopen Heart with three stars, switch Mirror on, save, Undo and save. Heart has its old crossings, and no stars.
- **A reload discards an unsaved drawing without asking,** though Menu asks.
- **A flawless design can win nothing because it's shifted.** Heart woven three uprights to the right is "35 of 35" in pattern, but strips 3, 4 and D drop, so it has no stars. One upright to the right, it has three. SPEC.md says that patterns are judged fairly even if shifted.
- **Two names can look the same, and one can look blank.** "Cherry Checker" with two spaces, or with a no-break space, is saved, and the menu shows it just as it shows the classic's name. A name that's only a zero-width space is saved too.
- **Make it hold can switch Mirror off and leave a picture lopsided.** That's README.md's open question.

### What was tried, and was right

All but the last of these were in the built page, in Chromium.

- 500 random steps on the board, of whole strips turned, sizes, Mirror, Make it hold and Undo, and then 761 Undos back to the opening. The crossings, the switch and the strips that would drop matched a separate model throughout.
- 18 weaves of the six patterned classics, with random shifts, slips and mistakes. The crossings, marks, stars and number of strips kept matched a separate model. One more was woven by touch, in real time.
- Pausing, resuming and starting over after the focus has moved, double clicks on the menu, and storage that's turned off.
- Names with markup, emoji, accents, Hebrew and 24 or 25 characters, and twelve designs through a reload.
- The 11 × 11 board with its longest messages at 360 × 640, a phone on its side, and an 11 × 11 kitchen card printed to PDF, upright, sideways and in dark mode.
- Mending by twins, on 100,000 layered lattices from 7 × 7 to 11 × 11, in a test that isn't committed. It matched a search with no limit on turns, both on when Mirror has to go off and on ties.

## 2027-01-09, a second look (55cc3be)

This looked where the review above didn't. All of it was in the built page, in headless Chromium 156, with phones and display settings emulated. No code has changed since that review, so its findings stand.

### Bugs, worst first

**1. Every new strip is first shown crossing the whole pie, and then jumps back.** It happens in ordinary play, at the start of each of the player's strips.

- Input: choose Cherry Checker and Start weaving, tap Space, and watch strip 4 come in.
- Right answer: it glides in from the left and stops with its tip at the bead, short of upright A. None of its crossings has been made, and SPEC.md says that the button sets which strip is on top.
- What it did: the strip ran past the bead and over B to F, until it lay across the pie as if it had been woven. About 0.6 s after it appeared, it jumped back to the bead. Rhubarb at 360 × 640 does the same. The crossings and marks aren't affected, and with reduced motion it doesn't happen.
- To see it, look at the pixels about 0.5 s after the strip appears, in a screenshot or a screencast. `getBoundingClientRect` gives the right place throughout.

**2. On a small phone, a refused save can show nothing at all.**

- Input: at 360 × 640, open a new board, switch Mirror on and choose 6 × 6. Tap B1 and Make it hold. Without scrolling, tap Save, with no name or with one that's taken.
- Right answer: the reason is in sight. README.md says that a refused save "says why", and that the reason has "to stay in sight".
- What it did: the screen stayed as it was. The "Not saved." line was behind "More below", which was there before the tap. A baker who takes that for a save and closes the tab loses the drawing. At 360 × 560, a loose lattice with a forecast of two lines is enough to hide most of the line.

**3. In a high-contrast theme, the board is blank.**

- Input: turn on forced colors, as Windows's contrast themes do (`forced-colors: active`, light or dark). Reopen Heart, or open a new board and turn some crossings.
- Right answer: over and under can be told apart, as they still can at the loom and in its small picture. README.md also says that the board marks the strips that would drop.
- What it did: it showed 49 empty squares, with no strips, no marks and no fold. Clicks still turn crossings, unseen.

**4. A kitchen card can open by itself, or turn into another pie's.** This is slight, and takes two tabs.

- Input: open Heart's card from the menu. In another tab, make Heart loose and save it, which closes the card. Back in the first tab, choose Apple Diagonal.
- Right answer: Apple is chosen, and no card opens, since none was asked for.
- What it did: Apple's card opened. And if the other tab deletes Heart instead, the open card becomes Cherry Checker's, without a word.

### For the owner to decide

- **One damaged design hides them all, and nothing says so.** With three designs stored, take one crossing out of the first, or cut the stored text short. The menu lists none, and gives no notice. The next save says "Saved.", and the old text is set aside under a key that the page never offers back. The damage was done by hand, and no way was found for the page to cause it.
- **Bake it again weaves a design that's out of date.** At Heart's verdict, change and save Heart in another tab. Bake it again starts the old crossings, and only the next verdict says that its stars weren't kept. README.md allows that for a pie that's under way, but this one was begun after the change.

### What was tried, and was right

- Enter held down on Design your own, Change or rename, Delete and Make it for real, and a double click on Keep designing. At ten sizes of screen, Delete it and Discard are never where the button that asked was.
- The lift, the drop, the carrying, the crimping and the oven, filmed for a 5 × 5 design that loses a strip.
- An 11 × 11 design in real time, with the processor slowed six times. It took the 70.2 s that it should.
- Storage that's really full, for a save, a deletion and a classic's stars. Storage that another tab clears, and coming Back to the page after another tab has saved.
- Saving over plain HTTP, and names with a NUL, half a surrogate pair, a right-to-left override, 3,000 accents, quotes or `__proto__`, each through a reload.
- Heart's kitchen card printed from its verdict, and the board and Menu's question in dark mode.
