# Over and Under Pie

Weave a lattice pie crust with one button. **Hold** to pass the sliding strip over, and **let go** to pass it under. The page lays the start of a checker, a diagonal or a diamond, and you carry it on as the strips come faster. Then the lattice is lifted, loose strips drop away, and the rest is baked with your mistakes in it.

- The button is Space, the big button, or anywhere on the table. Enter works it too while the big button has the focus, and of a mouse's buttons only the main one does. A crossing is decided when the strip's red bead reaches the middle of the ring. Each strip glides in from the left, and its tip is never seen beyond its bead. Escape pauses, and so does leaving the window.
- There are seven classic pies: six with patterns, and a freestyle one that only has to hold together.
- **Design your own** opens a board with no clock, where a lattice can be drawn, mended and kept. One that's kept, and holds, is a pie like the others.
- **Practice** is slower, and dots the places to hold. Its stars aren't kept.
- **Make it for real** turns a pattern, or a lattice of yours that held, into steps to print for the kitchen. Every card says to make the uprights from a darker pastry, for the pattern to show as pictured.

It's HTML and SVG, written in Stet. Stet's pages are experimental, and this one has only been tried in Chromium.

    stet run --watch    # serves it at http://127.0.0.1:8080
    stet test           # needs Node 22.15 or later, and Chromium
    stet test --scripts # also plays the built page, and reads its pixels
    stet prove
    stet release        # writes the site to site/dist

## How a pattern is judged

- Only the player's strips are judged, and there's a mark for each crossing that the player made. Shifting all of them sideways against the page's strips is free.
- The judge may find one **slip**, and never more. From one of the player's strips, not their first, down to the last, the pattern sits exactly one upright further left or right than in their strips above.
- A diamond has one center, and its rings go on to the edge of the pie. The center stays between the outer uprights, both above a slip and below it, since a plain diagonal would otherwise pass for a diamond.
- A slip costs two marks, and each crossing that differs from the pattern, where it sits for that strip, costs one. The judge takes the reading that loses the fewest. Ties go to no slip, then to the nearer shift of the player's first strip, then to the shift to the right, then to the later slip, and then to a slip to the right.
- **In pattern** gives the marks that are left, during the weaving and in the verdict. A lattice that holds wins one star for three marks in four, two for nine in ten, and three for all. One that comes apart wins nothing, even a flawless design that only does so because it's shifted. The browser keeps each pie's best.
- The verdict names the first strip that slipped. Where it says how far the pattern sits from its start, that's in the strips above the slip.
- **Mark what went wrong** rings the crossings that cost a mark, and draws a line across the pie just above the first strip that slipped.

## Designs

- **The board** opens as a 7 × 7 checker with A1 over, and with the focus on A1. A click or a tap turns a crossing over, and so does Space or Enter, after the arrow keys have moved to it. Choosing another size, from 5 to 11, starts a fresh checker. Undo takes back each change, as far as the opening, and keeps the focus while there's something to undo. After that, more presses do nothing. Every verdict has **Open on the board**, which starts a new design from the lattice as it was woven, dropped strips included.
- The board always says "It holds together", or names and marks the strips that would drop.
- **Make it hold** is offered while any would drop. Within a second it turns the fewest crossings that make the whole lattice hold, names them, and rings them until the next change. That's one change. For ties, crossings are ranked by straight distance from the middle, furthest first, and then in weaving order. Of two sets that are as small, it takes the one with the best-ranked crossing that the other lacks.
- **Mirror** is a switch on the board. A crossing's twin is on the same strip across, as far from the other edge, and one on the middle upright is its own. Switching it on makes the right half a mirror image of the left, and switching it off turns nothing. While it's on, every crossing is the same way up as its twin: the two are turned together, as one change, and another size starts the checker with its left half mirrored. A faint line shows the fold.
- Each switching is one change, and Undo puts back the crossings and the switch together. The board always opens with Mirror off. It isn't saved with a design, and isn't by itself an unsaved change.
- With Mirror on, Make it hold still turns the fewest crossings, and a pair of twins counts as two. If any set that small keeps the board mirrored, it takes the best-ranked of those. If none does, as is common at even sizes, it switches Mirror off, says why, and turns what it would with Mirror off. Either way that's one change.
- **The browser keeps twelve designs** at most, loose or not. A save that's refused or fails says why, and leaves the board alone. Whenever Save is pressed, the sheet scrolls as far as it takes to show the whole of its answer.
- **A name** is trimmed, and each run of spaces of any kind becomes one ordinary space, before it's counted or saved. It then has 24 characters at most, and its emoji are kept whole. It has to differ from every other pie's, ignoring case, and as if their invisible characters had never been typed. A name with nothing else in it is refused as an empty one is. Letters that merely look alike, such as a Latin and a Cyrillic C, still differ.
- A design that's already stored keeps whatever name it has, and the rule applies when it's next saved.
- The menu lists designs after the classics, oldest first, with picture, size and stars. Each can be reopened on the board, to be changed or renamed, and each can be deleted. The page asks before it deletes one, and before Menu discards unsaved changes.
- **A saved design that holds is a patterned pie,** over peaches. The page lays its first two strips, and shows all of it beside the table. The player's first strip has Cherry's first beat, and each later one is 40 ms quicker. It's judged as above, and it repeats sideways, so what's shifted off one edge comes back at the other. Its verdict has no "Next".
- Saving different crossings clears a design's stars, and renaming keeps them.
- **Make it for real** works from the board and the menu for a design that holds. A loose one can't be woven or printed, and the page says why.
- In a high-contrast theme, light or dark, the board keeps its own colors. So it still shows the crossings, the strips that would drop, the rings, the fold and the focus.
- At 360 × 640 the whole board, whether it holds and the Mirror switch are in sight together, and each crossing is at least 24 pixels across. Every sheet says when there's more below.

## The rules, and what's proved

The proofs are about the rules themselves, in the files named below. That the page hands each rule the right values, and draws and stores its answer, is only tested. Lifting, judging and mending a lattice are also proved to finish without a crash, unless memory or the stack runs out. The other proofs say what's true if a step finishes.

**Every crossing has exactly one strip on top, as set by the button at that moment** (lattice.stet, loom.stet, weaver.stet).

- Proved: exactly one of the two strips is on top. Each crossing is made when the game's clock reaches its moment, which is a beat after the one before, with an extra wait before each strip. It's an over just if the button is held then, and it never changes afterward. The button is held until the last thing that holds it lets go.
- Proved: a press or a release counts from its own instant, even between two frames, if those are at most a tenth of a second apart. The clock never runs further than that past the latest frame, and doesn't run while it's stopped.
- Only tested: hearing keys, fingers and the mouse and telling them apart, passing on the browser's times, and the bead being in the ring at that moment. So is which strip is seen on top, which tests read back from Chromium, both by pointing at the crossings and from the pixels. That no strip is seen beyond its bead is tested from the pixels too, at a few moments of each strip of three pies.

**The crossings decide whether any group of strips can lift free** (lifting.stet, bake.stet). A group can lift free if it isn't the whole lattice, and no other strip lies on it.

- Proved, over all possible groups: if there's such a group then something drops, and otherwise nothing does. The strips that a bake keeps hold together, and are never just one. No larger set of two or more holds together, and none of the same size lies on them. The dropped strips are just the rest.
- Only tested: naming the dropped strips, and their being gone from the picture, with their shadows, by the time that the pie is served.

**A pattern is judged fairly even if it's shifted sideways, or slips once** (pattern.stet, judge.stet, bake.stet). A reading is a shift, with one slip or none.

- Proved, about shifts: the three patterns have their shapes, and a design asks for its own crossings. A checker, a diagonal or a design may be shifted any distance, and a diamond as long as its center stays between the outer uprights. What's shifted off one edge of a design comes back at the other.
- Proved, about marks: in the running tally and in the verdict, every crossing that the player made is judged against that pie's pattern. Of all the readings that the rules above allow, the judge takes the one that loses the fewest marks, and settles ties as they say. So looking for a slip never lowers a score. Each crossing that differs from that reading costs one mark, and a slip costs two. The score is never below zero, and no slip is found at a strip that isn't begun.
- Proved, about stars: a patterned pie that holds wins three stars exactly when it's flawless at some shift, with no slip. It wins at least two for nine marks in ten, and at least one for three in four. One that comes apart wins none, even if it's flawless, which can happen to a shifted design.
- Only tested: that each classic holds together when it's woven flawlessly, which is tried at every shift, and that the judge asks for nothing but what the page shows and teaches. So are the figures, rings and words that show the marks, and the slip's line. The judge is also compared with a slow model, in judge_model.tests.

**The board names exactly the strips that would drop** (draft.stet, bake.stet).

- Proved: for the lattice on the board, they're the strips that any bake of that lattice drops, and there are none just when it holds together.
- Only tested: naming and marking them, and drawing the board, which is read back from its pixels with forced colors too.

**While Mirror is on, every crossing is the same way up as its twin** (mirror.stet, draft.stet).

- Proved: that's so after any change, and after any Undo. A board opens with Mirror off. Switching it on keeps the left half and the middle upright, and switching it off turns nothing. A turn changes just that crossing, and its twin if Mirror is on. Another size starts afresh, mirrored if Mirror is on. Neither a turn nor a size moves the switch.
- Only tested: that a fresh board is a checker, the switch and the fold on the screen, the keyboard, and Mirror not being saved or counted as an unsaved change.

**One Undo leaves the crossings and the switch as they were before the latest change** (draft.stet).

- Proved, for an Undo straight after a turn, a new size, a switching or Make it hold. The proof assumes that Stet's own libraries work as their authors say.
- Only tested: several Undos in a row, back to the opening, and that the next press or tap works no other control that changes the board.

**Make it hold always leaves a lattice that holds, and no fewer turns would have done** (mending.stet, draft.stet).

- Proved, for every lattice on every size of board, with Mirror on or off: the result holds, and no lattice that holds is fewer turns away, mirrored or not. The crossings that it lists are just those that it turned, and it never switches Mirror on. Ties are settled by rank, as above, whenever Mirror is off afterward. The argument is in site/src/proofs/mending.stet.
- Only tested: that Mirror goes off only when no mirrored mend is as small, and which mirrored mend wins a tie. So are the rings and the words, and the time that it takes, which is tried on six hard lattices of 11 × 11. It's also compared with a slow model, in mending.tests, on every mirrored lattice of 5 × 5 among others.

**A design's stars were won on the very crossings that it has now, and nothing done to one design changes another pie** (notebook.stet).

- Proved: a save keeps a design's stars if its crossings are the same, and otherwise leaves it none, as a new design has. A bake can only raise the stars of the design that it was woven from, and only if that still has the crossings that it was judged against. Saving, deleting and recording a bake leave every other design as it was. Storage aside, a save is refused just when its name breaks the rules or it would be a thirteenth, and then nothing changes. Delete does nothing until the baker has said yes to a question.
- Only tested: that Delete's question names the design that goes, that a new design is never saved over an old one, that practice keeps no stars, that the classics' stars are stored apart and untouched, the menu's order, asking before changes are discarded, and what happens when storage fails or two tabs are open.

**No save gives a design a name that's blank, or that's another pie's** (notebook.stet, naming.stet).

- Proved: a design is saved under its tidied name. That has 24 characters at most, and the key that it's compared by isn't empty, or that of any classic or other design.
- Only tested: tidying a name, and that its key leaves out just case, spacing and invisible characters. Every space and invisible character is tried.

**Smaller rules.**

- Proved: the strips that the page lays are the start of the pie's pattern, and each of the player's strips comes faster than the one before. On a design at full speed, the player's first strip has Cherry's first beat, and each later one is 40 ms quicker.
- Proved: baking changes no crossing. A classic keeps the better of its old and new stars, and a bake changes no other classic's.
- Proved: for any strip across, the uprights that are picked to fold back are just those that lie on it. Writing those out as the kitchen card's steps, in order and by letter, is only tested. So is giving no card for a loose lattice.

**Checked after every event of the page tests,** but not proved or checked in play (game.stet): what's baked is the whole lattice that was woven, for the pie that was chosen. The strips move at that pie's speed, and a loose design is never woven.

**Also only tested:** all else that the page draws and says, pausing, storing, and the layout on small screens. A test plays with the sound on, but none listens to it. Apart from the sliding strip's, the tests only see how the animations end, and their motion was checked by eye. Nobody has tried the kitchen steps in pastry.

## Where the brief is silent

- The largest piece that holds together is kept, and of two that are the same size, the one on top. If no strips are locked together, they all drop.
- A gap between frames counts for a tenth of a second at most, whatever is pressed meanwhile, so a stall slows the strip and doesn't skip it ahead.
- A crossing that's already drawn is never changed. So a press or a release that the browser reports late, after a later frame, counts from that frame.
- A freestyle lattice isn't saved by itself. It's gone after Menu, Bake it again or a reload, unless it's opened on the board and saved there.
- A lattice that's opened from a verdict counts as unsaved, so Menu asks about it even if it hasn't been touched, unless it's the same as a new board's.
- Switching Mirror is a change even if it turns nothing, so it takes away Make it hold's rings.
- A name's characters are counted as they're seen, so an emoji or an accented letter is one. Invisible ones are saved as they were typed, and one that stands alone, such as a zero-width space, counts too.
- Braille's blank is a space, and control characters are invisible. So are the joiners and selectors inside an emoji, when names are compared: 👩‍🍳 and 👩🍳 are the same name.
- Saving a reopened design replaces it, under whatever name is in the field. Undo goes back past a save, and leaves the name alone.
- If two tabs save one design, the later save wins. A pie that's under way is finished as it was begun. If another tab has changed or deleted its design meanwhile, or the browser won't store its stars, they aren't kept and the verdict says so.
- A design that's shifted exactly half way round is said to sit to the right.

## Limits

- A save from a stale tab, even a rename, puts its older crossings back and clears newer stars.
- Delete is only on the menu, so keeping a thirteenth drawing takes a second tab.
- Saving different crossings clears stars with no warning, and Undo doesn't restore them. A reload doesn't ask about an unsaved drawing.
- One damaged stored design hides them all, with no notice.
- After another tab changes or deletes a design, a kitchen card can open by itself or become Cherry's, and Bake it again weaves the old crossings.
- Menu doesn't ask about a verdict's lattice that's the same as a new board's.
- In a very short window, Save's answer can cover part of the forecast. On a very narrow sheet, or with enlarged text, Make it hold can wrap beneath Undo.

## The code

In site/src, the rules are in the files named above, and in recipe, shelf, method and verdict. game.stet has the game's state, designer.stet the board's, and designs.stet the stored designs. stage.stet draws the table, or board.stet while there's designing to do, and menu, controls, results and board_tools are the four sheets beside it. The scripts in site/test are in JavaScript, since a page test can't read the screen's pixels, force its colors, press between two frames or hold two of the mouse's buttons.

It uses Stet's look, icons, dialog, list_keys and extra/undo. It leaves out widgets/shortcuts, which hears presses but not how long a key is held, and widgets/toasts, since the pause notice and the reason for a refused save have to stay in sight. The board isn't extra/data_table's grid, which is for rows of records, with columns of at least 48 pixels.
