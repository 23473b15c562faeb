# Over and Under Pie

This page lets a home baker try fancy lattice crusts without wasting butter. Strips of pastry slide across a pie, and you **hold** one button to pass over, or **let go** to pass under. Then the lattice is lifted, loose strips drop away, and the rest is baked with your mistakes in it. You can also design a lattice of your own, and print the steps to make it in real pastry.

## Weave a first pie

You need Stet, and Node 22.15 or later. Stet's pages are experimental, and this one has only been tried in Chromium. Run this at the top of the project:

    stet run --watch

1. Open http://127.0.0.1:8080, where Cherry Checker is already chosen.
2. Switch **Practice** on, and press **Start weaving**. The page has laid strips 1 and 2 across the uprights A to F.
3. Tap Space, and strip 3 begins to slide. Have Space held down as its red bead reaches each dot, and let go for the other crossings.
4. Weave the four strips like this, where `o` is over and `.` is under:

           A B C D E F
       3   o . o . o .
       4   . o . o . o
       5   o . o . o .
       6   . o . o . o

About seven seconds after the last crossing, the pie is served with three stars and this verdict:

    Blue ribbon!
    In pattern          24 of 24
    Strips on the pie   12 of 12
    The lattice held together: no strip or group of strips could lift free.
    This was practice, so its stars aren't kept.

## The rules

### Weaving and lifting

- There are seven classic pies. Six have a checker, a diagonal or a diamond, which the page begins and you carry on. The freestyle one only has to hold together. Each strip comes faster than the last.
- The button is Space, the big button, or anywhere on the table. Enter works while the big button has the focus, and only a mouse's main button counts. Escape pauses, and so does leaving the window.
- A crossing is decided when the bead reaches the middle of the ring, and it never changes. So a press or a release that's reported after a later frame counts from that frame. A gap between frames counts for a tenth of a second at most, so a stall only slows the strip.
- A group of strips can lift free if it isn't the whole lattice, and no other strip lies on it. The largest piece that holds together is kept, and of two that are as large, the one on top. If no strips are locked together, they all drop.
- **Practice** is slower and dots the places to hold, and its stars aren't kept.
- **Make it for real** gives a kitchen card for any lattice that holds, from the menu, the board or a verdict. Every card says to make the uprights from a darker pastry.

### Judging

- There's a mark for each crossing that you make, and **In pattern** gives the marks that are left. A crossing that differs from the pattern costs one.
- Shifting all of your strips sideways is free. The judge may also find one **slip**, which costs two marks. In a slip, the pattern moves one upright sideways, from one of your strips after the first down to the last.
- A diamond has one center, and its rings go on to the edge. The center has to stay between the outer uprights, or a diagonal would pass for a diamond. A design repeats sideways, so what's shifted off one edge comes back at the other.
- The judge takes the reading that loses the fewest marks. Ties go to no slip, then to the nearer shift, the shift to the right, the later slip, and the slip to the right.
- A lattice that holds wins one star for three marks in four, two for nine in ten, and three for all. One that comes apart wins nothing, even a flawless design that's only shifted. The browser keeps each pie's best.
- The verdict names the first strip that slipped, and gives the shift of the strips above it. **Mark what went wrong** rings each crossing that cost a mark, and draws a line above a slip.

### The board

- **Design your own** opens a 7 × 7 checker, with A1 over and focused. A verdict's **Open on the board** starts a new design from the lattice as it was woven, which is otherwise not kept.
- A click or a tap turns a crossing over, and so does Space or Enter after the arrow keys. Another size, from 5 to 11, starts a fresh checker. The board always says that it holds together, or names and marks the strips that would drop.
- **Mirror** keeps every crossing the same way up as its twin, which is on the same strip and as far from the other edge. Switching it on copies the left half to the right, as does a new size while it's on, and a line shows the fold. Switching it off turns nothing. It's off whenever the board opens, it isn't saved, and by itself it's no unsaved change.
- **Make it hold** is offered while any strip would drop. Within a second it turns the fewest crossings that will do, and names and rings them until the next change. Crossings are ranked by straight distance from the middle, furthest first, and then in weaving order. Of two sets that are as small, it takes the one with the best-ranked crossing that the other lacks.
- With Mirror on, a pair of twins counts as two turns, and Make it hold takes the best-ranked of the smallest sets that keep the board mirrored. If there's none, it switches Mirror off and says why.
- A turn with its twin, a new size and Make it hold are each one change, and so is switching Mirror, even if that turns nothing. **Undo** takes one back, with the switch as it was, and goes past a save as far as the opening. It leaves the name alone, keeps the focus while there's more to undo, and then does nothing.

### Saved designs

- The browser keeps twelve designs at most. The menu lists them after the classics, oldest first, with picture, size and stars. The page asks before it deletes one, and before Menu discards unsaved changes. A lattice from a verdict counts as unsaved, with one exception that's under Limits.
- Saving a reopened design replaces it, and of two tabs' saves, the later wins. A design keeps its stars just if its crossings are the same. A save that's refused or fails says why, and leaves the board alone.
- A **name** is trimmed, and each run of spaces, braille's blank included, becomes one ordinary space. It can then have 24 characters, counted as they're seen, so an emoji is one. Invisible characters are saved as typed, and one that stands alone is counted.
- A name can't be blank or another pie's, ignoring case and invisible characters, such as control characters and an emoji's joiners. Letters that merely look alike differ. A stored name is checked only when its design is next saved.
- A design that holds is a patterned pie over peaches, with no Next. The page lays two strips, and shows the whole design beside the table. Your first strip has Cherry's first beat, and each later one is 40 ms quicker. A loose design can be saved, but not woven or printed, and the page says why.
- A pie that's under way is finished as it was begun. If another tab has changed or deleted its design, or the browser won't store a design's stars, the verdict says that they weren't kept. A classic's stars that can't be stored get a notice instead, and last until a reload.

### The screen

- Each strip glides in from the left, and its tip is never seen beyond its bead.
- At 360 × 640, the whole board, whether it holds and the Mirror switch are in sight together, and each crossing is at least 24 pixels across. Every sheet says when there's more below, and Save scrolls its whole answer into sight.
- The board keeps its own colors in a high-contrast theme.

## Limits

- A save from a stale tab, even a rename, puts its older crossings back and clears newer stars.
- Delete is only on the menu, so keeping a thirteenth drawing takes a second tab.
- Saving different crossings clears stars with no warning, and Undo doesn't restore them. A reload doesn't ask about an unsaved drawing.
- One damaged stored design hides them all, with no notice.
- After another tab changes or deletes a design, a kitchen card can open by itself or become Cherry's, and Bake it again weaves the old crossings.
- Menu doesn't ask about a verdict's lattice that's the same as a new board's.
- In a very short window, Save's answer can cover part of the forecast. On a very narrow sheet, or with enlarged text, Make it hold can wrap beneath Undo.

## What's proved, and what's only tested

A proof covers every input, and a test covers the ones that it tries.

    stet prove
    stet test --scripts   # This needs Chromium.

The proofs are about the rules themselves. That the page hands each rule the right values, and draws, words and stores its answer, is only tested. Lifting, judging and mending are proved to finish without a crash, unless memory or the stack runs out. The other proofs say what's true if a step finishes, and some assume that Stet's libraries work as documented.

- **Weaving** (lattice, loom, weaver and recipe). It's proved that each crossing has exactly one strip on top, is made on its beat, follows the button at that moment on the game's clock, and never changes. That clock doesn't run while it's stopped, or more than a tenth of a second past the latest frame. The button is held until the last key or finger lets go. The page's strips start the pattern, and yours speed up as the rules say. It's only tested that the page hears the keys and the pointer, that it pauses, and that the bead is in the ring on time.
- **Lifting** (lifting, bake and draft). It's proved that something drops just when a group can lift free, and that the piece that's kept is the one that the rules name. Baking changes no crossing, and the board's forecast is exactly what a bake would drop.
- **Judging** (pattern, judge and bake). It's proved that the patterns have their shapes, and that marks, shifts, slips, ties and stars follow the rules, with a score that's never below zero. A patterned pie that holds wins three stars just when it's flawless at some shift. It's only tested that each flawless classic holds, and that the judge asks only for what the page teaches.
- **Mirror and Undo** (mirror and draft). It's proved that twins agree whenever Mirror is on, that each change turns just what it should, and that one Undo takes back the latest change. It's only tested that several Undos in a row work, and that a fresh board is a checker.
- **Make it hold** (mending and draft). It's proved that the result holds, that no fewer turns would do, and that it lists just what it turned. It never switches Mirror on, and ties go by rank whenever Mirror is off afterward. It's only tested that Mirror goes off only when it has to, which mirrored mend wins a tie, and that it takes under a second.
- **Designs and stars** (notebook, shelf and app). It's proved that a design's stars were won on the crossings that it has now, and that a bake never lowers a pie's stars. Saving, deleting or baking one design changes no other, and baking one classic changes no other. No design is deleted until the baker has said yes. It's only tested that the question names the right design, that a new design never replaces an old one, and that practice keeps no stars. So is what happens when storage fails or two tabs are open.
- **Names** (notebook). Storage aside, it's proved that a save is refused just when it would be a thirteenth, or its tidied name is blank, too long or taken. Nothing changes then. Tidying and comparing names are only tested, with every space and invisible character.
- **Kitchen cards** (method). It's proved that the uprights to fold back are just those that lie on the strip. Writing the steps out is only tested, and nobody has tried them in pastry.

Everything else is only tested. After every event, the page tests check that what's baked is what was woven, at the chosen pie's speed, and that a loose design is never woven. The judge and Make it hold are compared with slow models. Scripts read the built page's pixels, to see which strip is on top. No test listens to the sound, and most animations' motion was only checked by eye.

## The code

The page is HTML and SVG, and `stet release` writes it to site/dist. The names in parentheses above are .stet files in site/src, which also has the rest of the page.

- The game's state is in game.stet, and the board's is in designer.stet. Storage is in designs.stet and classic_stars.stet, and the times from the lift to the verdict are in timing.stet.
- The table is drawn by stage.stet, or by board.stet while you design. The four sheets beside it are menu.stet, controls.stet, results.stet and board_tools.stet.
- The tests share charts.tests for lattices, player.tests for weaving and baker.tests for the board.

The scripts in site/test are in JavaScript, since they read whole screenshots, force the screen's colors, press between two frames and hold two of the mouse's buttons.

The page uses Stet's look, icons, dialog, list_keys and extra/undo. It leaves out widgets/shortcuts, which doesn't hear how long a key is held, and widgets/toasts, since its notices have to stay in sight. The board isn't extra/data_table, whose columns are at least 48 pixels wide.
