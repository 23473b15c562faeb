# Over and Under Pie

Weave a lattice pie crust with one button. **Hold** to pass the sliding strip over, and **let go** to pass it under. The page lays the start of a checker, a diagonal or a diamond, and you carry it on as the strips come faster. Then the lattice is lifted, loose strips drop away, and the rest is baked with your mistakes in it.

- The button is Space, the big button, or anywhere on the table. A crossing is decided when the strip's red bead reaches the middle of the ring. Escape pauses, and so does leaving the window.
- There are six patterned pies, and a freestyle one that only has to hold together.
- **Practice** is slower, and dots the places to hold. Its stars aren't kept.
- **Make it for real** turns a pattern, or a lattice of yours that held, into steps to print for the kitchen.

It's HTML and SVG, written in Stet. Stet's pages are experimental, and this one has only been tried in Chromium.

    stet run --watch    # serves it at http://127.0.0.1:8080
    stet test           # needs Node 22.15 or later, and Chromium
    stet prove
    stet release        # writes the site to site/dist

## The rules, and what's proved

Most of these proofs are about calls that return, so they don't rule out a panic or an endless loop.

**Every crossing has exactly one strip on top, as set by the button at that moment** (lattice.stet, loom.stet, weaver.stet). It's proved that exactly one of the two strips is on top, and that the loom makes a crossing just when its clock reaches that crossing's moment. It's also proved that a frame, a press or a release leaves the earlier crossings alone, and makes any new one an over just if the button was held until then. Working out the moments, keeping the loom's clock in step with the browser's, and hearing keys and fingers are only tested.

**The crossings decide whether any group of strips can lift free** (lifting.stet, bake.stet). A group can lift free if it isn't the whole lattice, and no other strip lies on it. It's proved, over all possible groups, that no strip drops exactly when there's no such group. It's also proved that the strips that are kept hold together, and that no larger set of two or more does.

**A pattern is judged fairly even if it's shifted sideways** (judge.stet, pattern.stet). It's proved that the mistakes are just the crossings that differ from the pattern at one shift, that no other shift would give fewer, and so that a flawless shifted pattern has none. The patterns' shapes are only tested. So is the fact that each recipe holds together when it's woven flawlessly, at every shift.

**Smaller rules that are proved.** The lattice that's baked is the one that was handed to the oven. Each of a recipe's strips has a shorter beat than the one before. A lattice that comes apart wins no star, and three go just to one that holds and has no mistakes. Recording a bake never lowers a pie's best stars. The uprights that are picked to fold back are just those that lie on that strip.

**Only tested:** all that the page draws and says, the thresholds for one and two stars, pausing, saving, and the layout on small screens. A test plays with the sound on, but none listens to it. The animations were checked by eye, and nobody has tried the kitchen steps in pastry.

## Where the brief is silent

- The largest piece that holds together is kept, and of two that are the same size, the one on top. If no strips are locked together, they all drop.
- Only the player's strips are judged, and they're all shifted by the same amount. Shifting each by itself would let plain stripes pass for a checker. So a pattern that slips sideways halfway down does lose marks.
- A lattice that holds wins one star for three crossings in four, two for nine in ten, and three for all. The browser keeps each pie's best.
- A gap between frames counts for a tenth of a second at most, so a stall slows the strip and doesn't skip it ahead.

## The code

In site/src, the rules are in the files named above, and in recipe, shelf, method and verdict. game.stet has the state. stage.stet draws the table, and menu, controls and results are the three sheets beside it.

It uses Stet's look, icons and dialog. It leaves out widgets/shortcuts, which hears presses but not how long a key is held, and widgets/toasts, since the pause notice has to stay until the game goes on.
