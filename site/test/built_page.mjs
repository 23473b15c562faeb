#!/usr/bin/env node
// Plays the built page, for what a page test can't show: presses between two frames, keys and mouse
// buttons that overlap, and the colors that reach the screen.
import assert from "node:assert/strict";
import { test } from "node:test";

import { cherryBeats, creepTime, peachBeats } from "./support/beats.mjs";
import { handsOn } from "./support/hands.mjs";
import { openLoom, openMenu, pictureOf, pixelsChangedBy, screenshotWith } from "./support/site.mjs";

// Weaves a chart, with a word for each row: "o" is over, and "." is under. The button is right for
// only the millisecond before each crossing, and is the other way round until then.
async function weave(page, device, chart, beats) {
  const changes = [];
  let moment = 0;
  for (const [row, marks] of chart.split(" ").entries()) {
    moment += creepTime;
    for (const mark of marks) {
      moment += beats[row];
      const isDown = mark === "o";
      changes.push({ time: moment - beats[row], isDown: !isDown }, { time: moment - 1, isDown }, { time: moment, isDown: !isDown });
    }
  }

  await page.player.play(device, changes);
}

for (const device of ["space", "enter", "mouse"]) {
  test(`a crossing gets the button of its own moment, between two frames, by ${device}`, async (context) => {
    const page = await openLoom(context, "cherry");
    await weave(page, device, "o.o.o. .o.o.o", cherryBeats);
    assert.deepEqual(await page.elements.texts(".tally dd"), ["5 of 6", "12 of 12"]);
    assert.deepEqual(await page.elements.attributes(".bridge[data-crossing$='3']", "data-crossing"), ["B3", "D3", "F3"]);
  });
}

test("tapping through a stall doesn't use up crossings", async (context) => {
  const page = await openLoom(context, "cherry");
  await weave(page, "space", "o.", cherryBeats);
  await page.player.tapThroughStall("space", 10_000);
  assert.deepEqual(await page.elements.texts(".tally dd"), ["3 of 6", "2 of 2"]);
});

const handsOnButton = async (page) => handsOn(page, await page.elements.centerOf("#hold"));

test("one Enter key still holds the button when the other lets go", async (context) => {
  const page = await openLoom(context, "cherry");
  const set = await handsOnButton(page);
  await set("Enter", true);
  await set("NumpadEnter", true);
  await set("NumpadEnter", false);
  assert.deepEqual(await page.elements.texts("#hold strong"), ["Over"]);
});

test("letting go of the mouse's main button passes under, though its other button is down", async (context) => {
  const page = await openLoom(context, "cherry");
  const set = await handsOnButton(page);
  await set("left", true);
  await set("right", true);
  await set("left", false);
  assert.deepEqual(await page.elements.texts("#hold strong"), ["Under"]);
});

test("the mouse's main button is let go even off the button, with its other one down from before", async (context) => {
  const page = await openLoom(context, "cherry");
  const set = await handsOnButton(page);
  const title = await page.elements.centerOf("h1");
  await set("right", true, title);
  await set("left", true);
  assert.deepEqual(await page.elements.texts("#hold strong"), ["Over"]);
  await set("left", false, title);
  assert.deepEqual(await page.elements.texts("#hold strong"), ["Under"]);
});

test("however two inputs overlap, the button is held just while one that works it is down", async (context) => {
  const holders = ["Space", "Enter", "NumpadEnter", "left", "finger"];
  const inputs = [...holders, "right", "middle", "ShiftLeft", "KeyA"];
  const page = await openLoom(context, "cherry");
  const set = await handsOnButton(page);
  const wrong = [];
  for (const first of inputs) {
    for (const second of inputs.filter((input) => input !== first)) {
      await page.player.clickButton("Start over"); // This keeps the pie from ever being finished.
      const down = new Set();
      for (const input of [first, second, second, second, first, second]) {
        if (!down.delete(input)) down.add(input);
        await set(input, down.has(input));
        const [shown] = await page.elements.texts("#hold strong");
        if ((shown === "Over") !== holders.some((holder) => down.has(holder))) {
          wrong.push(`${first} and then ${second}: ${shown} with [${[...down]}] down`);
        }
      }
    }
  }
  assert.deepEqual(wrong, []);
});

// Reads the lattice back from the screen. A crossing with no pastry at all is "-".
async function latticeOnScreen(page, width) {
  const picture = await pictureOf(page);
  return page.pixels.latticeIn(picture, await screenshotWith(page, ".pastry", "visibility", "hidden"), width);
}

// Waits for the verdict on a pie with faults, and takes their marks off.
async function serve(page) {
  await page.elements.waitFor(".outcome h3");
  await page.player.click("[role=switch]");
}

test("the widest pattern is painted the same on the menu's pie and on its swatch", async (context) => {
  const diamond =
    "oo..ooo..oo o..oo.oo..o ..oo...oo.. .oo..o..oo. oo..ooo..oo o..oo.oo..o " +
    "oo..ooo..oo .oo..o..oo. ..oo...oo.. o..oo.oo..o oo..ooo..oo";
  const page = await openMenu(context, "blackberry");
  assert.equal(await latticeOnScreen(page, 11), diamond);
  await page.player.clickButton("Start weaving");
  assert.equal(await page.pixels.swatchIn(await pictureOf(page), 11), diamond);
});

test("the strip that's painted on top is the one that the button chose, raw and baked", async (context) => {
  const page = await openLoom(context, "cherry");
  await weave(page, "space", "oo..o. .o.ooo", cherryBeats);

  // The uprights are bare below the rows that have been woven, but for the ring and its label.
  await page.elements.setStyle(".aim, .bead", "visibility", "hidden");
  assert.equal(await latticeOnScreen(page, 6), "o.o.o. .o.o.o oo..o. .o.ooo ...... ......");

  await page.player.clickButton("Menu");
  await page.player.clickButton("Start weaving");
  await weave(page, "space", "oo..o. .o.ooo o.o... ...o.o", cherryBeats);
  await serve(page);
  assert.equal(await latticeOnScreen(page, 6), "o.o.o. .o.o.o oo..o. .o.ooo o.o... ...o.o");
});

test("a slip's line is painted, and the slip is still in the pastry once the line is gone", async (context) => {
  const page = await openLoom(context, "cherry");
  await weave(page, "space", "o.o.o. .o.o.o .o.o.o o.o.o.", cherryBeats);
  await page.elements.waitFor(".slip");
  await page.clock.settle();

  // The line is over 600 pixels long, and this asks for ten of breadth.
  assert.ok((await pixelsChangedBy(page, ".slip", "visibility", "hidden")) > 6000);
  await serve(page);
  assert.equal(await latticeOnScreen(page, 6), "o.o.o. .o.o.o o.o.o. .o.o.o .o.o.o o.o.o.");
});

test("no trace of a dropped strip is painted by the time that the pie is served", async (context) => {
  const page = await openLoom(context, "peach");
  await weave(page, "space", "o.ooooo .oooooo ..o.o.o ...o.o. ..o.o.o ...o.o. ..o.o.o", peachBeats);
  await serve(page);
  assert.deepEqual(await page.elements.texts(".remark"), ["Strips 1, 2, A and B weren't woven into the rest, so they dropped away."]);
  assert.equal(await latticeOnScreen(page, 7), "--..... --..... ooo.o.o oo.o.o. ooo.o.o oo.o.o. ooo.o.o");

  // Nor have they landed somewhere else, since dyeing them changes nothing on the screen.
  assert.equal(await pixelsChangedBy(page, ".dropped path", "fill", "lime"), 0);
  assert.notEqual(await pixelsChangedBy(page, ".laid path", "fill", "lime"), 0);
});
