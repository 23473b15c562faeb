#!/usr/bin/env node
// Works the built page's board, for what a page test can't show: its pixels, and its speed.
import assert from "node:assert/strict";
import { test } from "node:test";

import { openBoard, pictureOf, pixelsChangedBy } from "./support/site.mjs";

test("the board paints the strip that's on top, and rings what Make it hold turned", async (context) => {
  const page = await openBoard(context);
  await page.player.drawOnBoard([...".o.o.oooooooooo.ooo...o.."].map((mark) => mark === "o"));
  await page.player.clickButton("Make it hold");
  assert.equal(await page.pixels.boardIn(await pictureOf(page), 5), ".o.o. .oooo o.ooo .ooo. ..o..");
  assert.ok((await pixelsChangedBy(page, ".ring", "visibility", "hidden")) > 2000);
});

test("the fold is painted over the crossings", async (context) => {
  const page = await openBoard(context);
  await page.player.click("[role=switch]");
  await page.clock.settle();

  // The line is over 600 pixels long, and two broad.
  assert.ok((await pixelsChangedBy(page, ".fold", "visibility", "hidden")) > 1200);
});

// Strips of one layer are woven as a checker, and lie on those of a lower one.
function layered(rows, uprights) {
  const isOver = (row, column) => (rows[row] === uprights[column] ? (row + column) % 2 === 0 : rows[row] > uprights[column]);
  return [...rows].flatMap((_, row) => [...uprights].map((_, column) => isOver(row, column)));
}

// One takes the most turns. In the others no strip is unwoven, so each try needs a whole lift, and
// the crossings that would do are ranked late. With Mirror on, one takes the most turns by twins,
// one is mended on the middle upright, and in one every twin is tried in vain.
const mirrorOff = "Mirror is now off, since keeping both sides alike would take more turns.";
for (const [rows, uprights, turned, isMirrored, ...notes] of [
  ["11111111111", "00000000000", "A1, B2, C3, D4, E5, F6, G7, H8, I9, J10 and K11"],
  ["00000110000", "00000110000", "G1"],
  ["11102201111", "11102201111", "E4"],
  ["22222022222", "33333133333", "A1, B1, C1, D1, H1, I1, J1, K1, E6 and G6", true],
  ["00000110000", "00001110000", "F1", true],
  ["11102201111", "11022122011", "D4", true, mirrorOff],
]) {
  test(`Make it hold takes under a second on the largest board, to turn ${turned}${isMirrored ? " from Mirror" : ""}`, async (context) => {
    const page = await openBoard(context);
    await page.player.drawOnBoard(layered(rows, uprights));
    if (isMirrored) await page.player.click("[role=switch]");
    const time = await page.player.timeButton("Make it hold");
    assert.deepEqual(await page.elements.texts(".forecast p"), ["It holds together", `Turned ${turned}.`, ...notes]);
    context.diagnostic(`${time.toFixed(0)} ms`);
    assert.ok(time < 1000, `it took ${time} ms`);
  });
}
