#!/usr/bin/env node
// Plays the built page, for what a page test can't show. That runs a frame before every event, so
// it can't press between two frames.
import assert from "node:assert/strict";
import { readFile } from "node:fs/promises";
import { after, test } from "node:test";

import { startBrowser } from "./support/chromium.mjs";

const browser = await startBrowser(process.env.SITE);
const player = await readFile(new URL("support/player.js", import.meta.url), "utf8");
after(() => browser.stop());

async function openMenu(context, fruit) {
  const page = await browser.open(player);
  context.after(() => page.close());
  await page.ask("click", `.recipe.fruit-${fruit}`);
  return page;
}

// Weaves a chart, with a word for each row: "o" is over, and "." is under. The button is right for
// only the millisecond before each crossing, and is the other way round until then.
async function weave(page, device, chart, beats) {
  const changes = [];
  let moment = 0;
  for (const [row, marks] of chart.split(" ").entries()) {
    moment += 1200;
    for (const mark of marks) {
      moment += beats[row];
      const isDown = mark === "o";
      changes.push({ time: moment - beats[row], isDown: !isDown }, { time: moment - 1, isDown }, { time: moment, isDown: !isDown });
    }
  }

  await page.ask("click", "button.primary");
  await page.ask("play", device, changes);
}

for (const device of ["space", "enter", "mouse"]) {
  test(`a crossing gets the button of its own moment, between two frames, by ${device}`, async (context) => {
    const page = await openMenu(context, "cherry");
    await weave(page, device, "o.o.o. .o.o.o", [760, 690]);
    assert.deepEqual(await page.ask("texts", ".tally dd"), ["5 of 6", "12 of 12"]);
    assert.deepEqual(await page.ask("attributes", ".bridge[data-crossing$='3']", "data-crossing"), ["B3", "D3", "F3"]);
  });
}
