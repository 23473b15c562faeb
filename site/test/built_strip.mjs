#!/usr/bin/env node
// Films the sliding strip in the built page. Only the pixels can say where it's seen, since the
// browser may paint an animated element away from its box.
import assert from "node:assert/strict";
import { test } from "node:test";

import { openMenu } from "./support/site.mjs";

const phone = { width: 360, height: 640 };

// The sliding strip and its shadow are dyed green, and nothing covers its tip.
async function openLoom(context, fruit, device) {
  const page = await openMenu(context, fruit, device);
  await page.ask("slowAnimations");
  await page.ask("addStyle", ".sliding path { fill: lime !important } .bead { opacity: 0 }");
  await page.ask("click", "button.primary");
  return page;
}

// Taps Space, and runs the frame that starts the clock.
async function begin(page) {
  await page.ask("play", "space", []);
  await page.ask("pass", 1);
}

// How many pixels the strip is seen past the middle of its bead, or null if it's out of sight.
async function leadOnBead(page) {
  const tip = await page.ask("rightmostGreenIn", await page.screenshot());
  return tip === null ? null : tip - (await page.ask("centerOf", ".bead")).x;
}

// The shadow falls a little ahead of the tip, and is still under the bead.
const shadowReach = 4;

async function expectGlideToBead(page) {
  const leads = [];
  for (let time = 0; time < 900; time += 150) {
    await page.ask("pass", 150);
    leads.push(await leadOnBead(page));
  }
  assert.ok(leads.every((lead) => lead === null || lead <= shadowReach), `it was seen past its bead: ${leads}`);
  assert.ok(leads[0] === null || leads[0] < -20, `it didn't come from the left: ${leads}`);
  assert.ok(leads.at(-1) !== null && leads.at(-1) >= -1, `it didn't reach its bead: ${leads}`);
}

test("Cherry's strip 4 glides in to its bead, and leaves the uprights bare", async (context) => {
  const page = await openLoom(context, "cherry");
  await begin(page);
  await page.ask("pass", 1200 + 6 * 760);
  assert.deepEqual(await page.ask("texts", ".tally > :first-child dd"), ["4 of 6"]);
  await expectGlideToBead(page);
});

test("so does Rhubarb's first strip on a small phone, before anything is pressed", async (context) => {
  await expectGlideToBead(await openLoom(context, "rhubarb", phone));
});
