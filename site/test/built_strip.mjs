#!/usr/bin/env node
// Films the sliding strip in the built page. Only the pixels can say where it's seen, since the
// browser may paint an animated element away from its box.
import assert from "node:assert/strict";
import { test } from "node:test";

import { cherryBeats, creepTime, peachBeats, rhubarbBeats, timeToWeave } from "./support/beats.mjs";
import { openLoom } from "./support/site.mjs";

const desktop = { width: 1280, height: 800 };
const phone = { width: 360, height: 640 };

// The sliding strip and its shadow are dyed green, and nothing covers its tip.
async function slowAndDye(page) {
  await page.clock.slowAnimations();
  await page.elements.addStyle(".sliding path { fill: lime !important } .bead { opacity: 0 }");
}

// Taps Space, which starts the clock.
const begin = (page) => page.player.play("space", []);

// How many pixels the strip is seen past the middle of its bead, or null if it's out of sight.
async function leadOnBead(page) {
  const tip = await page.pixels.rightmostGreenIn(await page.screenshot());
  return tip === null ? null : tip - (await page.elements.centerOf(".bead")).x;
}

// The shadow falls a little ahead of the tip, and is still under the bead.
const shadowReach = 4;

async function expectGlideToBead(page) {
  const leads = [];
  for (let time = 0; time < 900; time += 150) {
    await page.clock.pass(150);
    leads.push(await leadOnBead(page));
  }
  assert.ok(leads.every((lead) => lead === null || lead <= shadowReach), `it was seen past its bead: ${leads}`);
  assert.ok(leads[0] === null || leads[0] < -20, `it didn't come from the left: ${leads}`);
  assert.ok(leads.at(-1) !== null && leads.at(-1) >= -1, `it didn't reach its bead: ${leads}`);
}

test("Cherry's strip 4 glides in to its bead, and leaves the uprights bare", async (context) => {
  const page = await openLoom(context, "cherry", desktop, slowAndDye);
  await begin(page);
  await page.clock.pass(timeToWeave(6, [cherryBeats[0]]));
  assert.deepEqual(await page.elements.texts(".tally > :first-child dd"), ["4 of 6"]);
  await expectGlideToBead(page);
});

test("so does Rhubarb's first strip on a small phone, before anything is pressed", async (context) => {
  await expectGlideToBead(await openLoom(context, "rhubarb", phone, slowAndDye));
});

// Pictures each strip as it glides in, and again while it's crossing, until the lattice is lifted.
async function expectNoStripPastBead(page, width, beats) {
  const past = [];
  await begin(page);
  for (const [turn, beat] of beats.entries()) {
    const glide = 250 + 40 * turn;
    const crossing = creepTime + beat * (1 + (turn % (width - 1)));
    let time = 0;
    for (const moment of [glide, crossing]) {
      await page.clock.pass(moment - time);
      time = moment;
      const lead = await leadOnBead(page);
      if (lead > shadowReach) past.push(`the player's strip ${turn + 1} at ${time} ms, by ${lead}`);
    }
    await page.clock.pass(timeToWeave(width, [beat]) - time);
  }
  assert.deepEqual(past, []);
  await page.elements.waitFor(".outcome");
}

// The narrowest and the widest classics, and the one with no strips laid.
for (const [fruit, width, beats] of [
  ["cherry", 6, cherryBeats],
  ["rhubarb", 11, rhubarbBeats],
  ["peach", 7, peachBeats],
]) {
  for (const device of [desktop, phone]) {
    test(`no strip of the ${fruit} pie is seen past its bead${device === phone ? ", on a small phone" : ""}`, async (context) => {
      await expectNoStripPastBead(await openLoom(context, fruit, device, slowAndDye), width, beats);
    });
  }
}

test("a strip glides in to its bead after Start over, and after Bake it again", async (context) => {
  const page = await openLoom(context, "cherry", phone, slowAndDye);
  await begin(page);
  await page.clock.pass(timeToWeave(6, [cherryBeats[0]]) + 300); // Strip 3 is still running on to its place.
  await page.player.clickButton("Start over");
  await expectGlideToBead(page);

  await begin(page);
  await page.clock.pass(25_000);
  await page.elements.waitFor(".outcome h3");
  await page.clock.pass(3000);
  await page.player.clickButton("Bake it again");
  await expectGlideToBead(page);
});

test("a last strip that's about to drop runs on from its last crossing, and doesn't jump ahead", async (context) => {
  const page = await openLoom(context, "cherry", desktop, slowAndDye);
  await begin(page);
  await page.clock.pass(timeToWeave(6, cherryBeats) - 1);
  const bead = await page.elements.centerOf(".bead");
  await page.elements.addStyle(".dropped [data-strip='6'] path { fill: lime !important } .bridge { opacity: 0 }");
  await page.clock.pass(1);
  const tip = await page.pixels.rightmostGreenIn(await page.screenshot());
  assert.ok(Math.abs(tip - bead.x) <= shadowReach, `its tip went from ${bead.x} to ${tip}`);
});
