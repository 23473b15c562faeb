#!/usr/bin/env node
// Reads the board from its pixels in high-contrast themes, where the browser forces its own colors.
import assert from "node:assert/strict";
import { test } from "node:test";

import { openMenu } from "./support/site.mjs";

async function openBoard(context, device) {
  const page = await openMenu(context, "cherry", device);
  await page.ask("click", "button.design");
  return page;
}

async function pictureOf(page) {
  await page.ask("settle");
  return page.screenshot();
}

// Takes a mark off the board, and returns the crossings or tags that then look plainly different.
async function seenWith(page, selector, ...removal) {
  const marked = await pictureOf(page);
  await page.ask(...removal);
  return (await page.ask("plainlyDiffering", marked, await pictureOf(page), selector, 0.01)).join(" ");
}

const seenHatched = (page) => seenWith(page, ".crossing", "removeClasses", "loose-row", "loose-upright");
const seenRinged = (page) => seenWith(page, ".crossing", "removeClasses", "ringed");
const seenFolded = (page) => seenWith(page, ".crossing", "setStyle", ".fold", "visibility", "hidden");

for (const contrast of ["light", "dark"]) {
  test(`a ${contrast} high-contrast theme shows the crossings, a loose strip, the fold and a ring`, async (context) => {
    const page = await openBoard(context, { contrast });
    for (const control of ["[role=switch]", "[data-crossing=B3]", "[data-crossing=D3]"]) await page.ask("click", control);
    assert.equal(await page.ask("boardIn", await pictureOf(page), 7), "o.o.o.o .o.o.o. ooooooo .o.o.o. o.o.o.o .o.o.o. o.o.o.o");
    assert.equal(await seenHatched(page), "A3 B3 C3 D3 E3 F3 G3");
    assert.equal(await seenFolded(page), "D1 D2 D3 D4 D5 D6 D7");
    await page.ask("click", ".tools .primary");
    assert.equal(await seenRinged(page), "D3");
  });
}
