#!/usr/bin/env node
// Reads the board from its pixels in high-contrast themes, where the browser forces its own colors.
import assert from "node:assert/strict";
import { test } from "node:test";

import { openBoard, pictureOf } from "./support/site.mjs";

// Takes a mark off the board, and returns the crossings or tags that then look plainly different.
async function seenWith(page, selector, removeMark) {
  const marked = await pictureOf(page);
  await removeMark();
  return (await page.pixels.plainlyDiffering(marked, await pictureOf(page), selector, 0.005)).join(" ");
}

const seenHatched = (page) => seenWith(page, ".crossing", () => page.elements.removeClasses("loose-row", "loose-upright"));
const seenRinged = (page) => seenWith(page, ".crossing", () => page.elements.removeClasses("ringed"));
const seenFolded = (page) => seenWith(page, ".crossing", () => page.elements.setStyle(".fold", "visibility", "hidden"));

for (const contrast of ["light", "dark"]) {
  test(`a ${contrast} high-contrast theme shows the crossings, a loose strip, the fold and a ring`, async (context) => {
    const page = await openBoard(context, { contrast });
    for (const control of ["[role=switch]", "[data-crossing=B3]", "[data-crossing=D3]"]) await page.player.click(control);
    assert.equal(await page.pixels.boardIn(await pictureOf(page), 7), "o.o.o.o .o.o.o. ooooooo .o.o.o. o.o.o.o .o.o.o. o.o.o.o");
    assert.equal(await seenHatched(page), "A3 B3 C3 D3 E3 F3 G3");
    assert.equal(await seenFolded(page), "D1 D2 D3 D4 D5 D6 D7");
    await page.player.clickButton("Make it hold");
    assert.equal(await seenRinged(page), "D3");
  });
}

const positions = (size) => [...Array(size).keys()];
const letterOf = (column) => "ABCDEFGHIJK"[column];

// The labels of the crossings that pass a test, in weaving order.
function crossingsWhere(size, isWanted) {
  const labels = (row) => positions(size).filter((column) => isWanted(row, column)).map((column) => `${letterOf(column)}${row + 1}`);
  return positions(size).flatMap(labels).join(" ");
}

// The row and the column in the middle of some crossings.
function middleOf(labels) {
  const middle = (values) => (Math.min(...values) + Math.max(...values)) / 2;
  const crossings = labels.split(" ");
  return [middle(crossings.map((label) => label.slice(1) - 1)), middle(crossings.map((label) => label.charCodeAt(0) - 65))];
}

for (const contrast of [undefined, "light", "dark"]) {
  for (const [size, screen] of [[5], [6, { width: 360, height: 640 }], [8], [11, { width: 360, height: 640 }]]) {
    test(`a board of ${size} shows all that its words say, ${contrast ? `in ${contrast} high contrast` : "in its own colors"}`, async (context) => {
      const page = await openBoard(context, { contrast, ...screen });

      // An uneven pattern, with a strip across that lies on all the uprights, and an upright that lies on the rest.
      const isOver = (row, column) => row === size - 3 || (column !== 1 && (row * row + 2 * column + row * column) % 5 < 3);
      const rows = positions(size).map((row) => positions(size).map((column) => isOver(row, column)));
      await page.player.drawOnBoard(rows.flat());
      await page.player.focus("select");
      const chart = rows.map((row) => row.map((over) => (over ? "o" : ".")).join("")).join(" ");
      assert.equal(await page.pixels.boardIn(await pictureOf(page), size), chart);

      const [forecast] = await page.elements.texts(".forecast p");
      const loose = forecast.match(/\b([A-K]|\d+)\b/g);
      assert.ok(loose.includes("B") && loose.includes(`${size - 2}`), forecast);
      assert.equal(await seenHatched(page), crossingsWhere(size, (row, column) => loose.includes(`${row + 1}`) || loose.includes(letterOf(column))));
      assert.deepEqual((await seenWith(page, ".tag", () => page.elements.removeClasses("loose"))).split(" ").sort(), loose.sort());

      await page.player.clickButton("Make it hold");
      const [mends] = await page.elements.texts(".mends");
      assert.equal(await seenRinged(page), mends.match(/[A-K]\d+/g).join(" "));

      await page.player.click("[role=switch]");
      assert.equal(await seenFolded(page), crossingsWhere(size, (_, column) => Math.abs(column - (size - 1) / 2) < 1));

      await page.player.focus("[data-crossing=D2]");
      assert.deepEqual(middleOf(await seenWith(page, ".crossing", () => page.player.focus("select"))), [1, 3]);
    });
  }
}
