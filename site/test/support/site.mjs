// Opens the built site, in one browser for the whole of a script.
import { readFile } from "node:fs/promises";
import { after } from "node:test";

import { startBrowser } from "./chromium.mjs";

// Each of these is a file in in_page/, which runs in the page and may use those before it.
const helpers = ["clock", "elements", "pixels", "player"];

const sources = await Promise.all(helpers.map((name) => readFile(new URL(`in_page/${name}.js`, import.meta.url), "utf8")));
const browser = await startBrowser(process.env.SITE);
after(() => browser.stop());

// The page has a field for each helper, so `await page.clock.pass(100)` calls `clock.pass` inside it.
async function openPage(context, device) {
  const page = await browser.open(sources.join("\n"), device);
  context.after(() => page.close());
  for (const helper of helpers) {
    page[helper] = new Proxy({}, { get: (_, name) => (...values) => page.ask(`${helper}.${name}`, ...values) });
  }
  return page;
}

export async function openMenu(context, fruit, device) {
  const page = await openPage(context, device);
  await page.player.click(`.recipe.fruit-${fruit}`);
  return page;
}

// Opens the page at the loom, with the first strip waiting. `prepare` runs just before that appears.
export async function openLoom(context, fruit, device, prepare) {
  const page = await openMenu(context, fruit, device);
  await prepare?.(page);
  await page.player.clickButton("Start weaving");
  return page;
}

export async function openBoard(context, device) {
  const page = await openMenu(context, "cherry", device);
  await page.player.clickButton("Design your own");
  return page;
}

// A screenshot, once the animations are over.
export async function pictureOf(page) {
  await page.clock.settle();
  return page.screenshot();
}

export async function screenshotWith(page, selector, property, value) {
  await page.elements.setStyle(selector, property, value);
  const picture = await page.screenshot();
  await page.elements.setStyle(selector, property, "");
  return picture;
}

// The number of pixels that change when these elements are given this style.
export async function pixelsChangedBy(page, selector, property, value) {
  const picture = await page.screenshot();
  return page.pixels.differingCount(picture, await screenshotWith(page, selector, property, value));
}
