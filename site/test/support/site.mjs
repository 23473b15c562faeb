// Opens the built site, in one browser for the whole of a script.
import { readFile } from "node:fs/promises";
import { after } from "node:test";

import { startBrowser } from "./chromium.mjs";

const browser = await startBrowser(process.env.SITE);
const player = await readFile(new URL("player.js", import.meta.url), "utf8");
after(() => browser.stop());

export async function openMenu(context, fruit, device) {
  const page = await browser.open(player, device);
  context.after(() => page.close());
  await page.ask("click", `.recipe.fruit-${fruit}`);
  return page;
}

export async function screenshotWith(page, selector, property, value) {
  await page.ask("setStyle", selector, property, value);
  const picture = await page.screenshot();
  await page.ask("setStyle", selector, property, "");
  return picture;
}
