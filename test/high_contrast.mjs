#!/usr/bin/env node
// With forced colors, light or dark, all that can ordinarily be seen still can. This goes by pixels.
import assert from "node:assert/strict";
import { withPage } from "./support/browser.mjs";
import { addEyes } from "./support/eyes.mjs";
import { fadedParts } from "./support/ink.mjs";

// Whether the empty corner at the foot of an element is all one shade.
async function isSmooth(png, selector) {
  const [light, { left, bottom }] = [await lightsOf(png), one(selector).getBoundingClientRect()];
  const lights = Array.from({ length: 100 }, (_, i) => light(Math.ceil(left) + 8 + (i % 10), Math.floor(bottom) - 2 - Math.floor(i / 10)));
  return Math.max(...lights) / Math.min(...lights) < 1.1;
}

// The title, the gauge, the signs, each key and a replay's marks all show, and no drawing is speckled.
await withPage(async (page) => {
  const faults = [];
  await page.resize(1280, 800);
  await page.run(addEyes);
  await page.run(() => lay("Squabble"));
  await page.run(() => playTo(12));
  faults.push(...(await fadedParts(page, "h1 path, .tube div, .key i")));

  await page.holdStill("light");
  for (const drawing of ["h1", ".stage"]) {
    if (!(await page.run(isSmooth, await page.screenshot(), drawing))) faults.push(`${drawing} is speckled`);
  }

  // Pictures are much quicker without the egg.
  await page.run(() => (one(".stage").style.display = "none"));
  for (const key of await page.run(() => [...all("select").at(-1).options].map((option) => option.value))) {
    await page.run((it) => choose("Key", it), key);
    if ((await fadedParts(page, ".tuning label:nth-child(2) select")).length > 0) faults.push(`the key ${key} is cut`);
  }

  await page.run(() => openReplay().then(() => slide("Position", 12)));
  const marks = await page.run(() => all(".marks i").map((mark) => Number(mark.ariaLabel.split(" ").at(-1))));
  assert.deepEqual(marks, [1, 2, 3, 4, 5, 6, 7, 8, 10, 12]);
  faults.push(...(await fadedParts(page, ".marks i")));
  assert.deepEqual(faults, []);
});

// Every word, shape and field on the page, so this covers any that are added. The boxes of the
// fields are the theme's own to draw.
const everyPart = "main :is(:not(:has(*), option, input, .sr-only), select)";

await withPage(async (page) => {
  await page.run(addEyes);
  const faults = [];
  const look = async (what, width, height, selector = everyPart) => {
    await page.resize(width, height);
    faults.push(...(await fadedParts(page, selector)).map((part) => `${what}, ${part}`));
  };

  await page.run(() => lay("Clean shell"));
  await page.run(() => (click("#cell-pip-1"), slide("Tempo", 300)));
  await page.run(() => playTo(20));
  await look("a cold egg", 1280, 800);

  await page.run(() => openNewEgg());
  await look("New egg", 1280, 800, "dialog :not(:has(*))");
  await page.run(() => (chooseTune("Squabble"), until(() => !one("dialog"))));
  await page.run(() => playTo(36));
  await look("a hatched egg", 1280, 800);

  await page.run(() => openReplay().then(() => slide("Position", 12)));
  await look("a replay on a phone", 390, 1700);
  assert.deepEqual(faults, []);
});
