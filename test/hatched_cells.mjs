#!/usr/bin/env node
// On a hatched egg, every empty cell's edge stands out from the scales and the eye. This goes by the
// pixels of a screenshot.
import assert from "node:assert/strict";
import { withPage } from "./support/browser.mjs";
import { addEyes } from "./support/eyes.mjs";

async function hatchAndRubOut() {
  click(".cell[aria-checked=false]");
  slide("Tempo", 300);
  playOrPause();
  await until(() => one(".eye.open"));
  playOrPause();
  click(".cell");
  await until(() => !one(".chalk, .hopping"));

  // Nothing but a cell's own drawing may count as its edge.
  for (const other of all("[id^=pacer-], .listener, .fissures")) other.style.display = "none";
}

// The cells whose edge has a contrast of under 4.5 to 1 for more than a tenth of the way round.
async function dimCells(png) {
  const light = await lightsOf(png);
  const contrastAt = ({ x, y }) => {
    const lights = Array.from({ length: 25 }, (_, i) => light(Math.round(x) - 2 + (i % 5), Math.round(y) - 2 + Math.floor(i / 5)));
    return Math.max(...lights) / Math.min(...lights);
  };
  const isDim = (edge) => {
    const places = Array.from({ length: 40 }, (_, i) => edge.getPointAtLength((edge.getTotalLength() * i) / 40));
    return places.filter((place) => contrastAt(place.matrixTransform(edge.getScreenCTM())) < 4.5).length > 4;
  };
  return all(".cell").filter((cell) => isDim(cell.querySelector(".border"))).map((cell) => cell.ariaLabel);
}

await withPage(async ({ run, resize, holdStill, screenshot }) => {
  await resize(1280, 800);
  await holdStill();
  await run(addEyes);
  await run(hatchAndRubOut);
  const dim = await run(dimCells, await screenshot());
  assert(dim.length === 0, `${dim.length} cells are hard to see: ${dim.join(", ")}`);
});
