#!/usr/bin/env node
// A stroke marks just the cells on the straight lines between the places where the mouse is reported.
// The browser says which those are, so this shares none of the page's geometry.
import assert from "node:assert/strict";
import { withPage } from "./support/browser.mjs";

// Draws three places. The first is on a cell, and the others may be off the egg or out of the window.
function drawStroke(seed) {
  const { between } = diceFrom(seed);
  const cellAt = (x, y) => document.elementFromPoint(x, y)?.closest(".cell")?.ariaLabel;
  const cellsUnder = (places, right, down) => {
    const found = new Set();
    for (const [index, to] of places.slice(1).entries()) {
      const from = places[index];
      const steps = Math.ceil(Math.hypot(to.x - from.x, to.y - from.y));
      for (let step = 0; step <= steps; step++) {
        const along = (a, b) => a + ((b - a) * step) / steps;
        found.add(cellAt(along(from.x, to.x) + right, along(from.y, to.y) + down));
      }
    }
    return [...found].filter(Boolean).sort().join(", ");
  };

  // A line that only grazes a cell is drawn again, since a pixel could decide it either way.
  const { left, right, top, bottom } = one(".rim").getBoundingClientRect();
  const nudges = [[-1, -1], [-1, 1], [1, -1], [1, 1]];
  for (;;) {
    const places = [0, 60, 60].map((out) => ({ x: between(left - out, right + out), y: between(top - out, bottom + out) }));
    if (!nudges.every(([x, y]) => cellAt(places[0].x + x, places[0].y + y))) continue;
    const cells = cellsUnder(places, 0, 0);
    if (nudges.every(([x, y]) => cellsUnder(places, x, y) === cells)) return { places, cells };
  }
}

const chalked = () => all(".cell[aria-checked=true]").map((cell) => cell.ariaLabel).sort().join(", ");

await withPage(async ({ run, call, resize, holdStill }) => {
  await holdStill();
  await run(() => click(".cell[aria-checked=true]"));
  const mouse = (type, place) => call("Input.dispatchMouseEvent", { type, ...place, button: "left" });

  // The egg is fitted to the window's height in some of these, and to its width in others.
  let seed = 1000;
  for (const [width, height, scrolled] of [[1280, 720, 0], [1100, 1000, 0], [1000, 700, 150], [390, 740, 80], [844, 390, 200]]) {
    await resize(width, height);
    await run((top) => scrollTo({ top, behavior: "instant" }), scrolled);
    for (let round = 0; round < 4; round++) {
      const { places, cells } = await run(drawStroke, (seed += 7919));
      for (const wanted of [cells, ""]) {
        await mouse("mousePressed", places[0]);
        await mouse("mouseMoved", places[1]);
        if (round % 2 === 0) await mouse("mouseMoved", places[2]);
        await mouse("mouseReleased", places[2]);
        assert.equal(await run(chalked), wanted, `at ${width} by ${height}, through ${JSON.stringify(places)}`);
      }
    }
  }
});
