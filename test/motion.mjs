#!/usr/bin/env node
// Page tests read a cell's classes. This checks that the style sheets really move what they should,
// and that nothing hides a warning.
import assert from "node:assert/strict";
import { withPage } from "./support/browser.mjs";

await withPage(async ({ run }) => {
  const shaking = await run(async () => {
    click("#cell-pip-4");
    await until(() => one(".trembling"));
    const shakes = (cell) => cell.querySelector(".marks").getAnimations().length > 0;
    return all(".cell").filter(shakes).map((cell) => cell.ariaLabel);
  });
  assert.deepEqual(shaking, ["Pip 4", "Dot 4"]);

  const hop = await run(async () => {
    slide("Tempo", 120);
    playOrPause();
    await until(() => one(".hopping"));
    return getComputedStyle(one(".hopping")).animationDuration;
  });
  assert.equal(hop, "0.5s", "a hen's hop takes one beat");
});

// While it's paused, a hen waits on the very cell that shows 1.
await withPage(async ({ run, resize, holdStill }) => {
  await resize(1280, 800);

  // Trembling would keep a slow machine too busy to stop after one beat.
  await holdStill();
  await run(() => {
    // Once every shape takes the pointer, the browser can say which is in front.
    const sheet = new CSSStyleSheet();
    sheet.replaceSync(".board * { pointer-events: visiblePainted !important }");
    document.adoptedStyleSheets.push(sheet);
    window.readableCounts = () =>
      all(".countdown").map((count) => {
        const { x, y, width, height } = count.getBoundingClientRect();
        return count.contains(document.elementFromPoint(x + width / 2, y + height / 2)) ? count.textContent : "hidden";
      });
  });

  await run(() => click("#cell-pip-1"));
  assert.deepEqual(await run(() => readableCounts()), ["1", "1"]);

  // In eleven beats, the hens stand on every cell.
  await run(() => (click(".cell[aria-checked=false]"), slide("Tempo", 60)));
  for (let beat = 0; beat < 11; beat++) {
    const counts = new Set(await run(() => readableCounts()));
    assert.deepEqual([...counts].sort(), ["1", "2", "3", "4"], `before beat ${beat}, the counts are ${[...counts]}`);
    await run(() => playTo(position() + 1));
  }
});
