#!/usr/bin/env node
// However slow the speakers are, a cell answers a press within a tenth of a second.
import assert from "node:assert/strict";
import { withUnpaintedPage } from "./support/browser.mjs";

function addEyes(delay) {
  AudioContext.prototype.getOutputTimestamp = function () {
    return { contextTime: this.currentTime - delay, performanceTime: performance.now() };
  };

  // This goes by the style sheets, so that a class that draws nothing isn't taken for an answer.
  window.chalkOn = (cell) => {
    const stroke = cell.querySelector(".chalk path:last-child");
    if (!stroke) return "none";
    const { strokeOpacity, strokeWidth } = getComputedStyle(stroke);
    return strokeOpacity === "1" ? "ordinary" : `faint ${strokeOpacity} ${strokeWidth}`;
  };

  // Presses a cell, and gives its chalk before and a tenth of a second after.
  window.press = async (cell) => {
    const before = chalkOn(cell);
    click(`#${cell.id}`);
    await sleep(100);
    return [before, chalkOn(cell)];
  };
}

await withUnpaintedPage(async ({ run }) => {
  await run(addEyes, 0.4);
  const [paused, playing] = await run(async () => {
    playOrPause();
    await until(() => one(".hopping"));
    playOrPause();
    await sleep(1000);
    const paused = await press(one("#cell-iris-2"));
    playOrPause();
    return [paused, await press(one("#cell-iris-9"))];
  });
  assert.deepEqual(paused, ["none", "ordinary"]);
  assert.notEqual(playing[1], playing[0]);
});
