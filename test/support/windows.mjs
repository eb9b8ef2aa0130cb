// For scripts that play in one window and work in another.
import assert from "node:assert/strict";
import { setTimeout as wait } from "node:timers/promises";
import { isDeepStrictEqual } from "node:util";

// Runs in the page.
export function readEgg() {
  const labels = (selector) => all(selector).map((cell) => cell.ariaLabel).join(", ");
  return {
    chalk: labels(".cell[aria-checked=true]"),
    cracks: labels(".cell.cracked"),
    beats: position(),
    settings: all("select, input").map((field) => field.value).join(),
    button: playLabel(),
  };
}

// Runs in the page, and returns once a beat has been played.
export async function playFast() {
  slide("Tempo", 300);
  const before = position();
  playOrPause();
  await until(() => position() > before && one(".hopping"));
}

// Waits until all the windows are paused on one egg that has the wanted parts, and returns it.
export async function expectEgg(pages, wanted, when) {
  for (const deadline = Date.now() + 10_000; ; await wait(20)) {
    const eggs = await Promise.all(pages.map((page) => page.run(readEgg)));
    const right = eggs.map(() => ({ ...eggs[0], button: "Play", ...wanted }));
    if (isDeepStrictEqual(eggs, right)) return eggs[0];
    if (Date.now() > deadline) assert.deepEqual({ when, eggs }, { when, eggs: right });
  }
}
