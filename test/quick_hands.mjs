#!/usr/bin/env node
// With real sound, the picture waits for the audio thread. Presses that come faster than its
// answers must all still count.
import assert from "node:assert/strict";
import { withPage } from "./support/browser.mjs";

async function pressEverythingTwice() {
  const find = (selector) => document.querySelector(selector);
  const click = (selector) => find(selector).dispatchEvent(new MouseEvent("click", { bubbles: true }));
  const appears = async (selector) => {
    while (!find(selector)) await new Promise((go) => setTimeout(go, 10));
  };

  click(".transport .primary");
  await appears(".sounding");
  const tempo = find("[aria-label=Tempo]");
  for (let round = 0; round < 2; round++) {
    click("#cell-iris-11");
    click(".transport .primary");
    tempo.stepUp();
    tempo.dispatchEvent(new Event("input", { bubbles: true }));
    await Promise.resolve();
  }

  // Commands are obeyed in order, so once this one shows, the others have too.
  click("#cell-iris-10");
  await appears("#cell-iris-10 .scribble");
  return [find("#cell-iris-11").ariaChecked, find(".transport .primary").textContent, tempo.value];
}

await withPage({}, async ({ run }) => {
  assert.deepEqual(await run(pressEverythingTwice), ["false", "Pause", "160"]);
});
