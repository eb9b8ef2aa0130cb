#!/usr/bin/env node
// With real sound, the picture waits for the audio thread. Presses that come faster than its
// answers must all still count.
import assert from "node:assert/strict";
import { withPage } from "./support/browser.mjs";

async function pressEverythingTwice() {
  playOrPause();
  await until(() => one(".sounding"));
  const tempo = one("[aria-label=Tempo]");
  for (let round = 0; round < 2; round++) {
    click("#cell-iris-11");
    playOrPause();
    tempo.stepUp();
    tempo.dispatchEvent(new Event("input", { bubbles: true }));
    await Promise.resolve();
  }

  // Commands are obeyed in order, so once this one shows, the others have too.
  click("#cell-iris-10");
  await until(() => one("#cell-iris-10 .scribble") && one(".hopping"));
  return [one("#cell-iris-11").ariaChecked, playLabel(), tempo.value];
}

await withPage(async ({ run }) => {
  assert.deepEqual(await run(pressEverythingTwice), ["false", "Pause", "160"]);
});
