#!/usr/bin/env node
// Page tests have no audio thread, so this nudges with the real one. A nudge that's lost on the way
// there, or heard twice, would leave the chalk on the wrong cell.
import assert from "node:assert/strict";
import { withUnpaintedPage } from "./support/browser.mjs";
import { addEars } from "./support/ears.mjs";

const samplesPerBeat = (48_000 * 60) / 120;

// Bertha has the only chalk, and it's nudged right after beats 2 and 8.
async function playAndNudge() {
  click(".cell[aria-checked=true]:not(#cell-bertha-1)");
  slide("Tempo", 120);
  playOrPause();
  for (const beat of [2, 8]) {
    await until(() => position() >= beat);
    nudge("Bertha", "right");
  }
  await until(() => position() >= 15);
  playOrPause();
  await sleep(500);
  return onsets.splice(0);
}

// The replay has those nudges, and takes no new one by button or by key.
async function replayAndTryToNudge() {
  pressButton("Replay");
  await until(() => one(".track") && position() >= 3);
  nudge("Bertha", "right");
  one("#cell-bertha-1").dispatchEvent(new KeyboardEvent("keydown", { key: "ArrowRight", shiftKey: true, bubbles: true }));
  await until(() => position() === 15 && playLabel() === "Play");
  pressButton("Back to my egg");
  await sleep(500);
  return onsets.splice(0);
}

// Iris's chalk goes right round her row and then one more, with all the presses made
// before the audio thread can answer one.
async function nudgeQuickly() {
  const rows = [];
  click("#cell-iris-1");
  for (const presses of [11, 1]) {
    for (let press = 0; press < presses; press++) nudge("Iris", "right");

    // Commands are obeyed in order, so once this one shows, the others have too.
    const was = one("#cell-pip-1").ariaChecked;
    click("#cell-pip-1");
    await until(() => one("#cell-pip-1").ariaChecked !== was);
    rows.push(all("[id^=cell-iris][aria-checked=true]").map((cell) => cell.ariaLabel));
  }
  await sleep(500);
  return { rows, onsets };
}

await withUnpaintedPage(async ({ run }) => {
  await run(addEars);
  for (const session of [playAndNudge, replayAndTryToNudge]) {
    const onsets = await run(session);
    const beats = onsets.map((onset) => 1 + (onset - onsets[0]) / samplesPerBeat);
    assert.deepEqual(beats.map(Math.round), [1, 8, 9, 15], session.name);

    // The last note's echo can move the first loud sample by a cycle of the note, which is 183.
    for (const beat of beats) assert(Math.abs(beat - Math.round(beat)) * samplesPerBeat < 200, `a beat is off: ${onsets}`);
  }
  assert.deepEqual(await run(nudgeQuickly), { rows: [["Iris 1"], ["Iris 2"]], onsets: [] });
});
