#!/usr/bin/env node
// Records what the built page really plays, while it's being edited and its own thread is kept
// busy. No beat may be late, and the picture has to end up where the sound did.
import assert from "node:assert/strict";
import { withPage } from "./support/browser.mjs";
import { addEars } from "./support/ears.mjs";

const samplesPerBeat = (48_000 * 60) / 150;

async function playAndMeddle() {
  click(".cell[aria-checked=true]");
  click("[id^=cell-pip]");
  playOrPause();
  await until(() => onsets.length > 0);
  while (onsets.length < 7) {
    // Iris doesn't reach her first cell again until beat 11, so this adds no note.
    click("#cell-iris-1");
    await sleep(100);
    if (onsets.length === 2) stall(1000);
    await sleep(20);
  }
  playOrPause();
  await until(() => !one(".sounding"));
  await sleep(500);

  const distance = (cell) => {
    const [a, b] = [cell, all("#pacer-mabel")[0]].map((element) => element.getBoundingClientRect());
    return Math.abs(a.left + a.right - b.left - b.right);
  };
  const distances = all("[id^=cell-mabel]").map(distance);
  return { onsets, mabelsStep: distances.indexOf(Math.min(...distances)) };
}

await withPage(async ({ run }) => {
  await run(addEars);
  const { onsets, mabelsStep } = await run(playAndMeddle);
  for (const [beat, onset] of onsets.entries()) {
    // The last note's echo can move the first loud sample by a cycle of the note, which is 82.
    assert(Math.abs(onset - onsets[0] - beat * samplesPerBeat) < 100, `beat ${beat} is off: ${onsets}`);
  }
  assert.equal(mabelsStep, onsets.length % 10);
  console.log(`Notes began on samples ${onsets.join(", ")}.`);
});
