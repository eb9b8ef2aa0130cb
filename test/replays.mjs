#!/usr/bin/env node
// Page tests have no audio thread, so this remembers and replays with the real one.
import assert from "node:assert/strict";
import { withUnpaintedPage } from "./support/browser.mjs";
import { addEars } from "./support/ears.mjs";

// Runs in the page.
async function waitForReplayToEnd() {
  await until(() => one(".track") && one(".hopping"));
  await until(() => playLabel() === "Play" && !one(".hopping"));
}

// A replay has the notes and the gap that were first heard, across a change of key, tempo and voice.
// The voice is a marimba, since a bell outlasts the listener's quiet. Sliding starts no note.
await withUnpaintedPage(async ({ run }) => {
  await run(addEars);
  const before = await run(async () => {
    click(".cell[aria-checked=true]:not(#cell-bertha-1)");
    slide("Tempo", 120);
    await playTo(4);
    choose("Key", "d");
    slide("Tempo", 60);
    choose("Bertha's voice", "marimba");
    await playTo(7);
    await sleep(1000);

    const before = onsets.length;
    pressButton("Replay");
    await until(() => onsets.length > before);
    stall(2500);
    return before;
  });
  await run(waitForReplayToEnd);
  const heard = await run(async (first) => {
    for (const number of [6, 0, 1, 7, 3]) await sleep(100, slide("Position", number));
    await sleep(500);
    const pitches = [await pitchOfNote(first), await pitchOfNote(first + 1)];
    return { notes: onsets.length - first, pitches, gap: onsets[first + 1] - onsets[first] };
  }, before);
  assert.deepEqual([heard.notes, heard.pitches], [2, [60, 62]]);

  // Each voice takes its own moment to get loud.
  assert(Math.abs(heard.gap - 216_000) < 300, `the notes were ${heard.gap} samples apart`);
});

// Runs in the page. Cells are pressed while it stalls and the speakers lag, and Replay is pressed in
// mid-tune.
async function liveThroughStalls() {
  delaySpeakers(0.3);
  slide("Tempo", 300);
  playOrPause();
  for (let round = 0; round < 12; round++) {
    await until(() => position() > round * 2);
    click(`#cell-iris-${(round % 11) + 1}, #cell-pip-${(round % 5) + 1}, #cell-dot-${(round % 7) + 1}`);
    if (round % 4 === 3) stall(500);
  }
  stall(500);
  await openReplay();
}

// Runs in the page.
function readPosition() {
  const cells = all(".cell").map((cell) => `${cell.ariaChecked} ${cell.ariaDescription}`);
  return { beats: position(), cells, warmth: one(".tube").ariaValueNow };
}

// The replay ends on the egg that was saved, and doesn't pause the window that plays on from that.
async function checkReplayBesideAnotherWindow(replaying, playing) {
  const saved = await playing.run(readPosition);
  await playing.run(() => (click("#cell-olive-1"), playOrPause(), until(() => one(".hopping"))));
  await replaying.run(() => (slide("Position", 10), playOrPause()));
  await replaying.run(waitForReplayToEnd);
  assert.deepEqual(await replaying.run(readPosition), saved);
  assert.equal(await playing.run(() => playLabel()), "Pause");
}

// A link is refused unless each of its beats leads to the next, so this shows that none was missed.
// Going back then finds the other window's work.
async function checkLinkOpens(visitor, playing) {
  const link = await playing.run(async () => {
    playOrPause();
    await until(() => !one(".hopping"));
    return { address: await copyLink(), beats: position() };
  });
  await visitor.run(async ({ address, beats }) => {
    location.href = address;
    await until(() => one("#life b").textContent === `0 of ${beats}`);
    pressButton("Back to my egg");
    await until(() => position() === beats && one("#cell-olive-1").ariaChecked === "true");
  }, link);
}

// A new egg's life starts with the command that lays it, wherever the sequencer is.
function checkNewEggInMidTune({ run }) {
  return run(async () => {
    const beats = position();
    playOrPause();
    await until(() => position() > beats);
    await lay("Lullaby");
    await until(() => position() === 0);
  });
}

// These share one life, since it's the stalls that could have spoiled it.
await withUnpaintedPage(async ({ openWindow, ...first }) => {
  await first.run(liveThroughStalls);
  const second = await openWindow();
  await checkReplayBesideAnotherWindow(first, second);
  await checkLinkOpens(first, second);
  await checkNewEggInMidTune(first);
});
