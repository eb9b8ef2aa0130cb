#!/usr/bin/env node
// Page tests have no audio thread, so this remembers and replays with the real one.
import assert from "node:assert/strict";
import { withUnpaintedPage } from "./support/browser.mjs";
import { addEars } from "./support/ears.mjs";

function addHelpers() {
  window.untilItEnds = async () => {
    await until(() => one(".track") && one(".hopping"));
    await until(() => playLabel() === "Play" && !one(".hopping"));
  };
  window.picture = () => all(".cell").map((cell) => `${cell.ariaChecked} ${cell.ariaDescription}`).join() + one(".tube").ariaValueNow;
}

// A replay has the notes and the gap that were first heard, across a change of key, tempo and voice.
// The voice is a marimba, since a bell outlasts the listener's quiet. Sliding starts no note.
await withUnpaintedPage(async ({ run }) => {
  await run(addEars);
  await run(addHelpers);
  const heard = await run(async () => {
    click(".cell[aria-checked=true]:not(#cell-bertha-1)");
    slide("Tempo", 120);
    await playTo(4);
    choose("Key", "d");
    slide("Tempo", 60);
    choose("Bertha's voice", "marimba");
    await playTo(7);
    await sleep(1000);

    const before = onsets.length;
    pressButton("Replay");
    await until(() => onsets.length > before);
    stall(2500);
    await untilItEnds();
    for (const number of [6, 0, 1, 7, 3]) await sleep(100, slide("Position", number));
    await sleep(500);
    const pitches = [await pitchOfNote(before), await pitchOfNote(before + 1)];
    return { notes: onsets.length - before, pitches, gap: onsets[before + 1] - onsets[before] };
  });
  assert.deepEqual([heard.notes, heard.pitches], [2, [60, 62]]);

  // Each voice takes its own moment to get loud.
  assert(Math.abs(heard.gap - 216_000) < 300, `the notes were ${heard.gap} samples apart`);
});

// Cells are pressed while the page stalls and the speakers lag, and Replay is pressed in mid-tune.
await withUnpaintedPage(async ({ run, openWindow }) => {
  await run(addHelpers);
  await run(async () => {
    delaySpeakers(0.3);
    slide("Tempo", 300);
    playOrPause();
    for (let round = 0; round < 12; round++) {
      await until(() => position() > round * 2);
      click(`#cell-iris-${(round % 11) + 1}, #cell-pip-${(round % 5) + 1}, #cell-dot-${(round % 7) + 1}`);
      if (round % 4 === 3) stall(500);
    }
    stall(500);
    await openReplay();
  });

  // The other window shows the save, and then plays on from it.
  const other = await openWindow();
  await other.run(addHelpers);
  const saved = await other.run(() => [position(), picture()]);
  await other.run(() => (click("#cell-olive-1"), playOrPause(), until(() => one(".hopping"))));
  const replayed = await run(async () => {
    slide("Position", 10);
    playOrPause();
    await untilItEnds();
    return [position(), picture()];
  });
  assert.deepEqual(replayed, saved);
  assert.equal(await other.run(() => playLabel()), "Pause");

  // A link is refused unless each of its beats leads to the next.
  const link = await other.run(async () => {
    playOrPause();
    await until(() => !one(".hopping"));
    return [await copyLink(), position()];
  });
  await run(async ([address, beats]) => {
    location.href = address;
    await until(() => one("#life b").textContent === `0 of ${beats}`);
    pressButton("Back to my egg");
    await until(() => position() === beats && one("#cell-olive-1").ariaChecked === "true");

    // A new egg's life starts with the command that lays it, wherever the sequencer is.
    playOrPause();
    await until(() => position() > beats);
    await lay("Lullaby");
    await until(() => position() === 0);
  }, link);
});
