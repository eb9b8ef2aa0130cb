#!/usr/bin/env node
// Page tests have no audio thread, so this checks that each control reaches the real one.
import assert from "node:assert/strict";
import { withUnpaintedPage } from "./support/browser.mjs";
import { addEars } from "./support/ears.mjs";

await withUnpaintedPage(async ({ run }) => {
  await run(addEars);

  // A note may be sounding already, and another be on its way.
  const comingPitch = () => run(() => pitchOfNote(notes.length + 2));

  await run(() => choose("Pip's voice", "coo"));
  const triedOut = await run(() => pitchOfNote(0));
  assert.equal(triedOut, 74, "Pip tries out her voice on D5, though Play has never been pressed");

  // Pip's fifth cell had chalk in the old egg, and a press must chalk it in the new one.
  const chalked = await run(async () => {
    await openNewEgg();
    chooseTune("Clean shell");
    click("[id^=cell-pip]");
    playOrPause();
    choose("Pip's voice", "peep");
    await until(() => one(".sounding"));
    return all(".cell[aria-checked=true]").map((cell) => cell.ariaLabel);
  });
  assert.deepEqual(chalked, ["Pip 1", "Pip 2", "Pip 3", "Pip 4", "Pip 5"]);

  await run(() => choose("Scale", "dorian"));
  assert.equal(await comingPitch(), 70, "the top of C Dorian is B♭4");
  await run(() => choose("Key", "f"));
  assert.equal(await comingPitch(), 75, "the top of F Dorian is E♭5");

  await run(() => slide("Tempo", 120));
  await run(() => pitchOfNote(notes.length + 3));
  const gap = await run(() => onsets.at(-1) - onsets.at(-2));
  assert(Math.abs(gap - 24_000) < 100, `a beat took ${gap} samples at a tempo of 120`);

  await run(() => slide("Volume", 0));
  const afterMuting = await run(async () => {
    await sleep(1000);
    const before = onsets.length;
    await sleep(1100);
    return { newNotes: onsets.length - before, litCells: all(".sounding").length };
  });
  assert.deepEqual(afterMuting, { newNotes: 0, litCells: 1 });
});
