#!/usr/bin/env node
// Page tests have no audio thread, so this checks that each control reaches the real one.
import assert from "node:assert/strict";
import { withPage } from "./support/browser.mjs";
import { addEars } from "./support/ears.mjs";

await withPage(async ({ run }) => {
  await run(addEars);
  await run(() => {
    // A note may be on its way already, so this takes the one after next.
    window.comingPitch = async () => {
      const notes = onsets.length;
      await until(() => onsets.length >= notes + 2);
      await sleep(150);
      return pitch();
    };
  });

  const triedOut = await run(async () => {
    choose("Pip's voice", "coo");
    await until(() => onsets.length > 0);
    await sleep(200);
    return pitch();
  });
  assert.equal(triedOut, 74, "Pip tries out her voice on D5, though Play has never been pressed");

  // Pip's fifth cell had chalk in the old egg, and a press must chalk it in the new one.
  const chalked = await run(async () => {
    click(".opener");
    await until(() => one("dialog"));
    click("[aria-label='Clean shell']");
    click("[id^=cell-pip]");
    playOrPause();
    choose("Pip's voice", "peep");
    await until(() => one(".sounding"));
    return all(".cell[aria-checked=true]").map((cell) => cell.ariaLabel);
  });
  assert.deepEqual(chalked, ["Pip 1", "Pip 2", "Pip 3", "Pip 4", "Pip 5"]);

  await run(() => choose("Scale", "dorian"));
  assert.equal(await run(() => comingPitch()), 70, "the top of C Dorian is B♭4");
  await run(() => choose("Key", "f"));
  assert.equal(await run(() => comingPitch()), 75, "the top of F Dorian is E♭5");

  await run(() => slide("Tempo", 120));
  await run(() => comingPitch());
  await run(() => comingPitch());
  const gap = await run(() => onsets.at(-1) - onsets.at(-2));
  assert(Math.abs(gap - 24_000) < 100, `a beat took ${gap} samples at a tempo of 120`);

  await run(() => slide("Volume", 0));
  const afterMuting = await run(async () => {
    await until(() => pitch() === null);
    await sleep(500);
    const notes = onsets.length;
    await sleep(1100);
    return { newNotes: onsets.length - notes, litCells: all(".sounding").length };
  });
  assert.deepEqual(afterMuting, { newNotes: 0, litCells: 1 });
});
