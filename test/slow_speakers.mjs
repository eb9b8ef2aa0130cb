#!/usr/bin/env node
// The browser is made to report that its speakers are 250 ms behind. The picture has to wait for
// them, and a countdown mustn't. A beat takes 400 ms.
import assert from "node:assert/strict";
import { withUnpaintedPage } from "./support/browser.mjs";
import { addEars } from "./support/ears.mjs";

const slowTheSpeakers = () => delaySpeakers(0.25);

// How long after each of Iris's notes is made its cell lights up. A busy machine can only add to
// that, so this goes on until it has seen five that weren't late.
async function timeThePicture() {
  click(".cell[aria-checked=true]");
  click("[id^=cell-iris]");
  playOrPause();
  const delays = [];
  while (delays.filter((delay) => delay < 280).length < 5) {
    if (delays.length === 60) throw new Error(`cells lit up ${delays} ms after their notes`);
    const beat = onsets.length;
    await until(() => onsets.length > beat);
    await until(() => one(`#cell-iris-${(beat % 11) + 1}.sounding`));
    const lit = Date.now();
    await until(() => notes[beat]);
    delays.push(lit - notes[beat].began);
  }
  return delays;
}

// In the first tune, chalk on Pip's fourth cell meets Dot on the fourth beat, and it's Pip's turn.
async function rubOutOnOne() {
  const count = () => one("#cell-pip-4-count")?.textContent;
  click("#cell-pip-4");
  playOrPause();
  await until(() => count() === "1");
  await sleep(150);
  const countWhenRubbed = count();
  click("#cell-pip-4");
  await until(() => one("#cell-dot-4.sounding"));
  return { countWhenRubbed, cracks: all(".cracked").length };
}

// Each way that the same cell looks if it's left alone, and what the forecast says meanwhile.
async function watchItCrack() {
  const cell = one("#cell-pip-4");
  click("#cell-pip-4");
  await until(() => cell.matches(".trembling"));
  const looks = [];
  playOrPause();
  await until(() => {
    if (cell.matches(".cracked")) return true;
    const count = one("#cell-pip-4-count")?.textContent ?? "";
    const look = `${cell.classList} [${count}] ${one(".forecast b").textContent}`;
    if (look !== looks.at(-1)) looks.push(look);
  });
  return looks;
}

await withUnpaintedPage(async ({ run }) => {
  await run(slowTheSpeakers);
  await run(addEars);
  const delays = await run(timeThePicture);
  assert(Math.min(...delays) > 200, `cells lit up ${delays} ms after their notes`);
  console.log(`Cells lit up ${delays.join(", ")} ms after their notes.`);
});

await withUnpaintedPage(async ({ run }) => {
  await run(slowTheSpeakers);
  assert.deepEqual(await run(rubOutOnOne), { countWhenRubbed: "1", cracks: 0 });
});

await withUnpaintedPage(async ({ run }) => {
  await run(slowTheSpeakers);
  assert.deepEqual(await run(watchItCrack), [
    "cell trembling [4] Clash in 4",
    "cell trembling [3] Clash in 3",
    "cell trembling [2] Clash in 2",
    "cell trembling [1] Clash in 1",
    "cell too-late [] Clash in 14",
  ]);
});
