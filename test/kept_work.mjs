#!/usr/bin/env node
// What a person has made is kept, even while an audio thread has a copy of its own.
import assert from "node:assert/strict";
import { withUnpaintedPage } from "./support/browser.mjs";
import { expectWork, meddle, readWork } from "./support/meddler.mjs";

async function play() {
  if (playLabel() === "Play") playOrPause();
  await until(() => one(".hopping"));
}

async function pause() {
  if (playLabel() === "Pause") playOrPause();
  await until(() => !one(".hopping"));
}

// Two windows take turns, and each builds on what the other has done.
await withUnpaintedPage(async (first) => {
  const windows = [first, await first.openWindow()];
  let work = await first.run(readWork);
  for (let turn = 0; turn < 6; turn++) {
    const active = windows[turn % 2];
    await active.run(play);
    work = await active.run(meddle, work, turn + 1, 15);
    await active.run(pause);
    for (const page of windows) await expectWork(page, work, `after turn ${turn}`);
  }

  // One whose sound is still loading follows the other's beats, and neither gives up its Play.
  const second = windows[1];
  await second.reload();
  await first.run(play);
  await second.run(async () => {
    Worklet.prototype.addModule = () => new Promise(() => {});
    playOrPause();
    for (let beat = 0; beat < 2; beat++) {
      const place = one("#pacer-pip").getAttribute("transform");
      await until(() => one("#pacer-pip").getAttribute("transform") !== place);
    }
  });
  for (const page of windows) assert.equal(await page.run(() => playLabel()), "Pause");

  // Its chalk stops the other's audio thread, which would go on playing the old egg.
  await second.run(() => click("#cell-pip-1"));
  work["cell-pip-1"] = !work["cell-pip-1"];
  await first.run(() => until(() => !one(".hopping")).then(() => sleep(1200)));
  for (const page of windows) await expectWork(page, work, "after chalk in the other window");
});

// A browser that's killed has no chance to write anything more.
await withUnpaintedPage(async ({ crashAndReopen, ...first }) => {
  let page = first;
  const cracks = () => all(".cracked").map((cell) => cell.id);
  const outlastCrash = async (work) => {
    await page.run(() => sleep(3000));
    const before = await page.run(cracks);
    page = await crashAndReopen();
    await expectWork(page, work, "after a crash");
    assert.deepEqual(await page.run(cracks), before);
  };

  await page.run(() => click("#cell-pip-1"));
  const work = await page.run(readWork);
  await outlastCrash(work);

  // That chalk meets Bertha's on the first beat, so there's a crack to keep too.
  await page.run(play);
  const later = await page.run(meddle, work, 7, 40);
  await page.run(pause);
  await outlastCrash(later);

  // Beats are saved apart from the change before them.
  await page.run(play);
  await page.run(pause);
  const beats = await page.run(() => position());
  await outlastCrash(later);
  await page.run((wanted) => until(() => position() === wanted), beats);
});
