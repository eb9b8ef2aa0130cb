#!/usr/bin/env node
// A window that's frozen in mid-tune wakes paused, on whatever was saved while it slept.
import assert from "node:assert/strict";
import { setTimeout as wait } from "node:timers/promises";
import { withUnpaintedPage } from "./support/browser.mjs";
import { expectEgg, playFast, readEgg } from "./support/windows.mjs";

const newEgg = { chalk: "Pip 3, Dot 5, Olive 2, Mabel 4, Iris 10, Rosie 7", cracks: "", beats: 0 };

async function layAndChalk(page) {
  await page.run(() => lay("Lullaby"));
  await page.run(() => click("#cell-pip-3"));
}

// The worst moment to be stopped at is just before a beat's save, with no word that it happened.
function sleepAtNextSave(ms) {
  const { setItem } = Storage.prototype;
  return new Promise((go) => {
    Storage.prototype.setItem = function (...args) {
      Storage.prototype.setItem = setItem;
      stall(ms);
      setItem.apply(this, args);
      setTimeout(go);
    };
  });
}

// The other window has gone by the time that it wakes, so that can't put anything right.
await withUnpaintedPage(async ({ openWindow, ...first }) => {
  const second = await openWindow();
  for (const playsOn of [false, true]) {
    await first.run(() => lay("Morning strut"));
    await first.run(playFast);
    const woken = first.run(sleepAtNextSave, 3500);
    await wait(400);
    await layAndChalk(second);
    if (playsOn) {
      await second.run(playFast);
      await second.run(() => (playOrPause(), until(() => !one(".hopping"))));
    }
    const left = await expectEgg([second], playsOn ? { chalk: newEgg.chalk } : newEgg, "in the second window");
    await second.call("Page.navigate", { url: "about:blank" });
    await woken;
    await expectEgg([first], left, "after waking");
    for (const page of [first, second]) await page.reload();
    await expectEgg([first, second], left, "after a reload");
  }
});

// Nor does the old egg come back if the browser is killed before it has written its storage out.
await withUnpaintedPage(async ({ openWindow, crashAndReopen, ...first }) => {
  const second = await openWindow();
  await first.run(playFast);
  const woken = first.run(sleepAtNextSave, 1500);
  await wait(400);
  await layAndChalk(second);
  await woken;
  await wait(1500);
  await expectEgg([await crashAndReopen()], newEgg, "after a crash");
});

// The same holds for the browser's own freeze, at several moments of a beat. That hides the tab for
// good, so each try has a new one, but for the last, which is frozen with no hiding to warn it.
await withUnpaintedPage(async ({ openWindow, ...second }) => {
  const tries = [{ ms: 0 }, { ms: 185 }, { ms: 195 }, { ms: 190, isIdle: true }, { ms: 0, isIdle: true, isHidden: true }];
  let first;
  for (const { ms, isIdle, isHidden } of tries) {
    if (!isHidden) first = await openWindow();
    await first.run(() => lay("Morning strut"));
    await first.run(playFast);
    await wait(ms);
    const shown = await first.run(readEgg);
    await first.call("Page.setWebLifecycleState", { state: "frozen" });
    await (isIdle ? wait(500) : layAndChalk(second));
    await first.call("Page.setWebLifecycleState", { state: "active" });
    await wait(300);
    const egg = await expectEgg([first, second], isIdle ? { chalk: shown.chalk } : newEgg, `frozen at ${ms} ms`);
    assert(!isIdle || egg.beats >= shown.beats, `it had shown ${shown.beats} beats, and has ${egg.beats}`);
    for (const page of [first, second]) await page.reload();
    await expectEgg([first, second], egg, `frozen at ${ms} ms, and reloaded`);
  }
});
