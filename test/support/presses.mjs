// One window plays a hatched egg at tempo 300, while another changes it at random moments.
import assert from "node:assert/strict";
import { setTimeout as wait } from "node:timers/promises";
import { withUnpaintedPage } from "./browser.mjs";
import { expectEgg, playFast, readEgg } from "./windows.mjs";

const berthasChalk = () => all("[id^=cell-bertha][aria-checked=true]").map((cell) => cell.id.at(-1)).join();

// Runs in the page, and leaves it at the end of its own link.
async function followOwnLink() {
  location.href = await copyLink();
  await until(() => one(".track"));
  slide("Position", one(".track input").max);
  await sleep(50);
}

// `presses` is even, so that the chalk ends as it began.
export function pressAgainstBeats(presses, slowdown) {
  return withUnpaintedPage(async ({ openWindow, ...first }) => {
    await first.run(() => lay("Squabble"));
    await first.run(playFast);
    await first.run(() => until(() => position() >= 40).then(playOrPause));
    const second = await openWindow();
    const pages = [first, second];
    for (const page of pages) await page.call("Emulation.setCPUThrottlingRate", { rate: slowdown });

    // Most of the moments are about when a beat is being saved, and some are before the first.
    const meet = async (when, change) => {
      await first.run(() => playOrPause());
      await wait(Math.random() < 0.2 ? Math.random() * 20 : 170 + Math.random() * 70);
      await second.run(change);
      return expectEgg(pages, {}, when);
    };

    await expectEgg(pages, {}, "at the start");
    for (let press = 1; press <= presses; press++) {
      await meet(`after press ${press}`, () => click("#cell-bertha-3"));
      assert.equal(await first.run(berthasChalk), press % 2 ? "1,3,4,6" : "1,4,6", `press ${press} was lost`);
    }

    await meet("after a nudge", () => nudge("Bertha", "left"));
    assert.equal(await first.run(berthasChalk), "3,5,6");
    const egg = await meet("after a setting", () => choose("Scale", "blues"));
    assert.match(egg.settings, /blues/);
    for (const page of pages) {
      await page.run(followOwnLink);
      assert.deepEqual(await page.run(readEgg).then(({ settings, ...rest }) => ({ ...rest, settings: egg.settings })), egg);
      await page.run(() => pressButton("Back to my egg"));
    }

    await second.run(() => openReplay());
    await second.run(() => (slide("Position", 7), askToCarryOn()));
    assert.equal((await meet("after Carry on", () => pressButton("Carry on"))).beats, 7);
    await second.run(() => openNewEgg());
    assert.equal((await meet("after New egg", () => chooseTune("Lullaby"))).beats, 0);
  });
}
