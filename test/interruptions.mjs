#!/usr/bin/env node
// What the page does when the browser takes away its screen or its sound.
import assert from "node:assert/strict";
import { setTimeout as wait } from "node:timers/promises";
import { withPage } from "./support/browser.mjs";
import { addEars } from "./support/ears.mjs";

// Hiding the tab stops the notes at once, however late its timers are. Chromium holds them for up to
// a second, and this holds them for longer, so that the result isn't luck.
await withPage(async ({ run, call }) => {
  await run(addEars);
  await run(async () => {
    document.addEventListener("visibilitychange", () => (window.notesWhenHidden = onsets.length));
    click(".cell[aria-checked=true]");
    click("[id^=cell-pip]");
    playOrPause();
    await until(() => onsets.length > 0);
    const onTime = setTimeout;
    window.setTimeout = (go, ms) => onTime(go, ms + 5000);
    await new Promise((go) => onTime(go, 100));
  });
  await call("Target.createTarget", { url: "about:blank" });
  await wait(2000);

  // One note may have been on its way as the tab was hidden.
  const notes = await run(() => onsets.length - notesWhenHidden);
  assert(notes <= 1, `${notes} notes played in a hidden tab`);
});

// A phone suspends the sound for a call. That pauses the tune, and Play gets the sound back.
await withPage(({ run }) =>
  run(async () => {
    let context;
    const { resume } = AudioContext.prototype;
    AudioContext.prototype.resume = function () {
      context = this;
      return resume.call(this);
    };
    playOrPause();
    await until(() => one(".sounding"));
    await context.suspend();
    await until(() => one(".transport .primary").textContent === "Play" && !one(".sounding"));
    playOrPause();
    await until(() => one(".sounding"));
  }),
);

// If the audio thread doesn't load, the hens mime, and what was pressed meanwhile still counts.
await withPage(async ({ run }) => {
  const [alert, isChalked] = await run(async () => {
    let refuse;
    Worklet.prototype.addModule = () => new Promise((_, reject) => (refuse = reject));
    playOrPause();
    await until(() => refuse);
    click("#cell-iris-11");
    refuse(new DOMException("The network is down.", "AbortError"));
    await until(() => one(".sounding"));
    return [one("main [role=alert]").textContent, one("#cell-iris-11").ariaChecked];
  });
  assert.match(alert, /The hens are miming/);
  assert.equal(isChalked, "true");
});
