#!/usr/bin/env node
// What the page does when the browser takes away its screen or its sound.
import assert from "node:assert/strict";
import { setTimeout as wait } from "node:timers/promises";
import { withUnpaintedPage } from "./support/browser.mjs";
import { addEars } from "./support/ears.mjs";

// Hiding the tab stops the notes at once, however late its timers are. Chromium holds them for up to
// a second, and this holds them for longer, so that the result isn't luck.
await withUnpaintedPage(async ({ run, call }) => {
  await run(addEars);
  await run(async () => {
    document.addEventListener("visibilitychange", () => (window.hiddenAt = Date.now()));
    click(".cell[aria-checked=true]");
    click("[id^=cell-pip]");
    playOrPause();
    await until(() => onsets.length > 0);
    const onTime = setTimeout;
    window.setTimeout = (go, ms) => onTime(go, ms + 5000);
    await new Promise((go) => onTime(go, 100));
  });
  await call("Target.createTarget", { url: "about:blank" });
  await wait(2000);

  // One note may have been on its way as the tab was hidden.
  const unseen = await run(() => notes.filter((note) => note.began > hiddenAt).length);
  assert(unseen <= 1, `${unseen} notes played in a hidden tab`);
});

// A phone suspends the sound for a call. That pauses the tune, and Play gets the sound back.
await withUnpaintedPage(async ({ run }) => {
  await run(addEars);
  await run(async () => {
    playOrPause();
    await until(() => one(".sounding"));
    await audio.suspend();
    await until(() => playLabel() === "Play" && !one(".sounding"));
    playOrPause();
    await until(() => one(".sounding"));
  });
});

// If the audio thread doesn't load, the hens mime, and what was pressed meanwhile still counts.
await withUnpaintedPage(async ({ run }) => {
  const [alert, isChalked] = await run(async () => {
    let refuse;
    Worklet.prototype.addModule = () => new Promise((_, reject) => (refuse = reject));
    playOrPause();
    await until(() => refuse);
    click("#cell-iris-11");
    refuse(new DOMException("The network is down.", "AbortError"));
    await until(() => one(".sounding"));
    return [one("main [role=alert]").textContent, one("#cell-iris-11").ariaChecked];
  });
  assert.match(alert, /The hens are miming/);
  assert.equal(isChalked, "true");
});

// On a slow network the audio thread takes a while to load, and the page answers meanwhile.
await withUnpaintedPage(async ({ run }) => {
  const shown = await run(async () => {
    Worklet.prototype.addModule = () => new Promise(() => {});
    playOrPause();
    click("#cell-iris-11");
    await sleep(500);
    return [playLabel(), one("#cell-iris-11").ariaChecked];
  });
  assert.deepEqual(shown, ["Pause", "true"]);
});

// If the network was down for the first Play, the next one gets the sound.
await withUnpaintedPage(async ({ run, network }) => {
  network.isDown = true;
  await run(async () => {
    playOrPause();
    await until(() => one("main [role=alert]"));
    playOrPause();
  });
  network.isDown = false;
  await run(addEars);
  await run(async () => {
    playOrPause();
    await until(() => onsets.length > 0 && !one("main [role=alert]"));
  });
});

// A Play that's taken back during the load makes no sound, even if the page stalls as that ends.
await withUnpaintedPage(async ({ run }) => {
  await run(addEars);
  const heard = await run(async () => {
    const { connect } = AudioNode.prototype;
    AudioNode.prototype.connect = function (target) {
      connect.call(this, target);
      stall(500);
      return target;
    };
    const { addModule } = Worklet.prototype;
    Worklet.prototype.addModule = async function (...args) {
      await addModule.apply(this, args);
      playOrPause();
    };
    playOrPause();
    await until(() => window.audio);
    await sleep(500);
    return onsets.length;
  });
  assert.equal(heard, 0, "a note played while the tune was paused");
});
