#!/usr/bin/env node
// Whichever step of starting the sound fails, the hens mime, and a later Play gets the sound back.
import { withUnpaintedPage } from "./support/browser.mjs";
import { addEars } from "./support/ears.mjs";

async function failAndRecover(step) {
  const refusal = new DOMException("Not just now.", "NotSupportedError");
  const [owner, name, broken] = {
    create: [window, "AudioContext", function () { throw refusal; }],
    load: [Worklet.prototype, "addModule", () => Promise.reject(refusal)],
    resume: [AudioContext.prototype, "resume", () => Promise.reject(refusal)],
  }[step];
  const isMiming = () => one("main [role=alert]");

  const working = owner[name];
  owner[name] = broken;
  for (let attempt = 0; attempt < 2; attempt++) {
    playOrPause();
    await until(() => isMiming() && one(".hopping"));
    playOrPause();
    await until(() => !one(".hopping"));
  }

  owner[name] = working;
  const before = onsets.length;
  playOrPause();
  await until(() => !isMiming() && one(".hopping") && onsets.length > before);
  playOrPause();
  await until(() => !one(".hopping"));
}

await withUnpaintedPage(async ({ run, reload }) => {
  for (const step of ["load", "create", "resume"]) {
    await run(addEars);
    await run(failAndRecover, step);

    // This is the one step that's taken again once there has been sound.
    await run(failAndRecover, "resume");
    await reload();
  }
});
