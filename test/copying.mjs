#!/usr/bin/env node
// A page test can't have the browser refuse to copy, or paste the address that a tab already has.
import assert from "node:assert/strict";
import { withPage } from "./support/browser.mjs";

await withPage(async ({ run, call }) => {
  const shown = await run(async () => {
    navigator.clipboard.writeText = () => Promise.reject(new DOMException("No.", "NotAllowedError"));
    document.execCommand = () => false;
    playOrPause();
    await until(() => position() >= 2);
    click("#copy-link");
    await until(() => one("#address") === document.activeElement);
    const { value, selectionStart, selectionEnd } = one("#address");
    return { address: value, selected: value.slice(selectionStart, selectionEnd), button: one("#play").textContent };
  });
  assert.deepEqual(shown, { address: shown.address, selected: shown.address, button: "Pause" });

  // It's pasted into the tab that's playing, and then again once the replay has moved.
  for (let paste = 0; paste < 2; paste++) {
    await call("Page.navigate", { url: shown.address });
    await run(async () => {
      await until(() => one("#life b").textContent.startsWith("0 of ") && !one("#address, .hopping"));
      playOrPause();
      await until(() => one("#life b").textContent.startsWith("2 of "));
    });
  }
});
