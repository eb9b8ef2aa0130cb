#!/usr/bin/env node
// A page test can't have the browser refuse to copy, or paste the address that a tab already has.
import assert from "node:assert/strict";
import { withPage } from "./support/browser.mjs";
import { busiestLife } from "./support/lives.mjs";

function refuseToCopy() {
  navigator.clipboard.writeText = () => Promise.reject(new DOMException("No.", "NotAllowedError"));
  document.execCommand = () => false;
}

await withPage(async ({ run, call }) => {
  await run(refuseToCopy);
  const shown = await run(async () => {
    playOrPause();
    await until(() => position() >= 2);
    click("#copy-link");
    await until(() => one("#address") === document.activeElement);
    const { value, selectionStart, selectionEnd } = one("#address");
    return { address: value, selected: value.slice(selectionStart, selectionEnd), button: playLabel() };
  });
  assert.deepEqual(shown, { address: shown.address, selected: shown.address, button: "Pause" });

  // It's pasted into the tab that's playing, and then again once the replay has moved.
  for (let paste = 0; paste < 2; paste++) {
    await call("Page.navigate", { url: shown.address });
    await run(async () => {
      await until(() => one("#life b").textContent.startsWith("0 of ") && !one("#address, .hopping"));
      playOrPause();
      await until(() => one("#life b").textContent.startsWith("2 of "));
    });
  }
});

// The address of a full life says where the link ends, in a replay and out of one. Done hides it.
await withPage(async ({ run }) => {
  const life = busiestLife(3000);
  const copyAndHide = async () => {
    click("#copy-link");
    await until(() => one("#address") === document.activeElement);
    const { labels, value } = one("#address");
    const words = labels[0].textContent;
    pressButton("Done");
    await until(() => !one("#address") && document.activeElement === one("#copy-link"));
    return [words, new URL(value).hash];
  };
  const wanted = ["This browser won't copy the link, so here it is. The link ends at beat 3,000.", `#${life}`];

  await run(refuseToCopy);
  await run((hash) => ((location.hash = hash), until(() => one(".track"))), life);
  assert.deepEqual(await run(copyAndHide), wanted);
  await run(async () => {
    slide("Position", 3000);
    await carryOn();
  });
  assert.deepEqual(await run(copyAndHide), wanted);
});
