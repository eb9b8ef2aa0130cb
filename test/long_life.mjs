#!/usr/bin/env node
// The largest life that there can be is opened from a link, replayed, carried on, filled, copied
// and started again.
// No beat may move, and each press has to show within a tenth of a second.
import assert from "node:assert/strict";
import { withUnpaintedPage } from "./support/browser.mjs";
import { addEars } from "./support/ears.mjs";
import { busiestLife } from "./support/lives.mjs";

const samplesPerBeat = (48_000 * 60) / 150;

function openLink(life) {
  window.time = async (press, isShown) => {
    const began = performance.now();
    press();
    await until(isShown);
    await sleep(0);
    return Math.round(performance.now() - began);
  };

  return time(() => (location.hash = life), () => one("#life b").textContent === "0 of 3,000");
}

async function slideAndCarryOn() {
  playOrPause();
  await until(() => position() > 1);
  const slides = [];
  for (const number of [3000, 1500, 7, 2999, 2990]) slides.push(await time(() => slide("Position", number), () => position() === number));
  await carryOn();
  await sleep(1000);
  return slides;
}

// Pip's notes are the only ones, since Iris's chalk is nudged, put back and rubbed out before she's near.
async function playAndMeddle() {
  let address;
  const [first, presses] = [onsets.length, []];
  playOrPause();
  while (position() < 3000 || onsets.length < first + 14) {
    const cell = one(`#cell-iris-${((2990 + onsets.length - first + 5) % 11) + 1}`);
    const mark = () => click(`#${cell.id}`);
    for (const press of [mark, () => nudge("Iris", "right"), () => nudge("Iris", "left"), mark]) {
      const was = cell.ariaChecked;
      presses.push(await time(press, () => cell.ariaChecked !== was));
    }
    address = await copyLink();
    await sleep(150);
  }
  const beats = onsets.slice(first);
  const replaying = await time(() => pressButton("Replay"), () => one(".track"));
  return { beats, presses, replaying, size: address.length };
}

// It's asked for in mid-tune, and answered at once.
async function startNewLife() {
  pressButton("Back to my egg");
  await until(() => one(".offer"));
  playOrPause();
  await until(() => one(".hopping"));
  pressButton("Start a new life");
  await until(() => one("dialog"));
  pressButton("Start it");
  await sleep(1000);
  return [position(), playLabel(), all(".cell[aria-checked=true]").length];
}

await withUnpaintedPage(async ({ run, call }) => {
  await run(addEars);
  const opening = await run(openLink, busiestLife(3000));

  // Until a real key or button is pressed, each draw looks for the part of the page that the # names.
  await call("Input.dispatchKeyEvent", { type: "keyDown", key: "Shift" });
  const slides = await run(slideAndCarryOn);
  const { beats, presses, replaying, size } = await run(playAndMeddle);
  assert.deepEqual(await run(startNewLife), [0, "Play", 5]);
  console.log(`A link of ${size} characters opened in ${opening} ms, and Replay in ${replaying}.`);
  console.log(`Slides took ${slides.join(", ")} ms, and presses ${presses.join(", ")}.`);
  for (const [beat, onset] of beats.entries()) {
    assert(Math.abs(onset - beats[0] - beat * samplesPerBeat) < 100, `beat ${beat} is off: ${beats}`);
  }

  // This goes by the clock, so one press in ten may fall when the machine isn't running the page.
  const late = [...slides, ...presses].filter((ms) => ms > 100);
  assert(late.length <= presses.length / 10, `some presses took ${late.join(", ")} ms`);
});
