#!/usr/bin/env node
// However slow the speakers are, a cell answers a press within a tenth of a second, and no hen
// is seen to pass ordinary chalk in silence, or to sound an empty cell.
import assert from "node:assert/strict";
import { withUnpaintedPage } from "./support/browser.mjs";

// Runs in the page, and leaves there the ways to press a cell and see its answer.
function addChalkChecks() {
  // This goes by the style sheets, so that a class that draws nothing isn't taken for an answer.
  window.chalkOn = (cell) => {
    const stroke = cell.querySelector(".chalk path:last-child");
    if (!stroke) return "none";
    const { strokeOpacity, strokeWidth } = getComputedStyle(stroke);
    return strokeOpacity === "1" ? "ordinary" : `faint ${strokeOpacity} ${strokeWidth}`;
  };

  // It's counted in short sleeps, so that the page isn't blamed for time when the machine didn't run it.
  window.sleepATenth = async () => {
    for (let waited = 0; waited < 100; waited += 5) await sleep(5);
  };

  // Presses a cell, and gives its chalk before and a tenth of a second after.
  window.press = async (cell) => {
    const before = chalkOn(cell);
    click(`#${cell.id}`);
    await sleepATenth();
    return [before, chalkOn(cell)];
  };
}

// Presses cells near the hens, some of them twice, nudges their rows, and returns all that was wrong meanwhile.
async function pressAroundTheHens(seed) {
  const { pick } = diceFrom(seed);
  const hens = all("[id^=pacer-]").map(({ id }) => id.replace("pacer-", ""));
  const rowOf = (hen) => all(`.cell[id^=cell-${hen}]`);
  const placeOf = (hen) => parseFloat(one(`#pacer-${hen}`).getAttribute("transform").slice("translate(".length));

  // A first lap shows where each hen stands on each of her cells.
  const perches = new Map(hens.map((hen) => [hen, new Set()]));
  slide("Tempo", 300);
  playOrPause();
  await until(() => hens.filter((hen) => perches.get(hen).add(placeOf(hen)).size < rowOf(hen).length).length === 0);
  const stepOf = (hen) => [...perches.get(hen)].filter((place) => place < placeOf(hen)).length;

  const faults = new Set();
  new MutationObserver(() => {
    for (const hen of one(".hopping") ? hens : []) {
      const cell = rowOf(hen)[stepOf(hen)];
      const sounds = cell.matches(".sounding");
      if (chalkOn(cell) === (sounds ? "none" : "ordinary")) faults.add(sounds ? "empty but heard" : "chalked but silent");
    }
  }).observe(one(".board"), { subtree: true, childList: true, attributes: true });

  for (let round = 0; round < 24; round++) {
    const hen = pick(hens);
    const row = rowOf(hen);
    const cell = row[(stepOf(hen) + pick([0, 1, 2, 3, 4])) % row.length];
    for (let presses = pick([1, 2]); presses > 0; presses--) {
      const [before, after] = await press(cell);
      if (before === after) faults.add("no answer");
    }
    if (round % 3 === 0 && new Set(row.map((it) => it.ariaChecked)).size === 2) {
      const before = row.map(chalkOn).join();
      nudge(hen, pick(["left", "right"]));
      await sleepATenth();
      if (before === row.map(chalkOn).join()) faults.add("no answer to a nudge");
    }
    if (round % 8 >= 6) playOrPause();
  }
  return [...faults];
}

await withUnpaintedPage(async ({ run }) => {
  await run(addChalkChecks);
  await run(() => delaySpeakers(0.4));
  const [paused, playing] = await run(async () => {
    playOrPause();
    await until(() => one(".hopping"));
    playOrPause();
    await sleep(1000);
    const paused = await press(one("#cell-iris-2"));
    playOrPause();
    return [paused, await press(one("#cell-iris-9"))];
  });
  assert.deepEqual(paused, ["none", "ordinary"]);
  assert.notEqual(playing[1], playing[0]);

  // A new egg's chalk shows at once, so the rest of the old egg mustn't linger round it.
  const cracksLeft = await run(async () => {
    click(".cell[aria-checked=false]");
    await until(() => one(".cracked"));
    await openNewEgg();
    await until(() => !one(".hopping"));
    chooseTune("Clean shell");
    await until(() => !one(".chalk"));
    await sleep(20);
    return all(".cracked").length;
  });
  assert.equal(cracksLeft, 0);
});

for (const [index, delay] of [0, 0.4, 1].entries()) {
  await withUnpaintedPage(async ({ run }) => {
    await run(addChalkChecks);
    await run((seconds) => delaySpeakers(seconds), delay);
    const faults = await run(pressAroundTheHens, index + 1);
    assert.deepEqual(faults, [], `with ${delay} s of delay: ${faults.join(", ")}`);
  });
}
