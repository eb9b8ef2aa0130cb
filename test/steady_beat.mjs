#!/usr/bin/env node
// Records what the built page really plays, while it's being edited and its own thread is kept
// busy. No beat may be late, and the picture has to end up where the sound did.
import assert from "node:assert/strict";
import { withPage } from "./support/browser.mjs";

const samplesPerBeat = (48_000 * 60) / 150;

// Reports each sample on which a note begins, which is a loud one after a long quiet.
const listener = `
  registerProcessor("listener", class extends AudioWorkletProcessor {
    at = 0;
    lastLoud = -Infinity;
    process([[left = [], right = []]]) {
      for (let i = 0; i < left.length; i++, this.at++) {
        if (Math.abs(left[i] + right[i]) < 0.1) continue;
        if (this.at - this.lastLoud > 4800) this.port.postMessage(this.at);
        this.lastLoud = this.at;
      }
      return true;
    }
  });`;

async function playAndMeddle() {
  const sleep = (ms) => new Promise((go) => setTimeout(go, ms));
  const all = (selector) => [...document.querySelectorAll(selector)];
  const click = async (selector) => {
    for (const element of all(selector)) element.dispatchEvent(new MouseEvent("click", { bubbles: true }));
    await sleep(100);
  };

  // The listener is loaded along with the page's own worklet, so that it misses no note.
  const onsets = [];
  const { addModule } = Worklet.prototype;
  Worklet.prototype.addModule = async function (...args) {
    await addModule.call(this, "/listener.js");
    return addModule.apply(this, args);
  };
  const { connect } = AudioNode.prototype;
  AudioNode.prototype.connect = function (target) {
    const tap = new AudioWorkletNode(this.context, "listener", { numberOfOutputs: 0 });
    tap.port.onmessage = (event) => onsets.push(event.data);
    connect.call(this, tap);
    return connect.call(this, target);
  };

  await click(".cell[aria-checked=true]");
  await click("[id^=cell-pip]");
  await click(".transport .primary");
  while (onsets.length < 7) {
    // Iris doesn't reach her first cell again until beat 11, so this adds no note.
    if (onsets.length > 0) await click("#cell-iris-1");
    if (onsets.length === 2) for (const end = Date.now() + 1000; Date.now() < end; );
    await sleep(20);
  }
  await click(".transport .primary");
  while (all(".sounding").length > 0) await sleep(20);
  await sleep(500);

  const distance = (cell) => {
    const [a, b] = [cell, all("#pacer-mabel")[0]].map((element) => element.getBoundingClientRect());
    return Math.abs(a.left + a.right - b.left - b.right);
  };
  const distances = all("[id^=cell-mabel]").map(distance);
  return { onsets, mabelsStep: distances.indexOf(Math.min(...distances)) };
}

await withPage({ "/listener.js": listener }, async ({ run }) => {
  const { onsets, mabelsStep } = await run(playAndMeddle);
  for (const [beat, onset] of onsets.entries()) {
    // The last note's echo can move the first loud sample by a cycle of the note, which is 82.
    assert(Math.abs(onset - onsets[0] - beat * samplesPerBeat) < 100, `beat ${beat} is off: ${onsets}`);
  }
  assert.equal(mabelsStep, onsets.length % 10);
  console.log(`Notes began on samples ${onsets.join(", ")}.`);
});
