#!/usr/bin/env node
// Whatever state the sound is in, every press shows, is saved, and outlasts a change of that state.
import { withUnpaintedPage } from "./support/browser.mjs";
import { expectWork, meddle, readWork } from "./support/meddler.mjs";

async function startLoading() {
  const { addModule } = Worklet.prototype;
  Worklet.prototype.addModule = async function (...args) {
    await new Promise((resolve, reject) => (window.network = { resolve, reject }));
    return addModule.apply(this, args);
  };
  playOrPause();
  await until(() => window.network);
}

const finishLoading = () => network.resolve();
const failToLoad = () => network.reject(new DOMException("The network is down.", "AbortError"));
const slowTheSpeakers = () => delaySpeakers(0.3);

const histories = [[startLoading], [startLoading, failToLoad], [startLoading, finishLoading, slowTheSpeakers]];

await withUnpaintedPage(async (page) => {
  let work = await page.run(readWork);
  let seed = 0;
  for (const history of histories) {
    for (const event of history) {
      await page.run(event);
      work = await page.run(meddle, work, ++seed, 30);
      await expectWork(page, work, `after ${event.name}`);
    }
    await page.reload();
    await expectWork(page, work, `after ${history.at(-1).name} and a reload`);
  }
});
