#!/usr/bin/env node
// On a hatched egg, every empty cell's edge stands out from the scales and the eye. This goes by the
// pixels of a screenshot.
import assert from "node:assert/strict";
import { withPage } from "./support/browser.mjs";

async function hatchAndRubOut() {
  click(".cell[aria-checked=false]");
  slide("Tempo", 300);
  playOrPause();
  await until(() => one(".eye.open"));
  playOrPause();
  click(".cell");
  await until(() => !one(".chalk, .hopping"));

  // Nothing but a cell's own drawing may count as its edge.
  for (const other of all("[id^=pacer-], .listener, .fissures")) other.style.display = "none";
}

// The cells whose edge has a contrast of under 4.5 to 1 for more than a tenth of the way round.
async function dimCells(png) {
  const picture = await createImageBitmap(new Blob([Uint8Array.from(atob(png), (byte) => byte.charCodeAt(0))]));
  const canvas = new OffscreenCanvas(picture.width, picture.height).getContext("2d", { willReadFrequently: true });
  canvas.drawImage(picture, 0, 0);
  const linear = (value) => ((value / 255 + 0.055) / 1.055) ** 2.4;
  const contrastAt = ({ x, y }) => {
    const { data } = canvas.getImageData(Math.round(x) - 2, Math.round(y) - 2, 5, 5);
    const lights = Array.from({ length: 25 }, (_, i) =>
      [0.2126, 0.7152, 0.0722].reduce((sum, weight, color) => sum + weight * linear(data[4 * i + color]), 0.05),
    );
    return Math.max(...lights) / Math.min(...lights);
  };
  const isDim = (edge) => {
    const places = Array.from({ length: 40 }, (_, i) => edge.getPointAtLength((edge.getTotalLength() * i) / 40));
    return places.filter((place) => contrastAt(place.matrixTransform(edge.getScreenCTM())) < 4.5).length > 4;
  };
  return all(".cell").filter((cell) => isDim(cell.querySelector(".border"))).map((cell) => cell.ariaLabel);
}

await withPage(async ({ run, call }) => {
  await call("Emulation.setDeviceMetricsOverride", { width: 1280, height: 800, deviceScaleFactor: 1, mobile: false });
  await call("Emulation.setEmulatedMedia", { features: [{ name: "prefers-reduced-motion", value: "reduce" }] });
  await run(hatchAndRubOut);
  const { data } = await call("Page.captureScreenshot");
  const dim = await run(dimCells, data);
  assert(dim.length === 0, `${dim.length} cells are hard to see: ${dim.join(", ")}`);
});
