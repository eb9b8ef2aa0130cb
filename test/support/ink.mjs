// Measures how much of an element can be seen, by taking pictures with it and without it.

// Runs in the page. A list keeps its box, and loses just the words of its choice.
function hide(selector) {
  const elements = all(selector).filter((it) => it.checkVisibility());
  const parts = elements.map((it) => {
    const name = `${it.parentElement.closest("[class]").classList} ${it.localName} ${it.classList} ${it.textContent.slice(0, 20)}`;
    return { name, box: it.getBoundingClientRect().toJSON() };
  });
  const chosen = elements.map((it) => it.selectedIndex);
  window.putBack = () => elements.forEach((it, i) => (it.options ? (it.selectedIndex = chosen[i]) : (it.style.visibility = "")));
  for (const it of elements) it.options ? (it.selectedIndex = -1) : (it.style.visibility = "hidden");
  return parts;
}

// Runs in the page. Counts the pixels in and just round each box that differ by 3 to 1 or more.
async function countInk(pictures, boxes) {
  const [shown, hidden] = await Promise.all(pictures.map(lightsOf));
  return boxes.map(({ left, right, top, bottom }) => {
    let ink = 0;
    for (let y = Math.floor(top) - 2; y < bottom + 2; y++) {
      for (let x = Math.floor(left) - 2; x < right + 2; x++) {
        const ratio = shown(x, y) / hidden(x, y);
        if (ratio >= 3 || ratio <= 1 / 3) ink++;
      }
    }
    return ink;
  });
}

// Runs in the page. `lightsOf` gives a function for how light each pixel of a picture is.
export function addEyes() {
  window.lightsOf = async (png) => {
    const picture = await createImageBitmap(new Blob([Uint8Array.from(atob(png), (byte) => byte.charCodeAt(0))]));
    const canvas = new OffscreenCanvas(picture.width, picture.height).getContext("2d", { willReadFrequently: true });
    canvas.drawImage(picture, 0, 0);
    const { data, width } = canvas.getImageData(0, 0, picture.width, picture.height);
    const linear = Array.from({ length: 256 }, (_, value) => ((value / 255 + 0.055) / 1.055) ** 2.4);
    return (x, y) => {
      const at = 4 * (y * width + x);
      return 0.05 + 0.2126 * linear[data[at]] + 0.7152 * linear[data[at + 1]] + 0.0722 * linear[data[at + 2]];
    };
  };
}

export const picture = async ({ call }) => (await call("Page.captureScreenshot", { optimizeForSpeed: true })).data;

// `theme` is "light" or "dark" for forced colors, or else "ordinary".
export function setTheme({ call }, theme) {
  const features = [{ name: "prefers-reduced-motion", value: "reduce" }];
  if (theme !== "ordinary") features.push({ name: "forced-colors", value: "active" }, { name: "prefers-color-scheme", value: theme });
  return call("Emulation.setEmulatedMedia", { features });
}

async function inkOf(page, selector, theme) {
  await setTheme(page, theme);
  await page.run(() => Promise.all(document.getAnimations().filter((it) => it.transitionProperty).map((it) => it.finish())));
  const shown = await picture(page);
  const parts = await page.run(hide, selector);
  const hidden = await picture(page);
  await page.run(() => putBack());
  const inks = await page.run(countInk, [shown, hidden], parts.map((part) => part.box));
  return parts.map(({ name }, i) => ({ name, ink: inks[i] }));
}

// Names the matches that have much less ink with forced colors than they ordinarily do.
export async function fadedParts(page, selector) {
  const ordinary = await inkOf(page, selector, "ordinary");
  if (!ordinary.some(({ ink }) => ink > 0)) throw new Error(`nothing of ${selector} can be seen`);
  const faded = new Set();
  for (const theme of ["light", "dark"]) {
    for (const [i, { name, ink }] of (await inkOf(page, selector, theme)).entries()) {
      if (ink < 0.7 * ordinary[i].ink - 2) faded.add(`${theme}: ${name.trim()}`);
    }
  }
  return [...faded];
}
