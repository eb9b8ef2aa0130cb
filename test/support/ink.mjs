// Measures how much of an element can be seen, by taking pictures with it and without it. The page
// needs `addEyes` first.

// Runs in the page. A list keeps its box, and loses just the words of its choice.
function hide(selector) {
  const elements = all(selector).filter((it) => it.checkVisibility());
  const parts = elements.map((it) => {
    const name = `${it.parentElement.closest("[class]").classList} ${it.localName} ${it.classList} ${it.textContent.slice(0, 20)}`;
    return { name, box: it.getBoundingClientRect().toJSON() };
  });
  const chosen = elements.map((it) => it.selectedIndex);
  window.putBack = () => elements.forEach((it, i) => (it.options ? (it.selectedIndex = chosen[i]) : (it.style.visibility = "")));
  for (const it of elements) it.options ? (it.selectedIndex = -1) : (it.style.visibility = "hidden");
  return parts;
}

// Runs in the page. Counts the pixels in and just round each box that differ by 3 to 1 or more.
async function countInk(pictures, boxes) {
  const [shown, hidden] = await Promise.all(pictures.map(lightsOf));
  return boxes.map(({ left, right, top, bottom }) => {
    let ink = 0;
    for (let y = Math.floor(top) - 2; y < bottom + 2; y++) {
      for (let x = Math.floor(left) - 2; x < right + 2; x++) {
        const ratio = shown(x, y) / hidden(x, y);
        if (ratio >= 3 || ratio <= 1 / 3) ink++;
      }
    }
    return ink;
  });
}

async function inkOf(page, selector, theme) {
  await page.holdStill(theme);
  await page.run(() => Promise.all(document.getAnimations().filter((it) => it.transitionProperty).map((it) => it.finish())));
  const shown = await page.screenshot();
  const parts = await page.run(hide, selector);
  const hidden = await page.screenshot();
  await page.run(() => putBack());
  const inks = await page.run(countInk, [shown, hidden], parts.map((part) => part.box));
  return parts.map(({ name }, i) => ({ name, ink: inks[i] }));
}

// Names the matches that have much less ink with forced colors than they ordinarily do.
export async function fadedParts(page, selector) {
  const ordinary = await inkOf(page, selector, "ordinary");
  if (!ordinary.some(({ ink }) => ink > 0)) throw new Error(`nothing of ${selector} can be seen`);
  const faded = new Set();
  for (const theme of ["light", "dark"]) {
    for (const [i, { name, ink }] of (await inkOf(page, selector, theme)).entries()) {
      if (ink < 0.7 * ordinary[i].ink - 2) faded.add(`${theme}: ${name.trim()}`);
    }
  }
  return [...faded];
}
