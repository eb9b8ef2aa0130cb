// Runs in the page, and leaves helpers there for the code that a script runs after it.
export function addHands() {
  window.sleep = (ms) => new Promise((go) => setTimeout(go, ms));
  window.one = (selector) => document.querySelector(selector);
  window.all = (selector) => [...document.querySelectorAll(selector)];

  // Clicks everything that matches.
  window.click = (selector) => {
    if (!one(selector)) throw new Error(`there's no ${selector} to click`);
    for (const element of all(selector)) element.dispatchEvent(new MouseEvent("click", { bubbles: true }));
  };

  window.playOrPause = () => click(".transport .primary");

  window.nudge = (hen, side) => one(`[aria-label="Nudge ${hen} ${side}" i]`).click();

  window.pressButton = (words) => all("button").find((it) => it.textContent === words).click();

  // The beats of the egg's life, or in a replay, the position.
  window.position = () => parseInt(one("#life b").textContent.replace(",", ""));

  window.slide = (label, value) => {
    const slider = one(`[aria-label=${label}]`);
    slider.value = value;
    slider.dispatchEvent(new Event("input", { bubbles: true }));
  };

  window.labelOf = (field) => field.ariaLabel ?? field.labels[0].firstChild.textContent;

  window.choose = (label, value) => {
    const select = all("select").find((it) => labelOf(it) === label);
    select.value = value;
    select.dispatchEvent(new Event("change", { bubbles: true }));
  };

  window.until = async (isTrue) => {
    for (const deadline = performance.now() + 30_000; !isTrue(); await sleep(4)) {
      if (performance.now() > deadline) throw new Error(`this never came true: ${isTrue}`);
    }
  };
}
