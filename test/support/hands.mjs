// Runs in the page, and leaves helpers there for the code that a script runs after it.
export function addHands() {
  window.sleep = (ms) => new Promise((go) => setTimeout(go, ms));
  window.one = (selector) => document.querySelector(selector);
  window.all = (selector) => [...document.querySelectorAll(selector)];

  // Clicks everything that matches.
  window.click = (selector) => {
    if (!one(selector)) throw new Error(`there's no ${selector} to click`);
    for (const element of all(selector)) element.dispatchEvent(new MouseEvent("click", { bubbles: true }));
  };

  window.playOrPause = () => click("#play");
  window.playLabel = () => one("#play").textContent;

  // Plays until the life has this many beats, and pauses.
  window.playTo = async (beat) => {
    playOrPause();
    await until(() => position() >= beat);
    playOrPause();
    await until(() => !one(".hopping"));
  };

  // The two halves of laying an egg are for a script that does something at just that moment.
  window.openNewEgg = () => (click(".opener"), until(() => one("dialog")));
  window.chooseTune = (tune) => click(`[aria-label="${tune}"]`);
  window.lay = async (tune) => {
    await openNewEgg();
    chooseTune(tune);
    await until(() => !one("dialog"));
  };

  window.nudge = (hen, side) => one(`[aria-label="Nudge ${hen} ${side}" i]`).click();

  window.pressButton = (words) => all("button").find((it) => it.textContent === words).click();

  // The beats of the egg's life, or in a replay, the position.
  window.position = () => parseInt(one("#life b").textContent.replace(",", ""));

  window.openReplay = () => (pressButton("Replay"), until(() => one(".track")));

  window.askToCarryOn = () => (pressButton("Carry on from here"), until(() => one("dialog")));
  window.carryOn = async () => {
    await askToCarryOn();
    pressButton("Carry on");
    await until(() => one("#replay"));
  };

  // Presses Copy link, and gives the address.
  window.copyLink = () =>
    new Promise((go) => {
      navigator.clipboard.writeText = async (text) => go(text);
      click("#copy-link");
    });

  window.slide = (label, value) => {
    const slider = one(`[aria-label=${label}]`);
    slider.value = value;
    slider.dispatchEvent(new Event("input", { bubbles: true }));
  };

  window.labelOf = (field) => field.ariaLabel ?? field.labels[0].firstChild.textContent;

  window.choose = (label, value) => {
    const select = all("select").find((it) => labelOf(it) === label);
    select.value = value;
    select.dispatchEvent(new Event("change", { bubbles: true }));
  };

  // Keeps the page's own thread busy.
  window.stall = (ms) => {
    for (const end = Date.now() + ms; Date.now() < end; );
  };

  // Has the browser report that its speakers are this far behind.
  window.delaySpeakers = (seconds) => {
    AudioContext.prototype.getOutputTimestamp = function () {
      return { contextTime: this.currentTime - seconds, performanceTime: performance.now() };
    };
  };

  // A seed always gives the same rolls.
  window.diceFrom = (seed) => {
    const roll = () => (seed = (seed * 48271) % 2147483647);
    return {
      pick: (choices) => choices[roll() % choices.length],
      between: (low, high) => Math.round(low + (roll() / 2147483647) * (high - low)),
    };
  };

  window.until = async (isTrue) => {
    for (const deadline = performance.now() + 30_000; !isTrue(); await sleep(4)) {
      if (performance.now() > deadline) throw new Error(`this never came true: ${isTrue}`);
    }
  };
}
