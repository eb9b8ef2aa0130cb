// Presses controls at random, and works out what the page should then show.
import assert from "node:assert/strict";
import { setTimeout as wait } from "node:timers/promises";
import { isDeepStrictEqual } from "node:util";

// Runs in the page, and reads all that a person has made. Beats change none of it.
export function readWork() {
  const work = {};
  for (const cell of all(".cell")) work[cell.id] = cell.ariaChecked === "true";
  for (const field of all("select, input")) work[labelOf(field)] = field.value;
  return work;
}

// Runs in the page, and returns `work` with the presses added. A seed always gives the same ones.
export async function meddle(work, seed, presses) {
  const { pick } = diceFrom(seed);
  const mark = () => {
    const { id } = pick(all(".cell"));
    click(`#${id}`);
    work[id] = !work[id];
  };
  const turnRow = () => {
    const [hen, side] = [pick(all(".cell")).id.split("-")[1], pick(["left", "right"])];
    nudge(hen, side);
    const ids = all(`.cell[id^=cell-${hen}]`).map(({ id }) => id);
    const chalk = ids.map((id) => work[id]);
    if (side === "left") chalk.push(chalk.shift());
    else chalk.unshift(chalk.pop());
    for (const [step, id] of ids.entries()) work[id] = chalk[step];
  };
  const select = () => {
    const field = pick(all("select"));
    choose(labelOf(field), (work[labelOf(field)] = pick(field.options).value));
  };
  const move = () => {
    const label = pick(["Tempo", "Volume"]);
    slide(label, (work[label] = pick(["60", "75", "90", "100"])));
    one(`[aria-label=${label}]`).dispatchEvent(new Event("change", { bubbles: true }));
  };
  const playOrStop = async () => {
    const before = playLabel();
    playOrPause();
    await sleep(0);
    if (playLabel() === before) throw new Error(`the button still says ${before} after it's pressed`);
  };

  for (let press = 0; press < presses; press++) {
    await pick([mark, mark, turnRow, select, move, playOrStop])();
    await sleep(pick([0, 5, 40]));
  }
  return work;
}

// The picture may be waiting for the speakers, so this gives it time.
export async function expectWork({ run }, work, when) {
  const deadline = Date.now() + 10_000;
  while (Date.now() < deadline && !isDeepStrictEqual(await run(readWork), work)) await wait(20);
  const shown = await run(readWork);
  const wrong = Object.keys(work).filter((name) => shown[name] !== work[name]);
  assert(wrong.length === 0, `${when}, these are wrong: ${wrong.join(", ")}`);
}
