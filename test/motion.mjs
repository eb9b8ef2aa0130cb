#!/usr/bin/env node
// Page tests read a cell's classes. This checks that the style sheets really move what they should.
import assert from "node:assert/strict";
import { withPage } from "./support/browser.mjs";

await withPage(async ({ run }) => {
  const shaking = await run(async () => {
    click("#cell-pip-4");
    await until(() => one(".trembling"));
    const shakes = (cell) => cell.querySelector(".marks").getAnimations().length > 0;
    return all(".cell").filter(shakes).map((cell) => cell.ariaLabel);
  });
  assert.deepEqual(shaking, ["Pip 4", "Dot 4"]);

  const hop = await run(async () => {
    slide("Tempo", 120);
    playOrPause();
    await until(() => one(".hopping"));
    return getComputedStyle(one(".hopping")).animationDuration;
  });
  assert.equal(hop, "0.5s", "a hen's hop takes one beat");
});
