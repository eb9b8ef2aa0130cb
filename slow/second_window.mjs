#!/usr/bin/env node
// Case 2 in full. After `stet build`, run this with SITE=site/tmp/site.
import { pressAgainstBeats } from "../test/support/presses.mjs";

for (const slowdown of [1, 4]) await pressAgainstBeats(90, slowdown);
