#!/usr/bin/env node
// None of 180 presses is lost to another window's beat. After `stet build`, run this with
// SITE=site/tmp/site.
import { pressAgainstBeats } from "../test/support/presses.mjs";

for (const slowdown of [1, 4]) await pressAgainstBeats(90, slowdown);
