#!/usr/bin/env node
// A change by hand wins over another window's beat. slow/second_window.mjs has many more presses.
import { pressAgainstBeats } from "./support/presses.mjs";

await pressAgainstBeats(16, 4);
