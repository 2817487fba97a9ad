#!/usr/bin/env node
// Kills Chromium soon after a piece was moved, and looks for the move afterward.
import assert from "node:assert/strict";
import { setTimeout as sleep } from "node:timers/promises";
import { withPage } from "./support/chromium.mjs";
import { missFirstDiskWrite, startFrom } from "./support/steps.mjs";

const fromLeft = "dialog tbody tr:first-of-type td[data-label='From left']";
const openLayout = (page) => page.click(".offer[data-block='305']:first-child button:enabled");

await withPage(async (before, crash) => {
  await before.open();
  await startFrom(before, "An empty job");
  await before.type("aside li:only-child [aria-label^=Length]", "900");
  await before.type("aside li:only-child [aria-label^=Width]", "600");
  await openLayout(before);
  assert.deepEqual(await before.texts(fromLeft), ["35"]);

  await missFirstDiskWrite();
  for (let press = 0; press < 10; press++) await before.pressWithShift("[aria-label='Move A']", "ArrowRight");
  await sleep(3000);
  assert.deepEqual(await before.texts(fromLeft), ["1035"]);

  const after = await crash();
  await after.open();
  await openLayout(after);
  assert.deepEqual(await after.texts(fromLeft), ["1035"], "A should be where it was put");
});
