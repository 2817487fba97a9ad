#!/usr/bin/env node
// Kills Chromium soon after a job was marked as cut, and looks for its remnants afterward.
// Then it does the same once the cut has been taken back.
import assert from "node:assert/strict";
import { setTimeout as sleep } from "node:timers/promises";
import { withPage } from "./support/chromium.mjs";
import { markAsCut, missFirstDiskWrite, reserveFirstCard, show, takeBack, waitForSearch } from "./support/steps.mjs";

await withPage(async (before, crash) => {
  await before.open();
  await reserveFirstCard(before, "Ada");
  await missFirstDiskWrite();
  await markAsCut(before, "Ada");
  assert.deepEqual(await before.texts(".cut-jobs .hold h2"), ["Ada"]);
  await sleep(3000);

  const after = await crash();
  await after.open();
  await waitForSearch(after);
  await sleep(3000);
  await show(after, "The yard");
  const names = await after.texts(".rack[data-block='322'] .name");
  assert.deepEqual(names, ["322-1", "322-2", "322-3R1", "322-4R1", "322-5", "322-6"]);
  assert.deepEqual(await after.texts(".badge"), ["3"], "Ada's job should still be cut");

  await missFirstDiskWrite();
  await takeBack(after, "Ada");
  await sleep(3000);

  const last = await crash();
  await last.open();
  await waitForSearch(last);
  await sleep(3000);
  await show(last, "The yard");
  const verdicts = await last.texts(".rack[data-block='322'] .verdict");
  assert.deepEqual(verdicts.slice(2, 4), ["Reserved for Ada", "Reserved for Ada"]);
  assert.deepEqual(await last.texts(".badge"), ["4"], "Ada's job should still be a reservation");
});
