#!/usr/bin/env node
// Kills Chromium soon after a job was marked as cut, and looks for its remnants afterward.
// Then it does the same once the cut has been taken back.
import assert from "node:assert/strict";
import { setTimeout as sleep } from "node:timers/promises";
import { withPage } from "./support/chromium.mjs";
import { sayYes } from "./support/steps.mjs";

await withPage(async (before, crash) => {
  await before.open();
  await before.click(".offer button:enabled");
  await before.type("#customer", "Ada");
  await before.click("dialog form button");
  await before.click("[role=tab]:nth-of-type(3)");

  // As in crash_moves.mjs, the cut has to miss Chromium's first write of local storage to disk.
  await sleep(7000);
  await before.click("[aria-label='Mark as cut for Ada']");
  await sayYes(before);
  assert.deepEqual(await before.texts(".cut-jobs .hold h2"), ["Ada"]);
  await sleep(3000);

  const after = await crash();
  await after.open();
  await after.texts(".offer button:enabled");
  await sleep(3000);
  await after.click("[role=tab]:nth-of-type(2)");
  const names = await after.texts(".rack[data-block='322'] .name");
  assert.deepEqual(names, ["322-1", "322-2", "322-3R1", "322-4R1", "322-5", "322-6"]);
  assert.deepEqual(await after.texts(".badge"), ["3"], "Ada's job should still be cut");

  await after.click("[role=tab]:nth-of-type(3)");
  await sleep(7000);
  await after.click("[aria-label='Not cut after all for Ada']");
  await sayYes(after);
  await after.texts("[aria-label='Release for Ada']");
  await sleep(3000);

  const last = await crash();
  await last.open();
  await last.texts(".offer button:enabled");
  await sleep(3000);
  await last.click("[role=tab]:nth-of-type(2)");
  const verdicts = await last.texts(".rack[data-block='322'] .verdict");
  assert.deepEqual(verdicts.slice(2, 4), ["Reserved for Ada", "Reserved for Ada"]);
  assert.deepEqual(await last.texts(".badge"), ["4"], "Ada's job should still be a reservation");
});
