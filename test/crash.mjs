#!/usr/bin/env node
// Kills Chromium soon after a job was typed and its slabs reserved, and looks for both afterward.
// A browser takes a while to write its local storage to disk, which no page test can show.
import assert from "node:assert/strict";
import { setTimeout as sleep } from "node:timers/promises";
import { withPage } from "./support/chromium.mjs";
import { reserveFirstCard, waitForSearch } from "./support/steps.mjs";

await withPage(async (before, crash) => {
  await before.open();
  await reserveFirstCard(before, "Ada");
  await before.type("[aria-label='Name of piece 1']", "Ada's ");
  await sleep(3000);

  const after = await crash();
  await after.open();
  await waitForSearch(after);
  await sleep(3000);
  assert.deepEqual(await after.texts(".badge"), ["4"], "Ada's reservation should be there");
  assert.ok(!(await after.texts(".offer figcaption")).includes("322-3"), "her slab is on offer");
  const name = await after.evaluate(`document.querySelector("aside li input").value`);
  assert.match(name, /Ada's/, "the job should be as it was typed");
});
