#!/usr/bin/env node
// Uses the page while it searches for each of the hardest kinds of job, and measures the longest
// that it goes without answering. That's in its own thread's time, which a busy machine doesn't add to.
import assert from "node:assert/strict";
import { setTimeout as sleep } from "node:timers/promises";
import { withPage } from "./support/chromium.mjs";
import { jobOf, slowJob, staircase } from "./support/jobs.mjs";
import { tabFor, visitWithJob } from "./support/steps.mjs";

// The others take long to search, so they're only watched for a while.
const isWatchedToEnd = (job) => !job.rows[0].is_mirrored;
const jobs = {
  "the staircase": staircase,
  "pieces that no slab holds": jobOf(26, () => ({ length: 5000, width: 50, vein: "either" })),
  "the slow job": slowJob,
  "the smallest pairs": jobOf(26, () => ({ length: 50, width: 50, vein: "either", is_mirrored: true }), 1),
};

// Takes the steps, and gives the most seconds of work that came between two answers meanwhile.
async function longestSilence(page, steps) {
  const worked = async () => {
    await page.evaluate("0");
    return (await page.send("Performance.getMetrics")).metrics.find((it) => it.name === "ThreadTime").value;
  };

  let [longest, last, isOver] = [0, await worked(), false];
  const taken = steps().finally(() => (isOver = true));
  while (!isOver) {
    await sleep(10);
    const now = await worked();
    [longest, last] = [Math.max(longest, now - last), now];
  }

  await taken;
  return longest;
}

await withPage(async (page) => {
  await page.resize(1440, 900);
  await page.send("Performance.enable");
  const stalled = [];
  for (const [name, job] of Object.entries(jobs)) {
    await visitWithJob(page, job);
    await page.waitFor("aside li");
    const seconds = await longestSilence(page, async () => {
      for (const target of [tabFor("Reserved"), "[aria-label='Release for Hotel Miramare']", tabFor("Shortlist")]) {
        await sleep(500);
        await page.click(target);
      }

      await page.type("[aria-label='Name of piece 1']", "x");
      await (isWatchedToEnd(job) ? page.waitFor(".results:not([aria-busy=true])") : sleep(3000));
    });

    console.log(`${name}: ${seconds.toFixed(2)} s`);
    if (seconds > 0.5) stalled.push(name);
  }

  assert.deepEqual(stalled, [], "with these, the page didn't answer within half a second");
});
