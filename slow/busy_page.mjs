#!/usr/bin/env node
// Uses the page while it searches for a slow job. The clicks are made on time, so this needs a
// quiet machine.
import assert from "node:assert/strict";
import { test } from "node:test";
import { setTimeout as sleep } from "node:timers/promises";
import { withPage } from "../test/support/chromium.mjs";
import { slowJob } from "../test/support/jobs.mjs";
import { markAsCut, reserveFirstCard, reservedTab } from "../test/support/steps.mjs";

// Fills in the form, as fast as the page allows.
async function typeIn(page, job) {
  await page.click("aside header button");
  await page.click("[role=menuitem]");
  await page.texts("aside li:only-child");
  for (const { id, length, width, vein, is_mirrored } of job.rows) {
    if (id > 0) await page.click("aside section > button");
    const field = (name) => `[aria-label='${name} of piece ${id + 1}']`;
    if (is_mirrored) await page.click(field("Mirrored pair"));
    if (vein) await page.type(field("Vein"), "").then(() => page.press(vein[0]));
    await page.type(field("Length"), length);
    await page.type(field("Width"), width);
  }
}

test("a second click on Not cut after all doesn't answer a question that wasn't seen", () =>
  withPage(async (page) => {
    await page.resize(1920, 950);
    await page.open();
    await page.click("aside header button");
    await page.click("[role=menuitem]:last-of-type");
    for (const customer of ["Ada", "Ben", "Cy", "Di", "Ed"]) {
      await reserveFirstCard(page, customer);
      await markAsCut(page, customer);
      await page.click("[role=tab]");
    }

    await typeIn(page, slowJob);
    await page.texts(".offer button:enabled");
    await page.click(reservedTab);
    await page.evaluate("scrollTo(0, document.body.scrollHeight)");
    const button = await page.middleOf("[aria-label='Not cut after all for Di']");
    const cancel = async () => {
      await sleep(1000);
      assert.ok(await page.evaluate(`document.querySelector("dialog") !== null`), "it should be asking");
      await page.clickAt(await page.middleOf("dialog button"));
      await sleep(1000);
      assert.deepEqual(await page.texts(".cut-jobs .hold h2"), ["Ed", "Di", "Cy", "Ben", "Ada"]);
    };

    await page.type("[aria-label='Name of piece 26']", "x");
    await sleep(500);
    const first = page.clickAt(button);
    const isAsked = await Promise.race([first.then(() => true), sleep(1000, false)]);
    if (!isAsked) await page.clickAt(button);
    await cancel();

    await Promise.all([page.clickAt(button), sleep(150).then(() => page.clickAt(button, 2))]);
    await cancel();
    await page.click("[role=tab]:nth-of-type(2)");
    assert.ok((await page.texts(".rack .name")).includes("114-5R1"));
  }));
