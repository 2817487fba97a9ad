#!/usr/bin/env node
// Uses the page while it searches for a slow job. The clicks are made on time, so this needs a
// quiet machine.
import assert from "node:assert/strict";
import { test } from "node:test";
import { setTimeout as sleep } from "node:timers/promises";
import { withPage } from "../test/support/chromium.mjs";
import { slowJob, staircase } from "../test/support/jobs.mjs";
import { markAsCut, reserveFirstCard, show, startFrom, visitWithJob, waitForSearch } from "../test/support/steps.mjs";

// Fills in the form, as fast as the page allows.
async function typeIn(page, job) {
  await startFrom(page, "An empty job");
  await page.waitFor("aside li:only-child");
  for (const { id, length, width, vein, is_mirrored } of job.rows) {
    if (id > 0) await page.click("aside section > button");
    const field = (name) => `[aria-label='${name} of piece ${id + 1}']`;
    if (is_mirrored) await page.click(field("Mirrored pair"));
    if (vein) await page.type(field("Vein"), "").then(() => page.press(vein[0]));
    await page.type(field("Length"), length);
    await page.type(field("Width"), width);
  }
}

// Whether the page can have drawn a frame in which this holds, within half a second.
function isSoon(page, condition) {
  const drawn = page.evaluate(`(async () => {
    while (!(${condition})) await new Promise(requestAnimationFrame);
    for (let n = 0; n < 2; n++) await new Promise(requestAnimationFrame);
    return true;
  })()`);
  return Promise.race([drawn.catch(() => false), sleep(500, false)]);
}

for (const [name, job] of Object.entries({ "the slow job": slowJob, "the staircase": staircase })) {
  test(`a double click on Release releases one customer at once, with ${name}`, () =>
    withPage(async (page) => {
      await page.resize(1440, 900);
      await page.open();
      await typeIn(page, job);
      await waitForSearch(page);
      await show(page, "Reserved");
      const okafor = await page.middleOf("[aria-label='Release for Okafor Kitchens']");
      const clicks = [page.clickAt(await page.middleOf("[aria-label='Release for Hotel Miramare']"))];
      await sleep(1000);

      clicks.push(page.clickAt(okafor), sleep(150).then(() => page.clickAt(okafor, 2)));
      const isAnswered = `document.querySelectorAll(".hold").length === 1
        && [...document.querySelectorAll(".toast")].some((it) => /Okafor Kitchens.*Undo/s.test(it.innerText))`;
      const [isAnsweredSoon] = await Promise.all([isSoon(page, isAnswered), ...clicks]);
      assert.ok(isAnsweredSoon, "the card should go, and a toast should name it");
      await show(page, "Shortlist");
      await waitForSearch(page);
      await show(page, "Reserved");
      assert.deepEqual(await page.texts(".hold hgroup :is(h2, p:last-child)"), ["Studio Bianchi", "Block 218, slab 2"]);
    }));
}

test("a second click on Not cut after all doesn't answer a question that wasn't seen", () =>
  withPage(async (page) => {
    await page.resize(1920, 950);
    await page.open();
    await startFrom(page, "Dining table");
    for (const customer of ["Ada", "Ben", "Cy", "Di", "Ed"]) {
      await reserveFirstCard(page, customer);
      await markAsCut(page, customer);
      await show(page, "Shortlist");
    }

    await typeIn(page, slowJob);
    await waitForSearch(page);
    await show(page, "Reserved");
    await page.evaluate("scrollTo(0, document.body.scrollHeight)");
    const button = await page.middleOf("[aria-label='Not cut after all for Di']");
    const cancel = async () => {
      await sleep(1000);
      assert.ok(await page.evaluate(`document.querySelector("dialog") !== null`), "it should be asking");
      await page.clickAt(await page.middleOf("dialog button"));
      await sleep(1000);
      assert.deepEqual(await page.texts(".cut-jobs .hold h2"), ["Ed", "Di", "Cy", "Ben", "Ada"]);
    };

    await page.type("[aria-label='Name of piece 26']", "x");
    await sleep(500);
    page.clickAt(button);
    const isAskedSoon = await isSoon(page, `document.querySelector("dialog[open]")`);
    if (!isAskedSoon) await sleep(500).then(() => page.clickAt(button));
    await cancel();
    assert.ok(isAskedSoon, "the question should be on screen within half a second");

    await Promise.all([page.clickAt(button), sleep(150).then(() => page.clickAt(button, 2))]);
    await cancel();
    await show(page, "The yard");
    assert.ok((await page.texts(".rack .name")).includes("114-5R1"));
  }));

test("a new job's cards don't wait for the search before it, and aren't replaced by that one's", () =>
  withPage(async (page) => {
    const readCards = () => page.texts(".offer :is(h3, .price)");
    const cards = ["Nero Marquina", "€1,028", "Statuario", "€2,609", "Bardiglio", "€850", "Verde Alpi", "€1,529"];
    await page.resize(1440, 900);
    await visitWithJob(page, slowJob);
    await page.waitFor("aside li");
    await sleep(2000);
    await startFrom(page, "Dining table");
    assert.deepEqual(await Promise.race([readCards(), sleep(1000, "no cards within a second")]), cards);
    await sleep(25_000);
    assert.deepEqual(await readCards(), cards);
  }));
