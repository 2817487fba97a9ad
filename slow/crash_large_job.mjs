#!/usr/bin/env node
// Crashes Chromium with a job that's slow to search, and changes something soon after the page has
// opened again. The clicks are made on time, so this needs a quiet machine.
import assert from "node:assert/strict";
import { test } from "node:test";
import { setTimeout as sleep } from "node:timers/promises";
import { withPage } from "../test/support/chromium.mjs";
import { slowJob, staircase } from "../test/support/jobs.mjs";
import {
  markAsCut, openFirstCard, openTicket, reserveFirstCard, show, tabFor, visitWithJob, waitForSearch,
} from "../test/support/steps.mjs";

const releaseOkafor = "[aria-label='Release for Okafor Kitchens']";

async function enter(page, job) {
  await page.resize(1440, 900);
  await visitWithJob(page, job);
}

// Opens the page, takes each step that many milliseconds later, and then reloads it.
async function reopen(page, steps) {
  await page.resize(1440, 900);
  await Promise.all([page.open(), ...steps.map(([time, step]) => sleep(time).then(step))]);
  await sleep(1000);
  await page.open();
  await waitForSearch(page);
}

test("a release after a crash keeps the reservation that was made before it", () =>
  withPage(async (before, crash) => {
    await enter(before, staircase);
    const slabs = await reserveFirstCard(before, "Ada");
    assert.deepEqual(slabs, ["322-4", "322-5", "322-6"]);
    await show(before, "Reserved");
    const [tab, release] = [await before.middleOf(tabFor("Reserved")), await before.middleOf(releaseOkafor)];
    await sleep(10_000);

    const after = await crash();
    await reopen(after, [[1000, () => after.clickAt(tab)], [2000, () => after.clickAt(release)]]);
    assert.deepEqual((await after.texts(".offer figcaption")).filter((it) => slabs.includes(it)), []);
    await show(after, "Reserved");
    assert.deepEqual(await after.texts(".hold h2"), ["Ada", "Studio Bianchi", "Hotel Miramare"]);
    await openTicket(after, "Ada");
    assert.deepEqual(await after.texts("dialog figcaption"), slabs);
  }));

test("a release after a crash keeps the cut that was made before it", () =>
  withPage(async (before, crash) => {
    await enter(before, slowJob);
    const slabs = await reserveFirstCard(before, "Ada");
    assert.deepEqual(slabs, ["322-2", "322-3"]);
    await markAsCut(before, "Ada");
    const [tab, release] = [await before.middleOf(tabFor("Reserved")), await before.middleOf(releaseOkafor)];
    await sleep(10_000);

    const after = await crash();
    await reopen(after, [[1500, () => after.clickAt(tab)], [3500, () => after.clickAt(release)]]);
    assert.deepEqual((await after.texts(".offer figcaption")).filter((it) => slabs.includes(it)), []);
    await show(after, "Reserved");
    assert.deepEqual(await after.texts(".hold h2"), ["Studio Bianchi", "Hotel Miramare", "Ada"]);
    assert.deepEqual(await after.texts(".cut-jobs .hold h2"), ["Ada"]);
  }));

test("typing after a crash keeps the length that was typed before it", () =>
  withPage(async (before, crash) => {
    const [length, name] = ["[aria-label='Length of piece 2']", "[aria-label='Name of piece 3']"];
    await enter(before, slowJob);
    await waitForSearch(before);
    await before.evaluate(`document.querySelector("${length}").select()`);
    await before.type(length, "950");
    const field = await before.middleOf(name);
    await sleep(10_000);

    const after = await crash();
    await reopen(after, [[2000, () => Promise.all([after.clickAt(field), after.press("x")])]]);
    const valueOf = (selector) => after.evaluate(`document.querySelector("${selector}").value`);
    assert.deepEqual([await valueOf(length), await valueOf(name)], ["950", "x"]);
  }));

test("on a slow processor, a reservation outlasts a crash three seconds later", () =>
  withPage(async (before, crash) => {
    await enter(before, slowJob);
    await openFirstCard(before);
    await before.type("#customer", "Ada");
    await before.send("Emulation.setCPUThrottlingRate", { rate: 4 });
    await before.evaluate(`document.querySelector("dialog form button").scrollIntoView()`);
    await sleep(1000);
    before.clickAt(await before.middleOf("dialog form button")).catch(() => {});
    await sleep(3000);

    const after = await crash();
    await after.open();
    assert.deepEqual(await after.texts(".badge"), ["4"]);
  }));
