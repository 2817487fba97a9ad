#!/usr/bin/env node
// What a crash took is put back from IndexedDB once the page has opened again. This makes that
// slow, and makes each kind of change as soon as the page lets it. Nothing may be lost either way.
import assert from "node:assert/strict";
import { setTimeout as sleep } from "node:timers/promises";
import { withPage } from "./support/chromium.mjs";
import { markAsCut, missFirstDiskWrite, reserveFirstCard, show, waitForSearch } from "./support/steps.mjs";

const delay = 8000;

// This runs in the page. Only the first database is late, so a later one is no sign that it's done.
function holdUpFirstDatabase(delay) {
  const open = IDBFactory.prototype.open;
  IDBFactory.prototype.open = function (...args) {
    IDBFactory.prototype.open = open;
    const request = open.apply(this, args);
    const holdUp = (event) => {
      event.stopImmediatePropagation();
      setTimeout(() => request.dispatchEvent(new Event("success")), delay);
    };
    request.addEventListener("success", holdUp, { once: true });
    return request;
  };
}

async function movePiece(page, block) {
  await page.click(`.offer[data-block='${block}'] button:enabled`);
  for (const key of ["ArrowLeft", "ArrowDown", "ArrowRight", "ArrowUp"]) {
    await page.pressWithShift("[aria-label='Move A']", key);
    if (await page.evaluate(`document.querySelector("dialog .link") !== null`)) break;
  }
  await page.click("dialog [aria-label=Close]");
  await page.waitFor(`.offer[data-block='${block}'] .moved`);
}

await withPage(async (before, crash) => {
  await before.open();
  await before.type("[aria-label='Name of piece 1']", "1");
  await missFirstDiskWrite();
  await before.type("[aria-label='Name of piece 2']", "2");
  const taken = [...(await reserveFirstCard(before, "Ada")), ...(await reserveFirstCard(before, "Ben"))];
  await movePiece(before, 218);
  await markAsCut(before, "Ada");
  await sleep(3000);

  const after = await crash();
  await after.send("Page.enable");
  const { identifier } = await after.send("Page.addScriptToEvaluateOnNewDocument", {
    source: `(${holdUpFirstDatabase})(${delay})`,
  });
  await after.open();
  const putBack = sleep(delay + 2000);
  await after.type("[aria-label='Name of piece 3']", "3");
  const offered = await after.texts(".offer figcaption");
  await movePiece(after, 322);
  await show(after, "Reserved");
  await after.click("[aria-label='Release for Hotel Miramare']");
  await putBack;

  await after.send("Page.removeScriptToEvaluateOnNewDocument", { identifier });
  await after.open();
  await waitForSearch(after);
  const found = await after.evaluate(`({
    typed: [...document.querySelectorAll("[aria-label^=Name]")].map((it) => it.value.replace(/\\D/g, "")),
    moved: [...document.querySelectorAll(".offer:has(.moved)")].map((it) => it.dataset.block).sort(),
  })`);
  await show(after, "Reserved");
  found.customers = await after.texts(".hold h2");
  found.offeredAgain = offered.filter((slab) => taken.includes(slab));
  assert.deepEqual(found, {
    typed: ["1", "2", "3"],
    moved: ["218", "322"],
    customers: ["Ben", "Okafor Kitchens", "Studio Bianchi", "Ada"],
    offeredAgain: [],
  });
  assert.deepEqual(await after.texts(".cut-jobs .hold h2"), ["Ada"]);
});
