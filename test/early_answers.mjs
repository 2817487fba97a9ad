#!/usr/bin/env node
// Asks each of the page's questions while it's too busy to draw, and answers blindly in each way.
// The question has to be there afterward, with nothing changed, and then take a real answer.
import assert from "node:assert/strict";
import { setTimeout as sleep } from "node:timers/promises";
import { withPage } from "./support/chromium.mjs";
import { show } from "./support/steps.mjs";

const ledgerOf = (hold) => JSON.stringify({ holds: [{ customer: "Ada", ...hold }] });
const questions = [
  ["[aria-label^='Mark as cut']", ledgerOf({ slabs: [{ block: 114, number: 1 }] })],
  ["[aria-label^='Not cut']", ledgerOf({ slabs: [{ block: 114, number: 1, leaves: null }], cut: true })],
  [".unreadable button", ledgerOf({ slabs: 7 })],
];

// Longer than a double click, whose second half is dropped anyway.
const pause = 600;

await withPage(async (page) => {
  const mouse = (type, point) => page.send("Input.dispatchMouseEvent", { type, ...point, button: "left", clickCount: 1 });
  const touch = (type, touchPoints) => page.send("Input.dispatchTouchEvent", { type, touchPoints });
  const tab = () => page.press("Tab", { windowsVirtualKeyCode: 9 });
  const ways = {
    "a click on the yes": ({ yes }) => page.clickAt(yes),
    "a click on Cancel": ({ cancel }) => page.clickAt(cancel),
    "a tap": ({ yes }) => Promise.all([touch("touchStart", [yes]), touch("touchEnd", [])]),
    "Tab and Enter": () => Promise.all([tab(), page.press("Enter", { text: "\r", windowsVirtualKeyCode: 13 })]),
    "a press that's let go later": ({ yes }) =>
      mouse("mousePressed", yes).then(() => sleep(300)).then(() => mouse("mouseReleased", yes)),
  };

  const isAsking = () => page.evaluate(`document.querySelector("dialog[open]") !== null`);
  const saved = () => page.evaluate(`Object.values(localStorage).filter((it) => it.includes("holds")).join()`);
  const answered = [];
  await page.resize(1440, 900);
  for (const [asker, reservations] of questions) {
    for (const [way, answer] of Object.entries(ways)) {
      await page.visit({ reservations, job: "{}" });
      if (asker.includes("aria-label")) await show(page, "Reserved");
      const opener = await page.middleOf(asker);
      await page.click(asker);
      const buttons = { cancel: await page.middleOf("dialog button"), yes: await page.middleOf("dialog button + button") };
      await page.press("Escape", { windowsVirtualKeyCode: 27 });
      await sleep(300);

      const busy = page.evaluate(`for (const end = Date.now() + ${pause + 400}; Date.now() < end; );`);
      await sleep(50);
      await Promise.all([busy, page.clickAt(opener), sleep(pause).then(() => answer(buttons))]);
      await sleep(pause);
      if (!(await isAsking()) || (await saved()) !== reservations) {
        answered.push(`${asker}, by ${way}`);
        continue;
      }

      await page.clickAt(buttons.yes);
      await sleep(100);
      assert.notEqual(await saved(), reservations, `${asker} should take a yes after ${way}`);
    }
  }

  assert.deepEqual(answered, [], "these were answered before they were on screen");
});
