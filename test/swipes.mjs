#!/usr/bin/env node
// Swipes up from all over a slab on a phone, and from just inside and outside each edge of its piece.
// A real finger has a width, and the browser may take it to mean a control that's only near it.
import assert from "node:assert/strict";
import { setTimeout as sleep } from "node:timers/promises";
import { withPage } from "./support/chromium.mjs";
import { jobOf } from "./support/jobs.mjs";
import { openFirstCard, visitWithJob } from "./support/steps.mjs";

// This brings all of the slab into view.
const scrolled = 100;

// This runs in the page.
function findStarts() {
  const piece = document.querySelector("dialog [data-mark=C] rect");
  const [box, slab] = [piece, piece.closest(".marks")].map((it) => it.getBoundingClientRect());
  const across = (it, share) => it.left + it.width * share;
  const down = (it, share) => it.top + it.height * share;
  const grid = [0.04, 0.5, 0.96].flatMap((x) => [0.06, 0.35, 0.94].map((y) => [across(slab, x), down(slab, y)]));
  const edges = [-4, 4].flatMap((gap) => [
    [box.left - gap, down(box, 0.5)],
    [box.right + gap, down(box, 0.5)],
    [across(box, 0.5), box.top - gap],
    [across(box, 0.5), box.bottom + gap],
  ]);
  return [...grid, ...edges].map(([x, y]) => ({
    x,
    y,
    isOnPiece: box.left <= x && x <= box.right && box.top <= y && y <= box.bottom,
  }));
}

await withPage(async (page) => {
  await page.send("Emulation.setDeviceMetricsOverride", { width: 390, height: 800, deviceScaleFactor: 1, mobile: true });
  await page.send("Emulation.setTouchEmulationEnabled", { enabled: true });
  await visitWithJob(page, jobOf(4, () => ({ length: 1800, width: 1000 })));
  await openFirstCard(page);
  await sleep(500);
  await page.evaluate(`document.querySelector("dialog").scrollTop = ${scrolled}`);
  const touch = (type, ...touchPoints) => page.send("Input.dispatchTouchEvent", { type, touchPoints });

  const wrong = [];
  for (const { x, y, isOnPiece } of await page.evaluate(`(${findStarts})()`)) {
    for (const radius of [1, 14]) {
      const finger = (rise) => ({ x, y: y - rise, radiusX: radius, radiusY: radius });
      await touch("touchStart", finger(0));
      for (let rise = 20; rise <= 100; rise += 20) await touch("touchMove", finger(rise));

      // A finger that has come to rest leaves the dialog where it is.
      await sleep(150);
      await touch("touchEnd");
      await sleep(100);
      const { hasScrolled, hasMoved } = await page.evaluate(`{
        const [dialog, putBack] = ["dialog", "dialog .link"].map((it) => document.querySelector(it));
        const found = { hasScrolled: dialog.scrollTop > ${scrolled}, hasMoved: putBack !== null };
        putBack?.click();
        dialog.scrollTop = ${scrolled};
        found
      }`);
      if (hasMoved !== isOnPiece || hasScrolled === isOnPiece) {
        wrong.push(`${[x, y].map(Math.round)}, radius ${radius}: ${JSON.stringify({ isOnPiece, hasScrolled, hasMoved })}`);
      }
      await sleep(100);
    }
  }

  assert.deepEqual(wrong, []);

  const { x, y } = await page.middleOf("dialog [data-mark=C] rect");
  const fingers = (gap) => [-1, 1].map((side) => ({ id: side + 1, x: x + side * gap, y }));
  await touch("touchStart", ...fingers(20));
  for (let gap = 30; gap <= 80; gap += 10) await touch("touchMove", ...fingers(gap));
  await touch("touchEnd");
  await sleep(300);
  assert.ok((await page.evaluate("visualViewport.scale")) > 1, "a pinch on a piece should zoom");
});
