#!/usr/bin/env node
// Drags a piece with each of the mouse's buttons, of which a page test has only the left.
import assert from "node:assert/strict";
import { withPage } from "./support/chromium.mjs";
import { openFirstCard } from "./support/steps.mjs";

// Drags A 90 pixels to the left. `buttons` is the same button, as a bit.
async function dragLeft(page, button, buttons) {
  const { x, y } = await page.middleOf("dialog [data-mark=A] rect");
  const mouse = (type, shift, held) =>
    page.send("Input.dispatchMouseEvent", { type, x: x - shift, y, button, buttons: held, clickCount: 1 });
  await mouse("mousePressed", 0, buttons);
  for (let shift = 10; shift <= 90; shift += 10) await mouse("mouseMoved", shift, buttons);
  await mouse("mouseReleased", 90, 0);
  return {
    fromLeft: (await page.texts("dialog td[data-label='From left']"))[0],
    canPutBack: (await page.texts("dialog .hint")).includes("Put the pieces back"),
  };
}

await withPage(async (page) => {
  await page.resize(1440, 900);
  await page.open();
  await openFirstCard(page);
  await page.finishAnimations();
  assert.deepEqual(await dragLeft(page, "middle", 4), { fromLeft: "1089", canPutBack: false });
  assert.deepEqual(await dragLeft(page, "right", 2), { fromLeft: "1089", canPutBack: false });

  // It stops short of the crack.
  assert.deepEqual(await dragLeft(page, "left", 1), { fromLeft: "743", canPutBack: true });
});
