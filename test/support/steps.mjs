// Steps that the scripts share.
import { setTimeout as sleep } from "node:timers/promises";

export const tabFor = (screen) => ({ selector: "[role=tab]", text: screen });

export const show = (page, screen) => page.click(tabFor(screen));

export async function startFrom(page, example) {
  await page.click({ selector: "button", text: "Start from" });
  await page.click({ selector: "[role=menuitem]", text: example });
}

// The job reaches the page as an earlier version's save, as all that's given to `visit` does.
export const visitWithJob = (page, job) => page.visit({ job: JSON.stringify(job) });

// A card can't be opened until the search has ended.
export const waitForSearch = (page) => page.waitFor(".offer button:enabled");

export async function openFirstCard(page) {
  await page.click(".offer:first-child button:enabled");
  await page.waitFor("dialog td");
}

// Reserves the layout that's open.
export async function reserveFor(page, customer) {
  await page.type("#customer", customer);
  await page.click("dialog form button");
}

// Waits for the search to end, and reserves its first card. It gives that card's slabs.
export async function reserveFirstCard(page, customer) {
  await openFirstCard(page);
  const slabs = await page.texts("dialog figcaption");
  await reserveFor(page, customer);
  return slabs;
}

export async function openTicket(page, customer) {
  await show(page, "Reserved");
  await page.click(`[aria-label='Cut ticket for ${customer}']`);
  await page.waitFor("dialog td");
}

// A question takes no answer until it's on screen.
async function answer(page, text) {
  const button = { selector: "dialog button", text };
  await page.waitFor(button);
  await page.evaluate(`(async () => { for (let n = 0; n < 8; n++) await new Promise(requestAnimationFrame) })()`);
  await page.click(button);
}

export async function markAsCut(page, customer) {
  await show(page, "Reserved");
  await page.click(`[aria-label='Mark as cut for ${customer}']`);
  await answer(page, "Mark as cut");
  await page.waitFor(`[aria-label='Not cut after all for ${customer}']`);
}

export async function takeBack(page, customer) {
  await show(page, "Reserved");
  await page.click(`[aria-label='Not cut after all for ${customer}']`);
  await answer(page, "Not cut after all");
  await page.waitFor(`[aria-label='Release for ${customer}']`);
}

// Chromium writes local storage to disk five seconds after it's first changed, and then seldom. A
// change that was in time for that write would outlast a crash wherever it was saved.
export const missFirstDiskWrite = () => sleep(7000);
