// Steps that the scripts share.

// Opens the first layout for a job, or for the opening one if that's null.
export async function openLayout(page, job) {
  await page.visit(job ? { job: JSON.stringify(job) } : {});
  await page.click(".offer button:enabled");
  await page.texts("dialog td");
}

// Reserves the layout that's open for Ada, and opens her ticket.
export async function openTicket(page) {
  await page.type("#customer", "Ada");
  await page.click("dialog form button");
  await page.click("[role=tab]:nth-of-type(3)");
  await page.click("[aria-label='Cut ticket for Ada']");
  await page.texts("dialog td");
}

export const reservedTab = "[role=tab]:nth-of-type(3)";

// Waits for the search to end, and reserves its first card. It gives that card's slabs.
export async function reserveFirstCard(page, customer) {
  await page.click(".offer:first-child button:enabled");
  const slabs = await page.texts("dialog figcaption");
  await page.type("#customer", customer);
  await page.click("dialog form button");
  return slabs;
}

// A question takes no answer until it's on screen.
export async function sayYes(page) {
  await page.texts("dialog button");
  await page.evaluate(`(async () => { for (let n = 0; n < 8; n++) await new Promise(requestAnimationFrame) })()`);
  await page.click("dialog button:last-of-type");
}

export async function markAsCut(page, customer) {
  await page.click(reservedTab);
  await page.click(`[aria-label='Mark as cut for ${customer}']`);
  await sayYes(page);
  await page.texts(`[aria-label='Not cut after all for ${customer}']`);
}
