#!/usr/bin/env node
// Prints cut tickets from the built page to PDF, and reads the sheets back. A page test can turn on
// the print styles, but only a real printout is split into sheets.
// To look at the PDFs, set SITE to the built site and KEEP_IN to a folder, and run this by hand.
import assert from "node:assert/strict";
import { writeFileSync } from "node:fs";
import { withPage } from "./support/chromium.mjs";
import { jobOf } from "./support/jobs.mjs";
import { textOfSheets } from "./support/pdf.mjs";
import { openTicket, reserveFirstCard, visitWithJob } from "./support/steps.mjs";

const others = ["Hotel Miramare", "Studio Bianchi", "Okafor Kitchens"];
const papers = { A4: [8.27, 11.69], Letter: [8.5, 11] };

// Each paper is printed on from a desk's screen, a tablet's and a phone's.
const printouts = Object.entries(papers).flatMap((paper) => [1440, 820, 390].map((width) => [...paper, width]));

// A PDF places its words one by one, so the spaces between them can't be relied on.
const squeezed = (text) => text.replace(/\s/g, "");

const panelAt = (id) => ({
  name: `Panel ${id + 1} of the hall`,
  length: 400 + id * 37,
  width: 200 + ((id * 113) % 450),
  vein: "either",
  is_mirrored: id % 4 === 0,
});
const longestJob = jobOf(26, panelAt, 7);

await withPage(async (page) => {
  for (const [name, job, pieceCount, mostSheets] of [
    ["kitchen", null, 4, 1],
    ["longest", longestJob, 33, 4],
  ]) {
    await page.resize(1440, 900);
    await (job ? visitWithJob(page, job) : page.visit({}));
    await reserveFirstCard(page, "Ada");
    await openTicket(page, "Ada");
    const rows = await page.texts("dialog tbody tr");
    const remnants = await page.evaluate(`document.querySelectorAll("dialog .remnant").length`);
    assert.equal(rows.length, pieceCount + remnants);
    await page.evaluate("window.print = () => { window.hasPrinted = true }");
    await page.click("dialog button.primary");
    assert.ok(await page.evaluate("window.hasPrinted"), "Print should ask the browser to print");
    for (const [paper, size, width] of printouts) {
      await page.resize(width, 900);
      const pdf = await page.print(size);
      if (process.env.KEEP_IN) writeFileSync(`${process.env.KEEP_IN}/${name}-${paper}-${width}.pdf`, pdf);
      const sheets = textOfSheets(pdf).map(squeezed);
      const ticket = `the ${name} ticket on ${paper} from ${width} pixels`;
      const copiesOf = (text) => sheets.join("|").split(squeezed(text)).length - 1;

      for (const other of others) assert.equal(copiesOf(other), 0, `${ticket} names ${other}`);
      assert.equal(copiesOf("Reserved for Ada"), 1, `${ticket} should name its customer`);
      for (const row of rows) assert.equal(copiesOf(row), 1, `${ticket} should have "${row}" once`);
      assert.ok(sheets.length <= mostSheets, `${ticket} takes ${sheets.length} sheets`);
      const lastLine = squeezed(`for a saw of ${job?.kerf ?? 4} mm.`);
      assert.ok(sheets.at(-1).includes(lastLine), `${ticket} should end with its saw`);
      console.log(`${ticket}: ${sheets.length} sheet(s)`);
    }
  }
});
