#!/usr/bin/env node
// Reads the longest layout and its ticket at widths from a phone's to a desk's. It measures the
// letters themselves, where a page test can only measure the boxes around them.
import assert from "node:assert/strict";
import { withPage } from "./support/chromium.mjs";
import { jobOf } from "./support/jobs.mjs";
import { openFirstCard, openTicket, reserveFor, visitWithJob } from "./support/steps.mjs";

// A table is tightest just before its rows become cards, so the steps are smallest around there.
const widths = [390, 520, 640, 720, 767, 768, 769, 790, 820, 900, 1024, 1180, 1440];

const names = ["Upstand behind the hob", "Sill", "Left-hand windowsill in the utility room", "W".repeat(40)];
const job = jobOf(26, (id) => ({
  name: names[id % names.length],
  length: id % 5 === 0 ? 1200 : 50 + id * 20,
  width: id % 7 === 0 ? 1000 : 50 + id * 3,
  vein: id % 3 === 0 ? "along" : "either",
  is_mirrored: true,
}));

// This runs in the page. It scrolls down the cut list, and says what's wrong with each line.
async function readCutList() {
  const dialog = document.querySelector("dialog");
  const headings = ["Mark", "Piece", "Size", "Vein", "Slab", "From left", "From top", "Across", "Down"];
  const isInView = (element) => {
    const range = document.createRange();
    range.selectNodeContents(element);
    const text = range.getBoundingClientRect();
    const frames = ["td, th", "[role=region]", "dialog"].map((it) => element.closest(it).getBoundingClientRect());
    return text.width > 0 && frames.every((it) => it.left - 1 <= text.left && text.right <= it.right + 1);
  };

  // A card has the mark as its title, and a label before each of its other figures.
  const isLabeled = (cell, column) => {
    if (getComputedStyle(cell).display !== "table-cell") {
      return column === 0 || getComputedStyle(cell, "::before").content.includes(headings[column]);
    }
    const heading = dialog.querySelectorAll("th span")[column];
    return heading.innerText === headings[column] && isInView(heading);
  };

  const lines = {};
  dialog.scrollTop = 0;
  for (let top = -1; top !== dialog.scrollTop; dialog.scrollTop += dialog.clientHeight) {
    top = dialog.scrollTop;
    await new Promise((resolve) => requestAnimationFrame(() => requestAnimationFrame(resolve)));
    for (const { cells } of dialog.querySelectorAll("tbody tr")) {
      lines[cells[0].innerText] = headings.filter((_, at) => !isInView(cells[at]) || !isLabeled(cells[at], at));
    }
  }
  return lines;
}

// This runs in the page. It gives the words of the finished pieces' names that take several lines,
// though they'd fit in the dialog, or that stick out of their own piece's place.
function findBrokenWords() {
  const room = document.querySelector("dialog .details").clientWidth;
  return [...document.querySelectorAll("dialog .details li > span")].flatMap((label) => {
    const name = [...label.childNodes].findLast((node) => node.nodeType === Node.TEXT_NODE && node.data.trim());
    return [...name.data.matchAll(/[^ -]+/g)].flatMap(({ 0: word, index }) => {
      const range = document.createRange();
      range.setStart(name, index);
      range.setEnd(name, index + word.length);
      const parts = [...range.getClientRects()];
      const isBroken = parts.length > 1 && parts.reduce((sum, it) => sum + it.width, 0) <= room;
      const edge = Math.min(...["li", "ul"].map((it) => label.closest(it).getBoundingClientRect().right));
      return isBroken || parts.some((it) => it.right > edge + 1) ? [word] : [];
    });
  });
}

async function readAtEachWidth(page, what) {
  const remnants = await page.evaluate(`document.querySelectorAll("dialog .remnant").length`);
  for (const width of widths) {
    await page.resize(width, 1600);
    const lines = Object.entries(await page.evaluate(`(${readCutList})()`));
    assert.equal(lines.length, 52 + remnants, `${what} should list every piece and remnant at ${width} pixels`);
    for (const [mark, hidden] of lines) {
      assert.deepEqual(hidden, [], `${what} hides ${mark}'s ${hidden.join(", ")} at ${width} pixels`);
    }

    const broken = await page.evaluate(`(${findBrokenWords})()`);
    assert.deepEqual(broken, [], `${what} breaks ${[...new Set(broken)].join(", ")} at ${width} pixels`);
  }
}

await withPage(async (page) => {
  await visitWithJob(page, job);
  await openFirstCard(page);
  await readAtEachWidth(page, "the layout");
  await reserveFor(page, "Ada");
  await openTicket(page, "Ada");
  await readAtEachWidth(page, "the ticket");

  // A piece is shown with its length across, so this one is a narrow strip.
  await visitWithJob(page, jobOf(1, () => ({ name: "Upstand behind the hob", length: 100, width: 1200 })));
  await page.click("[aria-label='Open Rosa Portogallo']:enabled");
  assert.deepEqual(await page.texts("dialog .details li"), ["A Upstand behind the hob"]);
  for (const width of [1440, 390]) {
    await page.resize(width, 900);
    const broken = await page.evaluate(`(${findBrokenWords})()`);
    assert.deepEqual(broken, [], `the upstand's name breaks ${broken.join(", ")} at ${width} pixels`);
  }
});
