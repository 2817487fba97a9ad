#!/usr/bin/env node
// The search's worker has a script of its own. If that can't be loaded, the page still finds its offers.
import assert from "node:assert/strict";
import { cpSync, mkdtempSync, readdirSync, rmSync } from "node:fs";
import { tmpdir } from "node:os";
import { join } from "node:path";
import { withPage } from "./support/chromium.mjs";

const site = mkdtempSync(join(tmpdir(), "site-"));
process.on("exit", () => rmSync(site, { recursive: true }));
cpSync(process.env.SITE, site, { recursive: true });
process.env.SITE = site;

await withPage(async (page) => {
  const readCards = async () => {
    await page.open();
    return page.texts(".offer");
  };

  const cards = await readCards();
  const scripts = readdirSync(site, { recursive: true }).filter((name) => name.includes("worker"));
  assert.notEqual(scripts.length, 0, "the site should have a worker's script");
  for (const name of scripts) rmSync(join(site, name));
  assert.deepEqual(await readCards(), cards);
});
