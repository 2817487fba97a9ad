// Serves the built site on the loopback address, and drives Chromium through its debugging pipe.
import { spawn } from "node:child_process";
import { once } from "node:events";
import { mkdtempSync, readFileSync, writeFileSync } from "node:fs";
import { rm } from "node:fs/promises";
import { createServer } from "node:http";
import { tmpdir } from "node:os";
import { extname, join } from "node:path";

const types = { ".html": "text/html", ".js": "text/javascript", ".css": "text/css" };

function serveFile(request, response) {
  const path = new URL(request.url, "http://site").pathname.replace(/\/$/, "/index.html");
  try {
    const body = readFileSync(join(process.env.SITE, path));
    response.writeHead(200, { "content-type": types[extname(path)] ?? "image/svg+xml" }).end(body);
  } catch {
    response.writeHead(404).end();
  }
}

// Gives a function that sends one command, and fails it if Chromium has gone.
function connect(chromium) {
  const waiting = new Map();
  let unread = "", lastId = 0;
  const gone = new Promise((_, fail) => {
    chromium.on("error", fail).on("exit", () => fail(new Error("Chromium has stopped")));
  });
  chromium.stdio[3].on("error", () => {});
  chromium.stdio[4].on("error", () => {}).setEncoding("utf8").on("data", (chunk) => {
    const messages = (unread + chunk).split("\0");
    unread = messages.pop();
    for (const message of messages.map((text) => JSON.parse(text))) waiting.get(message.id)?.(message);
  });

  return async (method, params = {}, sessionId) => {
    const answer = new Promise((resolve) => waiting.set(++lastId, resolve));
    chromium.stdio[3].write(JSON.stringify({ id: lastId, method, params, sessionId }) + "\0");
    const { result, error } = await Promise.race([answer, gone]);
    if (error) throw new Error(`${method}: ${error.message}`);
    return result;
  };
}

async function openPage(sendToBrowser, address) {
  const { targetId } = await sendToBrowser("Target.createTarget", { url: "about:blank" });
  const { sessionId } = await sendToBrowser("Target.attachToTarget", { targetId, flatten: true });
  const send = (method, params) => sendToBrowser(method, params, sessionId);
  const evaluate = async (expression) =>
    (await send("Runtime.evaluate", { expression, returnByValue: true, awaitPromise: true })).result.value;

  // Waits for a target to match, and gives the code that lists its matches. A target is a selector,
  // or `{ selector, text }` for just the matches that have that text in them.
  async function find(target) {
    const { selector, text } = typeof target === "string" ? { selector: target, text: "" } : target;
    const matches = `[...document.querySelectorAll(${JSON.stringify(selector)})]
      .filter((it) => it.textContent.includes(${JSON.stringify(text)}))`;
    for (let tries = 0; tries < 1200; tries++) {
      // While a page is loading, there may be no document to ask.
      if (await evaluate(`${matches}.length`).catch(() => 0)) return matches;
      await new Promise((resolve) => setTimeout(resolve, 100));
    }
    throw new Error(`nothing matches ${JSON.stringify(target)}`);
  }

  // A person wouldn't print or drag while a dialog was still fading in.
  const finishAnimations = () => evaluate("document.getAnimations().forEach((it) => it.finish())");

  return {
    send,
    evaluate,
    finishAnimations,
    open: () => send("Page.navigate", { url: address }),
    // Opens the page afresh, with just these items in plain local storage. That's where an earlier
    // version saved, so the page reads each through its fallback, until it first saves its own.
    async visit(stored) {
      await send("Page.navigate", { url: `${address}/icon.svg` });
      await find("svg:root");
      await send("Storage.clearDataForOrigin", { origin: address, storageTypes: "all" });
      await evaluate(`localStorage.clear(); Object.assign(localStorage, ${JSON.stringify(stored)})`);
      await send("Page.navigate", { url: address });
    },
    resize: (width, height) =>
      send("Emulation.setDeviceMetricsOverride", { width, height, deviceScaleFactor: 1, mobile: false }),
    waitFor: async (target) => void (await find(target)),
    click: async (target) => evaluate(`${await find(target)}[0].click()`),
    middleOf: async (target) =>
      evaluate(`{
        const box = ${await find(target)}[0].getBoundingClientRect();
        ({ x: box.x + box.width / 2, y: box.y + box.height / 2 })
      }`),
    // These two are a real mouse's and keyboard's. They're sent at once, whether or not the page
    // has answered what came before, and give a promise of its answer.
    clickAt: (point, clickCount = 1) =>
      Promise.all(
        ["mousePressed", "mouseReleased"].map((type) =>
          send("Input.dispatchMouseEvent", { type, ...point, button: "left", clickCount }),
        ),
      ),
    press: (key, more = { text: key }) =>
      Promise.all(["keyDown", "keyUp"].map((type) => send("Input.dispatchKeyEvent", { type, key, ...more }))),
    texts: async (target) => evaluate(`${await find(target)}.map((it) => it.innerText)`),
    async type(target, text) {
      await evaluate(`${await find(target)}[0].focus()`);
      await send("Input.insertText", { text });
    },
    async pressWithShift(target, key) {
      await evaluate(`${await find(target)}[0].focus()`);
      for (const type of ["rawKeyDown", "keyUp"]) await send("Input.dispatchKeyEvent", { type, key, modifiers: 8 });
    },
    async print([paperWidth, paperHeight]) {
      await finishAnimations();
      return Buffer.from((await send("Page.printToPDF", { paperWidth, paperHeight })).data, "base64");
    },
  };
}

function launch(profile) {
  const flags = ["--headless", "--remote-debugging-pipe", `--user-data-dir=${profile}`];
  if (process.env.STET_NO_BROWSER_SANDBOX === "1") flags.push("--no-sandbox");

  // It gets a process group of its own, so that all of it can be killed at once.
  const chromium = spawn(process.env.CHROME_PATH ?? "chromium", flags, {
    stdio: ["ignore", "ignore", "ignore", "pipe", "pipe"],
    detached: true,
  });
  const closed = new Promise((resolve) => chromium.on("close", resolve));
  return { pid: chromium.pid, closed, send: connect(chromium) };
}

// `steps` gets a blank page, and a function that kills Chromium and gives a page in the next one.
export async function withPage(steps) {
  const server = createServer(serveFile).listen(0, "127.0.0.1");
  await once(server, "listening");
  const address = `http://127.0.0.1:${server.address().port}`;
  const profile = mkdtempSync(join(tmpdir(), "chromium-"));
  let browser = launch(profile);

  async function crash() {
    process.kill(-browser.pid, "SIGKILL");
    await browser.closed;
    browser = launch(profile);
    return openPage(browser.send, address);
  }

  try {
    const hasStarted = await browser.send("Browser.getVersion").then(() => true, () => false);
    if (hasStarted) {
      await steps(await openPage(browser.send, address), crash);
    } else {
      writeFileSync(process.env.SKIP_FILE, "Chromium is missing, or can't start its sandbox.");
    }
  } finally {
    // If it's killed, its other processes go on writing to the profile.
    await browser.send("Browser.close").catch(() => {});
    await browser.closed;
    server.close().closeAllConnections();
    await rm(profile, { recursive: true, maxRetries: 5 }).catch(() => console.log(`left ${profile}`));
  }
}
