#!/usr/bin/env node
// Wipes the built page's canvases and gives them back, as a browser does when its graphics restart.
// A page test has no step for that, so this drives Chromium itself.
import assert from "node:assert/strict";
import { spawn } from "node:child_process";
import { once } from "node:events";
import { mkdtempSync, readFile, rmSync } from "node:fs";
import { createServer } from "node:http";
import { tmpdir } from "node:os";
import { extname, join } from "node:path";

const fort = "8f300028000802000280008b3000c6".padStart(58, "0").padEnd(121, "0");
const forms = `waystone courtyard rampart tower gatehouse turret keep bailey well stables great_hall
  bastion windmill chapel stone_circle cloister herb_garden lighthouse moat wizards_tower tiltyard
  market orchard secret_garden palace forebuilding great_tower curtain_wall great_gatehouse postern`
  .split(/\s+/);

const types = { ".html": "text/html", ".js": "text/javascript", ".css": "text/css" };
const server = createServer((request, response) => {
  const path = request.url === "/" ? "/index.html" : request.url;
  readFile(join(process.env.SITE, path), (error, body) => {
    response.writeHead(error ? 404 : 200, { "content-type": types[extname(path)] ?? "" }).end(body);
  });
});
await once(server.listen(0, "127.0.0.1"), "listening");

// With less motion, the castle rises at once and its residents stand still.
const profile = mkdtempSync(join(tmpdir(), "castle-"));
const chromium = spawn(
  process.env.CHROME_PATH ?? process.env.CHROME ?? "chromium",
  [
    "--headless", "--no-sandbox", "--remote-debugging-pipe", `--user-data-dir=${profile}`,
    "--window-size=1280,800", "--force-prefers-reduced-motion",
  ],
  { stdio: ["ignore", "ignore", "ignore", "pipe", "pipe"], timeout: 240_000 },
);
const closed = once(chromium, "close");

const waiting = new Map();
let unread = "";
chromium.stdio[4].setEncoding("utf8").on("data", text => {
  const messages = (unread + text).split("\0");
  unread = messages.pop();
  for (const message of messages.map(it => JSON.parse(it))) {
    waiting.get(message.id ?? message.method)?.(message);
  }
});

async function next(key) {
  const message = await Promise.race([new Promise(resolve => waiting.set(key, resolve)), closed]);
  assert(message.result ?? message.params, message.error?.message ?? "Chromium has gone");
  return message.result;
}

let sent = 0;
function send(method, params, sessionId) {
  chromium.stdio[3].write(JSON.stringify({ id: ++sent, method, params, sessionId }) + "\0");
  return next(sent);
}

const { targetId } = await send("Target.createTarget", { url: "about:blank" });
const { sessionId } = await send("Target.attachToTarget", { targetId, flatten: true });
await send("Page.enable", {}, sessionId);

async function inPage(work, ...values) {
  const expression = `(${work})(...${JSON.stringify(values)})`;
  const options = { expression, awaitPromise: true, returnByValue: true };
  const { result, exceptionDetails } = await send("Runtime.evaluate", options, sessionId);
  assert(!exceptionDetails, result.description);
  return result.value;
}

async function load() {
  const url = `http://127.0.0.1:${server.address().port}/`;
  await Promise.all([next("Page.loadEventFired"), send("Page.navigate", { url }, sessionId)]);
  await inPage(async () => {
    while (!document.querySelector("canvas")) await new Promise(requestAnimationFrame);
  });
}

// What each canvas shows once a few frames have passed. Counting frames suits a slow machine too.
function pictures() {
  return inPage(async () => {
    for (let frame = 0; frame < 5; frame++) await new Promise(requestAnimationFrame);
    return [...document.querySelectorAll("canvas")].map(canvas => ({
      name: canvas.id || canvas.ariaLabel,
      image: canvas.toDataURL(),
    }));
  });
}

async function restartGraphics() {
  await inPage(async () => {
    const canvases = [...document.querySelectorAll("canvas")];
    for (const canvas of canvases) canvas.dispatchEvent(new Event("contextlost"));
    await new Promise(requestAnimationFrame);
    for (const canvas of canvases) {
      canvas.getContext("2d").reset();
      canvas.dispatchEvent(new Event("contextrestored"));
    }
  });
}

async function expectPicturesBack(count) {
  const before = await pictures();
  assert.equal(new Set(before.map(it => it.image)).size, count);
  await restartGraphics();
  const after = await pictures();
  const lost = before.filter((it, i) => it.image !== after[i].image).map(it => it.name);
  assert.deepEqual(lost, [], `These pictures didn't come back: ${lost.join("; ")}`);
}

try {
  await load();
  await inPage(
    (code, names) => {
      localStorage.setItem("stones", JSON.stringify(code));
      localStorage.setItem("discoveries", JSON.stringify({ names }));
    },
    fort,
    forms,
  );
  await load();
  assert.equal(await inPage(() => document.querySelector("h2").textContent), "Hartcombe Fort");

  // Whatever canvases there are, on each of the guidebook's pages, come back time after time.
  for (const [section, count] of [[1, 2 + forms.length], [2, 2], [0, 2]]) {
    await inPage(i => document.querySelectorAll("[role=tab]")[i].click(), section);
    await expectPicturesBack(count);
    await expectPicturesBack(count);
  }
} finally {
  chromium.kill();
  await closed;
  server.close();
  rmSync(profile, { recursive: true, force: true, maxRetries: 5 });
}
