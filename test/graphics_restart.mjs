#!/usr/bin/env node
// Restarts Chromium's graphics under the built page, which wipes its canvases, and expects each
// picture on each screen to come back by itself. A page test has no step for that.
import assert from "node:assert/strict";
import { spawn } from "node:child_process";
import { createHash } from "node:crypto";
import { once } from "node:events";
import { mkdtempSync, readFileSync, rmSync } from "node:fs";
import { createServer } from "node:http";
import { tmpdir } from "node:os";
import { join } from "node:path";
import { setTimeout as sleep } from "node:timers/promises";

const server = createServer((request, response) => {
  const path = new URL(request.url, process.env.URL).pathname;
  const is_script = path.endsWith(".js");
  response.setHeader("content-type", is_script ? "text/javascript" : "text/html");
  response.end(readFileSync(join(process.env.SITE, is_script ? path : "index.html")));
}).listen(process.env.PORT, "127.0.0.1");

// Only canvases on a GPU can be lost, so Chromium is given one that's drawn in software.
const profile = mkdtempSync(join(tmpdir(), "graphics-restart-"));
const chromium = spawn(process.env.CHROME_PATH ?? "chromium", [
  "--headless", "--no-sandbox", "--remote-debugging-pipe", `--user-data-dir=${profile}`,
  "--window-size=1280,900", "--force-prefers-reduced-motion",
  "--enable-gpu", "--use-gl=angle", "--use-angle=swiftshader", "--enable-unsafe-swiftshader",
  "--enable-gpu-rasterization", "--ignore-gpu-blocklist", "--disable-gpu-process-crash-limit",
], { stdio: ["ignore", "ignore", "ignore", "pipe", "pipe"], timeout: 300_000 });

const waiting = [];
let unread = "", sessionId;
chromium.stdio[4].setEncoding("utf8").on("data", text => {
  const messages = (unread + text).split("\0");
  unread = messages.pop();
  for (const message of messages.map(it => JSON.parse(it))) waiting[message.id]?.(message);
});

async function send(method, params = {}) {
  const reply = await new Promise(resolve => {
    const id = waiting.push(resolve) - 1;
    const message = { id, method, params, sessionId: method.startsWith("Browser.") ? undefined : sessionId };
    chromium.stdio[3].write(JSON.stringify(message) + "\0");
  });
  assert.ifError(reply.error ?? reply.result.exceptionDetails);
  return reply.result;
}

async function in_page(code, ...values) {
  const expression = `(${code})(...${JSON.stringify(values)})`;
  const reply = await send("Runtime.evaluate", { expression, awaitPromise: true, returnByValue: true });
  return reply.result.value;
}

// Tries a check until it passes, for up to half a minute.
async function eventually(check) {
  for (const deadline = Date.now() + 30_000; ; await sleep(100)) {
    try { return await check(); } catch (failure) { if (Date.now() > deadline) throw failure; }
  }
}

async function press(...names) {
  for (const name of names) {
    await eventually(() => in_page(name => {
      [...document.querySelectorAll("button:enabled")]
        .find(it => (it.ariaLabel ?? it.textContent) == name)
        .click();
    }, name));
  }
}

function ride(...places) { return press(...places.map(place => `Ride to the ${place}`)); }

// The page's words, and a digest of every canvas that's in it, once two more frames have been drawn.
async function look() {
  const { words, pictures } = await in_page(async () => {
    await new Promise(done => requestAnimationFrame(() => requestAnimationFrame(done)));
    const canvases = [...document.querySelectorAll("canvas")];
    return {
      words: document.body.innerText,
      pictures: canvases.map(it => [it.id || it.className, it.toDataURL()]),
    };
  });

  const digest = pixels => createHash("sha1").update(pixels).digest("hex");
  return { words, pictures: pictures.map(([name, pixels]) => `${name}: ${digest(pixels)}`) };
}

// Waits for the page to show these words, and to stop changing.
function settle(words) {
  return eventually(async () => {
    const first = await look();
    assert(first.words.includes(words), `The page should show "${words}".`);
    assert.deepEqual(await look(), first);
    return first;
  });
}

async function restart_graphics() {
  await in_page(() => {
    window.is_lost = false;
    addEventListener("contextlost", () => { window.is_lost = true; }, { capture: true, once: true });
  });

  await send("Browser.crashGpuProcess");
  await eventually(async () => assert(await in_page(() => is_lost), "No canvas was lost."));
}

async function survives_restart(words) {
  const before = await settle(words);
  await restart_graphics();
  await eventually(async () => assert.deepEqual(await look(), before));
  return before;
}

try {
  const { targetId } = await send("Target.createTarget", { url: `${process.env.URL}/?week=1` });
  ({ sessionId } = await send("Target.attachToTarget", { targetId, flatten: true }));

  await ride("bakery");
  await press("Take the stale buns");
  await ride("green");
  await survives_restart("11:00 at the green");
  await ride("mill");
  await press("Take the planks");
  await survives_restart("Carrying the stale buns and the planks");
  await press("Take the planks");
  await ride("barn", "mill", "green", "cottage");
  await press("Stay in for supper");
  await survives_restart("what did you carry today?");

  await press("Sit down");
  for (const heading of ["The treads", "The depth", "The crossing", "So: the stale buns"]) {
    await survives_restart(heading);
    await press("Go on, Aunt");
  }

  // Whatever is painted while the browser can't draw has to appear once it can.
  const theory = await survives_restart("My theory");
  await press("Back");
  await settle("So: the stale buns");
  await restart_graphics();
  await press("Go on, Aunt");
  await eventually(async () => assert.deepEqual(await look(), theory));

  await press("Go to bed");
  for (let day = 1; day < 5; day++) {
    await press("Stay in for supper", "Sit down", "Skip to her theory", "Go to bed");
  }

  await survives_restart("Not quite a party");
} finally {
  chromium.kill();
  await once(chromium, "close");
  server.close();
  rmSync(profile, { recursive: true, force: true, maxRetries: 10 });
}
