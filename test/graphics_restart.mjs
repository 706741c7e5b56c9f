#!/usr/bin/env node
// Restarts Chromium's graphics under the built page, which wipes its canvases, and expects each
// picture on each screen to come back by itself. A page test has no step for that.
import assert from "node:assert/strict";
import { spawn } from "node:child_process";
import { once } from "node:events";
import { mkdtempSync, readFileSync, rmSync } from "node:fs";
import { createServer } from "node:http";
import { tmpdir } from "node:os";
import { join } from "node:path";
import { setTimeout as sleep } from "node:timers/promises";

const server = createServer((request, response) => {
  const path = request.url;
  const is_script = path.endsWith(".js");
  response.setHeader("content-type", is_script ? "text/javascript" : "text/html");
  response.end(readFileSync(join(process.env.SITE, is_script ? path : "index.html")));
}).listen(0, "127.0.0.1");
await once(server, "listening");

// Chromium keeps its sandbox unless Stet's own page tests do without it, as root's have to. Stet
// sets this for its scripts when it's given the same variable, or --no-browser-sandbox.
const sandbox_flags = process.env.STET_NO_BROWSER_SANDBOX == "1" ? ["--no-sandbox"] : [];

// Only canvases on a GPU can be lost, so Chromium is given one that's drawn in software.
const profile = mkdtempSync(join(tmpdir(), "graphics-restart-"));
const chromium = spawn(process.env.CHROME_PATH ?? "chromium", [
  "--headless", ...sandbox_flags, "--remote-debugging-pipe", `--user-data-dir=${profile}`,
  "--window-size=1280,900", "--force-prefers-reduced-motion",
  "--enable-gpu", "--use-gl=angle", "--use-angle=swiftshader", "--enable-unsafe-swiftshader",
  "--enable-gpu-rasterization", "--ignore-gpu-blocklist", "--disable-gpu-process-crash-limit",
], { stdio: ["ignore", "ignore", "ignore", "pipe", "pipe"], timeout: 540_000 });
const closed = once(chromium, "close");

const waiting = [];
let unread = "", sessionId;
chromium.stdio[4].setEncoding("utf8").on("data", text => {
  const messages = (unread + text).split("\0");
  unread = messages.pop();
  for (const message of messages.map(it => JSON.parse(it))) waiting[message.id]?.(message);
});

async function send(method, params = {}) {
  const reply = await new Promise(resolve => {
    const id = waiting.push(resolve) - 1;
    const message = { id, method, params, sessionId: method.startsWith("Browser.") ? undefined : sessionId };
    chromium.stdio[3].write(JSON.stringify(message) + "\0");
  });
  assert.ifError(reply.error ?? reply.result.exceptionDetails);
  return reply.result;
}

async function in_page(code, ...values) {
  const expression = `(${code})(...${JSON.stringify(values)})`;
  const reply = await send("Runtime.evaluate", { expression, awaitPromise: true, returnByValue: true });
  return reply.result.value;
}

// Tries a check until it passes, for up to a minute.
async function eventually(check) {
  for (const deadline = Date.now() + 60_000; ; await sleep(100)) {
    try { return await check(); } catch (failure) { if (Date.now() > deadline) throw failure; }
  }
}

async function press(...names) {
  for (const name of names) {
    await eventually(() => in_page(name => {
      [...document.querySelectorAll("button:enabled")]
        .find(it => (it.ariaLabel ?? it.textContent) == name)
        .click();
    }, name));
  }
}

function ride(...places) { return press(...places.map(place => `Ride to the ${place}`)); }

// This runs in the page, since the pictures are too large to send back.
function add_helpers() {
  const kept = {};

  // Each canvas is read against magenta, which no picture has.
  async function look() {
    await new Promise(done => requestAnimationFrame(() => requestAnimationFrame(done)));
    const pictures = [...document.querySelectorAll("canvas")].map(canvas => {
      const { width, height } = canvas;
      const pen = new OffscreenCanvas(width, height).getContext("2d", { willReadFrequently: true });
      pen.fillStyle = "magenta";
      pen.fillRect(0, 0, width, height);
      pen.drawImage(canvas, 0, 0);
      return { name: canvas.id || canvas.className, bytes: pen.getImageData(0, 0, width, height).data };
    });

    return { words: document.body.innerText, pictures };
  }

  window.keep_screen = async name => (kept[name] = await look()).words;

  // The GPU doesn't smooth an edge alike each time that it paints it. It has been 33 levels out.
  function is_alike(one, other) {
    for (let i = 0; i < one.length; i++) if (Math.abs(one[i] - other[i]) >= 64) return false;
    return one.length == other.length;
  }

  window.changes_since = async name => {
    const [before, now] = [kept[name], await look()];
    if (now.words != before.words || now.pictures.length != before.pictures.length) return ["page"];
    return now.pictures.filter((it, i) => !is_alike(it.bytes, before.pictures[i].bytes)).map(it => it.name);
  };
}

async function expect_screen(words) {
  const changed = await in_page(name => changes_since(name), words);
  assert(changed.length == 0, `At "${words}", these aren't as they were: ${changed.join(", ")}.`);
}

// Waits for the page to show these words and stop changing, and keeps how it looks.
function settle(words) {
  return eventually(async () => {
    const shown = await in_page(name => keep_screen(name), words);
    assert(shown.includes(words), `The page should show "${words}".`);
    await expect_screen(words);
  });
}

async function restart_graphics() {
  await in_page(() => {
    window.is_lost = false;
    addEventListener("contextlost", () => { window.is_lost = true; }, { capture: true, once: true });
  });

  await send("Browser.crashGpuProcess");
  await eventually(async () => assert(await in_page(() => is_lost), "No canvas was lost."));
}

async function survives_restart(words) {
  await settle(words);
  await restart_graphics();
  await eventually(() => expect_screen(words));
}

try {
  const url = `http://127.0.0.1:${server.address().port}/?week=1`;
  const { targetId } = await send("Target.createTarget", { url });
  ({ sessionId } = await send("Target.attachToTarget", { targetId, flatten: true }));

  await ride("bakery");
  await in_page(add_helpers);
  await press("Take the stale buns");
  await ride("green");
  await survives_restart("11:00 at the green");
  await ride("mill");
  await press("Take the planks");
  await survives_restart("Carrying the stale buns and the planks");
  await press("Take the planks");
  await ride("barn", "mill", "green", "cottage");
  await press("Stay in for supper");
  await survives_restart("what did you carry today?");

  await press("Sit down");
  for (const heading of ["The treads", "The depth", "The crossing", "So: the stale buns"]) {
    await survives_restart(heading);
    await press("Go on, Aunt");
  }

  // Whatever is painted while the browser can't draw has to appear once it can.
  await survives_restart("My theory");
  await press("Back");
  await settle("So: the stale buns");
  await restart_graphics();
  await press("Go on, Aunt");
  await eventually(() => expect_screen("My theory"));

  await press("Go to bed");
  for (let day = 1; day < 5; day++) {
    await press("Stay in for supper", "Sit down", "Skip to her theory", "Go to bed");
  }

  await survives_restart("Not quite a party");
} finally {
  send("Browser.close");
  await closed;
  server.close();
  await eventually(() => rmSync(profile, { recursive: true }));
}
