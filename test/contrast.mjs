#!/usr/bin/env node
// Checks that every choice shows when it's picked, in the high-contrast mode in which a browser
// drops the page's colors. A page test can't turn that on, so this drives Chromium on the built site.
import { spawn } from "node:child_process";
import { once } from "node:events";
import { mkdtempSync, readFile, rmSync } from "node:fs";
import { createServer } from "node:http";
import { tmpdir } from "node:os";
import { extname, join } from "node:path";
import { setTimeout as sleep } from "node:timers/promises";

const contentTypes = { ".html": "text/html", ".js": "text/javascript", ".css": "text/css" };

// Returns its address.
async function serveSite() {
  const server = createServer((request, response) => {
    const path = new URL(request.url, "http://localhost").pathname.replace(/\/$/, "/index.html");
    readFile(join(process.env.SITE, path), (error, body) => {
      response.writeHead(error ? 404 : 200, { "content-type": contentTypes[extname(path)] ?? "" });
      response.end(body);
    });
  });
  await once(server.listen(0, "127.0.0.1").unref(), "listening");
  return `http://127.0.0.1:${server.address().port}`;
}

// Chromium reads commands from one pipe and answers on another, each ended by a zero byte.
const profile = mkdtempSync(join(tmpdir(), "contrast-"));
const chromium = spawn(
  process.env.CHROME_PATH ?? "chromium",
  ["--headless", "--no-sandbox", "--remote-debugging-pipe", `--user-data-dir=${profile}`],
  { stdio: ["ignore", "ignore", "ignore", "pipe", "pipe"], timeout: 300_000 },
);
const replies = [];
let unread = "";
let sessionId;

chromium.stdio[4].setEncoding("utf8").on("data", (text) => {
  const messages = (unread + text).split("\0");
  unread = messages.pop();
  for (const message of messages.map((json) => JSON.parse(json))) replies[message.id]?.(message);
});

async function send(method, params = {}) {
  const { result, error } = await new Promise((resolve) => {
    const id = replies.push(resolve) - 1;
    chromium.stdio[3].write(`${JSON.stringify({ id, method, params, sessionId })}\0`);
  });
  if (error) throw new Error(`${method}: ${error.message}`);
  return result;
}

async function evaluate(expression) {
  const { result, exceptionDetails } = await send("Runtime.evaluate", { expression, returnByValue: true });
  if (exceptionDetails) throw new Error(`${expression}: ${result.description}`);
  return result.value;
}

async function waitFor(selector) {
  while (!(await evaluate(`document.querySelector("${selector}") !== null`))) await sleep(100);
}

async function openInHighContrast(url) {
  const { targetId } = await send("Target.createTarget", { url: "about:blank" });
  ({ sessionId } = await send("Target.attachToTarget", { targetId, flatten: true }));
  await send("Emulation.setDeviceMetricsOverride", { width: 1000, height: 800, deviceScaleFactor: 1, mobile: false });
  await send("Emulation.setEmulatedMedia", { features: [{ name: "forced-colors", value: "active" }] });
  await send("Page.navigate", { url });
}

// A click from a script brings no hover or focus ring, which could pass for the choice showing.
async function expectToShow(input) {
  const clip = await evaluate(`({ ...${input}.closest("label").getBoundingClientRect().toJSON(), scale: 1 })`);
  const before = await send("Page.captureScreenshot", { clip });
  await evaluate(`${input}.click()`);
  const after = await send("Page.captureScreenshot", { clip });
  if (before.data === after.data) {
    console.log(`${await evaluate(`${input}.ariaLabel ?? ${input}.role`)} looks the same once it's picked`);
    process.exitCode = 1;
  }
}

// The first may be picked already, so it's tried last.
async function expectEveryChoiceToShow() {
  const inputs = `document.querySelectorAll("input")`;
  const count = await evaluate(`${inputs}.length`);
  for (let i = 1; i <= count; i++) await expectToShow(`${inputs}[${i % count}]`);
}

try {
  await openInHighContrast(`${await serveSite()}/?day=monday&group=2`);
  await waitFor(".paces");
  await expectEveryChoiceToShow();
  await evaluate(`document.querySelector("[aria-label=Dash]").click()`);
  await evaluate(`document.querySelector(".main-action").click()`);
  await waitFor("#question");
  await expectEveryChoiceToShow();
} finally {
  chromium.kill();
  await once(chromium, "close");
  rmSync(profile, { recursive: true, force: true, maxRetries: 5 });
}
