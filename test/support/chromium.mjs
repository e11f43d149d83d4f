// Serves the built page, and drives it in Chromium, for the scripts in the folder above.
import assert from "node:assert/strict";
import { spawn } from "node:child_process";
import { once } from "node:events";
import fs from "node:fs";
import http from "node:http";
import os from "node:os";
import path from "node:path";
import { setTimeout as sleep } from "node:timers/promises";

const { SITE, CHROME, CHROME_PATH, STET_NO_BROWSER_SANDBOX } = process.env;

const server = http.createServer((request, response) => {
  const file = path.join(SITE, request.url === "/" ? "index.html" : request.url);
  if (!fs.existsSync(file)) return response.writeHead(404).end();
  response.setHeader("content-type", file.endsWith(".js") ? "text/javascript" : "text/html");
  response.end(fs.readFileSync(file));
});
await once(server.listen(0, "127.0.0.1"), "listening");

const profile = fs.mkdtempSync(path.join(os.tmpdir(), "cotton-"));
const flags = ["--headless", "--remote-debugging-pipe", `--user-data-dir=${profile}`];
const chromium = spawn(
  CHROME ?? CHROME_PATH ?? "chromium",
  STET_NO_BROWSER_SANDBOX === "1" ? [...flags, "--no-sandbox"] : flags,
  { stdio: ["ignore", "ignore", "ignore", "pipe", "pipe"], timeout: 300_000 },
);
const exited = once(chromium, "exit");

let sessionId, unread = "";
const waiting = [];
chromium.stdio[4].setEncoding("utf8").on("data", (chunk) => {
  const messages = (unread + chunk).split("\0");
  unread = messages.pop();
  for (const message of messages.map((text) => JSON.parse(text))) waiting[message.id]?.(message);
});

export async function send(method, params) {
  chromium.stdio[3].write(JSON.stringify({ id: waiting.length, method, params, sessionId }) + "\0");
  const reply = await Promise.race([new Promise((resolve) => waiting.push(resolve)), exited]);
  assert(reply.result, `${method} gave ${JSON.stringify(reply)}`);
  return reply.result;
}

// Runs code in the page until it gives something.
export async function until(expression) {
  for (;; await sleep(50)) {
    const { result } = await send("Runtime.evaluate", { expression, returnByValue: true });
    if (result.value) return result.value;
  }
}

export const click = (label) => until(`[...document.querySelectorAll("button")]
  .filter((button) => [button.textContent, button.ariaLabel].includes("${label}"))
  .map((button) => button.click()).length`);

export const slide = (label, value) => until(`{
  const slider = document.querySelector("[aria-label=${label}]");
  slider.value = ${value};
  slider.dispatchEvent(new Event("input", { bubbles: true }));
}`);

export async function openPage() {
  const url = `http://127.0.0.1:${server.address().port}/`;
  const { targetId } = await send("Target.createTarget", { url });
  ({ sessionId } = await send("Target.attachToTarget", { targetId, flatten: true }));
}

export async function quit() {
  chromium.stdio[3].write(JSON.stringify({ id: waiting.length, method: "Browser.close" }) + "\0");
  await exited;
  server.close().closeAllConnections();
  fs.rmSync(profile, { recursive: true, force: true, maxRetries: 10 });
}
