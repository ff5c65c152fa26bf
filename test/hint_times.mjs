#!/usr/bin/env node
// Times every hint in the built page, on the slowest tables that are known. A page test can't, since
// its clock is simulated. It counts the page's own processor time, so a busy machine doesn't matter.
import { spawn } from "node:child_process";
import { once } from "node:events";
import { existsSync, mkdtempSync, readFileSync, rmSync } from "node:fs";
import { createServer } from "node:http";
import { tmpdir } from "node:os";
import { join } from "node:path";

const longestHintMs = 1000;

// Each window's words, and the runs to lay in it. A run is tapped if it has numbers, or else typed.
const tables = [
  [
    "ballet bullet cutlet outlet fillet pallet mallet tablet piglet wallet",
    "L4 E5 T6;".repeat(6) +
      "P11 A2;L44 E5;E5 T6;E55 T61;U2 T3;I2 G3;A2 L3;F1 I2;L3 L44;U22 T3;A2 L3;M1 A2;A2 L3",
  ],
  ["rev reverse review reveal revise revive revolt revel revue revere", "R E V;".repeat(10)],
  [
    "strange stranger strict strait stray stroll strand struck string strong",
    "S1 T2 R3;".repeat(4) +
      "S11 T2 R3;S11 T2 R33;S11 T2 R33;N5 G6;N5 G6;C5 T26;T2 R83;O4 N5;N55 G6;A4 Y5;G6 E7",
  ],
];

const server = createServer((request, response) => {
  const path = join(process.env.SITE, request.url === "/" ? "index.html" : request.url);
  if (!existsSync(path)) return response.writeHead(404).end();
  response.setHeader("content-type", path.endsWith(".js") ? "text/javascript" : "text/html");
  response.end(readFileSync(path));
}).listen(0, "127.0.0.1");

const profile = mkdtempSync(join(tmpdir(), "panes-"));
const browser = spawn(
  process.env.CHROME_PATH ?? "chromium",
  ["--headless", "--no-sandbox", "--remote-debugging-pipe", `--user-data-dir=${profile}`],
  { stdio: ["ignore", "ignore", "ignore", "pipe", "pipe"], timeout: 180_000 },
);

// Chromium's debugging protocol is JSON, with a zero byte after each message.
const waiting = new Map();
let unread = "";
let sessionId;
browser.stdio[4].setEncoding("utf8").on("data", text => {
  const messages = (unread + text).split("\0");
  unread = messages.pop();
  for (const message of messages.map(JSON.parse)) waiting.get(message.id)?.(message);
});

const exit = once(browser, "exit");

async function send(method, params = {}) {
  const id = waiting.size + 1;
  browser.stdio[3].write(JSON.stringify({ id, sessionId, method, params }) + "\0");
  const reply = await Promise.race([new Promise(resolve => waiting.set(id, resolve)), exit]);
  if (!reply.result || reply.result.exceptionDetails) {
    throw new Error(`${method} failed or timed out: ${JSON.stringify(reply)}`);
  }

  return reply.result;
}

const find = selector => `document.querySelector(${JSON.stringify(selector)})`;

async function run(expression) {
  return (await send("Runtime.evaluate", { expression, awaitPromise: true })).result.value;
}

// Waits for the element, does something to it, and lets the page draw.
async function use(selector, action) {
  while (!(await run(`${find(selector)} != null`))) await new Promise(go => setTimeout(go, 50));
  await run(`(${action})(${find(selector)}); new Promise(requestAnimationFrame)`);
}

const click = selector => use(selector, "it => it.click()");
const fill = (selector, text) =>
  use(selector, `it => { it.value = "${text}"; it.dispatchEvent(new Event("input", { bubbles: true })) }`);
const press = key =>
  use("#table", `it => { it.focus(); it.dispatchEvent(new KeyboardEvent("keydown", { key: "${key}", bubbles: true })) }`);

async function lay([letter, across, down]) {
  if (!across) return press(letter);
  const numbers = down ? `${across} across ${down} down` : across;
  await click(`.loose[aria-label="${letter} ${numbers}"]`);
}

async function workMs() {
  const { metrics } = await send("Performance.getMetrics");
  return 1000 * metrics.find(metric => metric.name === "TaskDuration").value;
}

async function slowestHint(words, runs) {
  await click('[aria-label="Chapel"]');
  await use("dialog", `it => [...it.querySelectorAll("button")].find(b => b.textContent.includes("Make a window")).click()`);
  await fill("form input", "Alike");
  await fill("form textarea", words);
  await click("form .primary");
  for (const marks of runs.split(";").filter(Boolean)) {
    for (const mark of marks.split(" ")) await lay(mark);
    await press("Enter");
  }

  const times = [];
  while (!(await run(`${find(".sunlight")} != null`))) {
    const before = await workMs();
    await click(".tools .primary");
    times.push((await workMs()) - before);
  }

  if (times.length === 0) throw new Error("no hint was taken");
  return Math.max(...times);
}

try {
  const { targetId } = await send("Target.createTarget", { url: "about:blank" });
  ({ sessionId } = await send("Target.attachToTarget", { targetId, flatten: true }));
  await send("Page.navigate", { url: `http://127.0.0.1:${server.address().port}/` });
  await click(".begin");
  await send("Performance.enable", { timeDomain: "threadTicks" });
  for (const [words, runs] of tables) {
    const time = await slowestHint(words, runs);
    console.log(`${Math.round(time)} ms for the slowest hint in ${words}`);
    if (time > longestHintMs) process.exitCode = 1;
  }
} finally {
  browser.kill();
  await exit;
  server.close();
  rmSync(profile, { recursive: true, force: true, maxRetries: 5 });
}
