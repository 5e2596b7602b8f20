#!/usr/bin/env node
// Checks on the screen that each leg's arrow points from its From station at its To station. A page
// test can't see where one letter is drawn, so this asks Chromium.
import assert from "node:assert/strict";
import { spawn } from "node:child_process";
import { once } from "node:events";
import fs from "node:fs";
import http from "node:http";
import os from "node:os";
import path from "node:path";

// Hebrew, Arabic, Arabic digits, Thaana, a Hebrew ligature and Adlam, beside names that run left to
// right, and names that were pasted with invisible characters that set a direction.
const names = [
  "א", "ג", "كهف", "٣", "ދ", "\ufb4f", "\u{1e900}", "A", "1", "1.2", "洞", "א1", "2ג", "Bד", "(ה)",
  "C\u200f", "\u202eD", "ו\u2067", "\u2069ז",
];

// Each name is tried at each end of a leg to every other. The leg that's suspected is the last,
// which runs from the loop's third station to its first.
const loops = names.flatMap((to) => names.filter((it) => it !== to).map((from) => [to, "ב", from]));

// This runs in the page. It imports a loop, accepts its best suspect, and measures each arrow.
async function arrowsOf([a, b, c]) {
  const until = async (find) => {
    while (!find()) await new Promise((resolve) => setTimeout(resolve, 20));
    return find();
  };
  const all = (selector) => [...document.querySelectorAll(selector)];
  const button = (label) => all("button").find((it) => it.textContent.trim() === label);

  // Every letter before the arrow on its line has to be to its left, and every other to its right.
  const measure = (elements) =>
    elements.map((element) => {
      const letters = [];
      const walker = document.createTreeWalker(element, NodeFilter.SHOW_TEXT);
      for (let node; (node = walker.nextNode()); ) {
        for (const { 0: letter, index } of node.data.matchAll(/[^\s\p{Cf}]/gu)) {
          const range = new Range();
          range.setStart(node, index);
          range.setEnd(node, index + letter.length);
          letters.push({ letter, box: range.getBoundingClientRect() });
        }
      }
      const at = letters.findIndex(({ letter }) => letter === "→");
      const arrow = letters[at].box;
      const isRight = letters.every(
        ({ box }, i) => Math.abs(box.y - arrow.y) > 8 || i < at === box.x < arrow.x,
      );
      return { text: element.textContent.replace(/\p{Cf}/gu, ""), isRight };
    });

  (await until(() => button("Import"))).click();
  const field = await until(() => document.querySelector("textarea"));
  field.value = `${a},${b},10,000,0\n${b},${c},10,090,0\n${c},${a},14.14,045,0`;
  field.dispatchEvent(new InputEvent("input", { bubbles: true }));
  button("Use these legs").click();
  await until(() => document.querySelector(".suspects ins")?.textContent === "225");
  const found = {
    headline: measure(all(".verdict h2")),
    suspects: measure(all(".suspects .what small")),
    resurvey: measure(all(".resurvey .what strong")),
  };

  const toasts = all(".toast");
  button("Accept").click();
  const toast = await until(() => all(".toast").find((it) => !toasts.includes(it)));
  return { ...found, toast: measure([toast]) };
}

const types = { ".html": "text/html", ".css": "text/css", ".js": "text/javascript" };
const server = http.createServer((request, response) => {
  const file = path.join(process.env.SITE, request.url === "/" ? "index.html" : request.url);
  fs.readFile(file, (error, body) => {
    response.writeHead(error ? 404 : 200, { "content-type": types[path.extname(file)] ?? "" });
    response.end(body);
  });
});
await once(server.listen(0, "127.0.0.1"), "listening");

// Chromium's own sandbox can't start for root or in most containers, and it opens only this site.
const profile = fs.mkdtempSync(path.join(os.tmpdir(), "arrows-"));
const chromium = spawn(
  process.env.CHROME_PATH ?? process.env.CHROME ?? "chromium",
  ["--headless", "--no-sandbox", "--remote-debugging-pipe", `--user-data-dir=${profile}`],
  { stdio: ["ignore", "ignore", "ignore", "pipe", "pipe"], timeout: 480_000 },
);
const closed = once(chromium, "close");

// Sends one command, and waits for its answer or for the event that's named.
let unread = "";
chromium.stdio[4].setEncoding("utf8").on("data", (text) => {
  const messages = (unread + text).split("\0");
  unread = messages.pop();
  for (const reply of messages.map((it) => JSON.parse(it))) {
    chromium.emit(reply.method ?? "answer", reply);
  }
});
async function send(method, params, sessionId, event = "answer") {
  chromium.stdio[3].write(`${JSON.stringify({ id: 1, method, params, sessionId })}\0`);
  const [reply] = await Promise.race([once(chromium, event), closed]);
  assert(reply && !reply.error && !reply.result?.exceptionDetails, JSON.stringify(reply));
  return reply.result;
}

try {
  const { targetId } = await send("Target.createTarget", { url: "about:blank" });
  const { sessionId } = await send("Target.attachToTarget", { targetId, flatten: true });
  await send("Page.enable", {}, sessionId);
  const url = `http://127.0.0.1:${server.address().port}/`;
  await send("Page.navigate", { url }, sessionId, "Page.loadEventFired");

  for (const loop of loops) {
    const expression = `(${arrowsOf})(${JSON.stringify(loop)})`;
    const options = { expression, awaitPromise: true, returnByValue: true };
    const { result } = await send("Runtime.evaluate", options, sessionId);
    const leg = `${loop[2]} → ${loop[0]}`.replace(/\p{Cf}/gu, "");
    for (const [place, arrows] of Object.entries(result.value)) {
      assert(arrows[0].text.includes(leg), `${place} doesn't name ${leg}: ${arrows[0].text}`);
      for (const { text, isRight } of arrows) assert(isRight, `${place} is turned: ${text}`);
    }
  }
} finally {
  server.close();
  server.closeAllConnections();
  chromium.stdio[3].end();
  await closed;
  fs.rmSync(profile, { recursive: true, force: true, maxRetries: 5 });
}
