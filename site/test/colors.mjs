#!/usr/bin/env node
// Checks the colors of the built site's threads and moons. A page test can't read the color of
// anything but a canvas, so this asks Chromium itself, by its debugging protocol.
import assert from "node:assert/strict";
import { spawn } from "node:child_process";
import { once } from "node:events";
import { mkdtempSync, readFileSync, rmSync } from "node:fs";
import { createServer } from "node:http";
import { tmpdir } from "node:os";
import { extname, join } from "node:path";
import { setTimeout as sleep } from "node:timers/promises";

const fox = "?race=2027-fox-18-abandon.boar-swim-rescue.duck-push.boar-rescue.frog-ride.boar";
const reading = `${fox}#year1=1990&name1=Ana&year2=1989&name2=Bo%20%26%20Jo%20%232%20%3D%20100%25`;

// This runs in the page, and gives null until the reading is there.
function readColors() {
  if (document.readyState != "complete" || !document.querySelector(".moons")) return null;
  const all = (selector) => [...document.querySelectorAll(selector)];
  const keyed = (key) => [key.textContent, getComputedStyle(key, "::before").borderTopColor];
  return {
    legend: Object.fromEntries(all(".legend span").map(keyed)),
    threads: Object.fromEntries(all(".thread").map((it) => [it.dataset.pair, getComputedStyle(it).stroke])),
    moons: all(".moons circle").map((it) => getComputedStyle(it).fill),
  };
}

function check({ legend, threads, moons }) {
  const [coral, green, gold] = ["rgb(255, 149, 128)", "rgb(143, 220, 178)", "rgb(239, 185, 68)"];
  assert.deepEqual(legend, { "parted badly": coral, "parted as friends": green });
  assert.equal(threads["frog-boar"], legend["parted badly"], "the Frog and the Boar parted badly");
  assert.equal(threads["boar-fox"], legend["parted as friends"], "the Boar and the Fox parted as friends");
  assert.deepEqual(moons, [gold, gold, gold, gold, "none"], "four moons are filled, and the fifth is empty");
}

async function serve(site) {
  const types = { ".html": "text/html", ".css": "text/css", ".js": "text/javascript", ".mjs": "text/javascript" };
  const server = createServer((request, response) => {
    const path = new URL(request.url, "http://127.0.0.1").pathname.replace(/\/$/, "/index.html");
    try {
      const body = readFileSync(join(site, path));
      response.writeHead(200, { "content-type": types[extname(path)] ?? "text/plain" }).end(body);
    } catch {
      response.writeHead(404).end();
    }
  });
  await once(server.listen(0, "127.0.0.1"), "listening");
  return server;
}

// Gives a function that sends Chromium a command, and waits for its result.
function connect(chromium) {
  const [commands, replies] = chromium.stdio.slice(3);
  const waiting = [];
  let unfinished = "";
  replies.setEncoding("utf8").on("data", (text) => {
    const messages = (unfinished + text).split("\0");
    unfinished = messages.pop();
    for (const reply of messages.map((it) => JSON.parse(it))) waiting[reply.id]?.(reply);
  });

  return async (method, params, sessionId) => {
    const reply = await new Promise((resolve) => {
      commands.write(JSON.stringify({ id: waiting.push(resolve) - 1, method, params, sessionId }) + "\0");
    });
    assert.ifError(reply.error);
    return reply.result;
  };
}

const server = await serve(process.env.SITE);
server.unref();
const profile = mkdtempSync(join(tmpdir(), "colors-"));
const flags = ["--headless", "--remote-debugging-pipe", `--user-data-dir=${profile}`];

// Chromium can't have its sandbox as root. It only opens this project's page.
if (process.getuid?.() === 0) flags.push("--no-sandbox");
const chromium = spawn(process.env.CHROME_PATH ?? "chromium", flags, {
  stdio: ["ignore", "ignore", "pipe", "pipe", "pipe"],
  timeout: 120_000,
});

// Its helpers write to the profile too. They share its stderr, which closes when the last has gone.
chromium.stderr.resume();
const closed = once(chromium, "close");
const send = connect(chromium);

try {
  const { targetId } = await send("Target.createTarget", { url: "about:blank" });
  const { sessionId } = await send("Target.attachToTarget", { targetId, flatten: true });
  await send("Page.navigate", { url: `http://127.0.0.1:${server.address().port}/${reading}` }, sessionId);
  let colors = null;
  for (let tries = 0; !colors; tries++) {
    assert.ok(tries < 600, "the reading never appeared");
    await sleep(100);
    const answer = await send("Runtime.evaluate", { expression: `(${readColors})()`, returnByValue: true }, sessionId);
    colors = answer.result.value;
  }

  check(colors);
} finally {
  send("Browser.close");
  await closed;
  server.close();
  rmSync(profile, { recursive: true, force: true });
}
