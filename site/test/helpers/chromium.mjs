// Opens the built site in Chromium, and talks to it by its debugging protocol.
import assert from "node:assert/strict";
import { spawn } from "node:child_process";
import { once } from "node:events";
import { mkdtempSync, readFileSync, rmSync } from "node:fs";
import { createServer } from "node:http";
import { tmpdir } from "node:os";
import { extname, join } from "node:path";
import { setTimeout as sleep } from "node:timers/promises";
import { pageTools } from "./page.mjs";

async function serve(site) {
  const types = { ".html": "text/html", ".css": "text/css", ".js": "text/javascript", ".mjs": "text/javascript" };
  const server = createServer((request, response) => {
    const path = new URL(request.url, "http://127.0.0.1").pathname.replace(/\/$/, "/index.html");
    try {
      const body = readFileSync(join(site, path));
      response.writeHead(200, { "content-type": types[extname(path)] ?? "text/plain" }).end(body);
    } catch {
      response.writeHead(404).end();
    }
  });
  await once(server.listen(0, "127.0.0.1"), "listening");
  return server;
}

// Gives a function that sends Chromium a command, and waits for its result.
function connect(chromium) {
  const [commands, replies] = chromium.stdio.slice(3);
  const waiting = [];
  let unfinished = "";
  replies.setEncoding("utf8").on("data", (text) => {
    const messages = (unfinished + text).split("\0");
    unfinished = messages.pop();
    for (const reply of messages.map((it) => JSON.parse(it))) waiting[reply.id]?.(reply);
  });

  return async (method, params, sessionId) => {
    const reply = await new Promise((resolve) => {
      commands.write(JSON.stringify({ id: waiting.push(resolve) - 1, method, params, sessionId }) + "\0");
    });
    assert.ifError(reply.error);
    return reply.result;
  };
}

// Opens the address, and runs `read` in the page until it gives something other than null. It's
// passed the page's tools, and then `values`.
export async function readPage(address, read, ...values) {
  const server = await serve(process.env.SITE);
  server.unref();
  const profile = mkdtempSync(join(tmpdir(), "chromium-"));
  const flags = ["--headless", "--remote-debugging-pipe", `--user-data-dir=${profile}`];

  // Chromium can't have its sandbox as root. It only opens this project's page.
  if (process.getuid?.() === 0) flags.push("--no-sandbox");
  const chromium = spawn(process.env.CHROME_PATH ?? "chromium", flags, {
    stdio: ["ignore", "ignore", "pipe", "pipe", "pipe"],
    timeout: 120_000,
  });

  // Its helpers write to the profile too. They share its stderr, which closes when the last has gone.
  chromium.stderr.resume();
  const closed = once(chromium, "close");
  const send = connect(chromium);

  try {
    const { targetId } = await send("Target.createTarget", { url: "about:blank" });
    const { sessionId } = await send("Target.attachToTarget", { targetId, flatten: true });
    await send("Page.navigate", { url: `http://127.0.0.1:${server.address().port}/${address}` }, sessionId);
    const expression = `(${read})((${pageTools})(), ...${JSON.stringify(values)})`;
    let found = null;
    for (let tries = 0; !found; tries++) {
      assert.ok(tries < 600, "what was wanted never appeared");
      await sleep(100);
      const answer = await send("Runtime.evaluate", { expression, returnByValue: true, awaitPromise: true }, sessionId);
      found = answer.result.value;
    }

    return found;
  } finally {
    send("Browser.close");
    await closed;
    server.close();
    rmSync(profile, { recursive: true, force: true });
  }
}
