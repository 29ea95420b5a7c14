// Serves the built site and drives Chromium, for the scripts beside this file.
import assert from "node:assert/strict";
import { spawn } from "node:child_process";
import { once } from "node:events";
import { mkdtemp, readFile, rm } from "node:fs/promises";
import { createServer } from "node:http";
import { tmpdir } from "node:os";
import { extname, join } from "node:path";
import { setTimeout as sleep } from "node:timers/promises";
import * as page from "./page.mjs";

const pageHelpers = Object.values(page).join("\n");
const types = { ".html": "text/html", ".js": "text/javascript", ".css": "text/css", ".svg": "image/svg+xml" };

// Gives `use` the site and a way to launch Chromium. Each launch has the same profile, as on one device.
export async function withDevice(use) {
  const site = { folder: process.env.SITE, base: "", hasSignal: true };
  const server = createServer(async (request, response) => {
    if (!site.hasSignal) return request.socket.destroy();
    const path = new URL(request.url, site.url).pathname.replace(/\/$/, "/index.html");
    const file = join(site.folder, path.slice(site.base.length));
    const body = path.startsWith(site.base) ? await readFile(file).catch(() => null) : null;
    response.writeHead(body ? 200 : 404, { "content-type": types[extname(path)] ?? "text/plain" }).end(body);
  }).listen(0, "127.0.0.1");
  await once(server, "listening");
  site.url = `http://127.0.0.1:${server.address().port}`;

  const profile = await mkdtemp(join(tmpdir(), "traverse-"));
  const browsers = [];
  try {
    await use(site, () => browsers[browsers.push(launch(site, profile)) - 1]);
  } finally {
    for (const browser of browsers) await browser.kill();
    server.close();
    await rm(profile, { recursive: true, force: true, maxRetries: 10 });
  }
}

function launch(site, profile) {
  const flags = ["--headless", "--remote-debugging-pipe", `--user-data-dir=${profile}`];
  if (process.getuid?.() === 0) flags.push("--no-sandbox"); // Chromium has no sandbox for root.
  const chromium = spawn(process.env.CHROME_PATH || "chromium", flags, {
    stdio: ["ignore", "ignore", "ignore", "pipe", "pipe"],
    detached: true, // Its processes are then a group, which can be killed at once.
    timeout: 300_000,
  });
  const exited = once(chromium, "exit");

  // DevTools' messages are JSON, each ended by a zero byte.
  const waiting = [];
  let unread = "";
  chromium.stdio[4].setEncoding("utf8").on("data", (chunk) => {
    const messages = (unread + chunk).split("\0");
    unread = messages.pop();
    for (const message of messages.map((text) => JSON.parse(text))) waiting[message.id]?.(message);
  });

  async function send(method, params, sessionId) {
    const reply = new Promise((resolve) => waiting.push(resolve));
    chromium.stdio[3].write(JSON.stringify({ id: waiting.length - 1, method, params, sessionId }) + "\0");
    const { result, error } = await Promise.race([reply, exited]);
    assert(result && !result.exceptionDetails, `${method} failed: ${JSON.stringify(error ?? result)}`);
    return result;
  }

  return {
    async openTab() {
      const { targetId } = await send("Target.createTarget", { url: "about:blank" });
      const { sessionId } = await send("Target.attachToTarget", { targetId, flatten: true });
      return tabOf(site, (method, params) => send(method, params, sessionId));
    },
    async kill() {
      if (chromium.exitCode === null && chromium.signalCode === null) process.kill(-chromium.pid, "SIGKILL");
      await exited;
    },
  };
}

function tabOf(site, send) {
  async function run(code, ...values) {
    const expression = `(() => { ${pageHelpers}; return (${code})(...${JSON.stringify(values)}); })()`;
    return (await send("Runtime.evaluate", { expression, awaitPromise: true, returnByValue: true })).result.value;
  }

  async function visit(address, awaited = "#stations") {
    const { errorText } = await send("Page.navigate", { url: site.url + site.base + address });
    assert(!errorText, `${address} didn't open: ${errorText}`);
    await until(() => run((selector) => document.querySelector(selector) !== null, awaited), `${address} is drawn`);
  }

  return { send, run, visit };
}

export async function until(condition, what) {
  const deadline = Date.now() + 30_000;
  while (!(await condition())) {
    assert(Date.now() < deadline, `gave up waiting until ${what}`);
    await sleep(50);
  }
}
