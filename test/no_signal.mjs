#!/usr/bin/env node
// Opens the built site with no network, which takes a service worker that a page test doesn't have.
import assert from "node:assert/strict";
import { execFileSync } from "node:child_process";
import { cp, mkdtemp, readFile, rm, writeFile } from "node:fs/promises";
import { tmpdir } from "node:os";
import { join } from "node:path";
import { setTimeout as sleep } from "node:timers/promises";
import { until, withDevice } from "./browser.mjs";
import { click, storeTraverse, textsOf } from "./page.mjs";
import { readRegister, threeStations } from "./register.mjs";

const hasWorker = async () => (await navigator.serviceWorker.getRegistration())?.active?.state === "activated";

// Builds the page again with another heading, and gives the folder that the site is in.
async function buildNewerVersion(project) {
  for (const part of ["package.stet", "saved", "site"]) {
    await cp(part, join(project, part), { recursive: true, filter: (path) => !/^site\/(tmp|dist)/.test(path) });
  }

  const view = join(project, "site/src/views/register.stet");
  await writeFile(view, (await readFile(view, "utf8")).replace("Outcrop Identification Register", "Newer Register"));
  execFileSync("stet", ["build"], { cwd: project, stdio: "pipe" });
  return join(project, "site/tmp/site");
}

async function tryWithNoSignal(site, launch, newerVersion) {
  const tab = await launch().openTab();
  await tab.visit("/");
  await tab.run(storeTraverse, threeStations);
  await until(() => tab.run(hasWorker), "the page has been kept");
  site.hasSignal = false;

  await tab.visit("/");
  const { open, advice } = await tab.run(readRegister);
  assert.deepEqual([open, advice], ["Station 3", "Sootwell Coal"]);
  await tab.run(click, "Next station");
  for (const address of ["/", "/index.html"]) {
    await tab.visit(address);
    assert.equal((await tab.run(readRegister)).stations, "1 2 3 4");
  }

  // Station 4 lists every unit.
  const sheets = await tab.run(() => [...document.querySelectorAll(".candidate a")].map((a) => [a.search, a.text]));
  assert.equal(sheets.length, 24);
  for (const [query, name] of sheets) {
    await tab.visit(`/${query}`, "article h1");
    assert.deepEqual(await tab.run(textsOf, "article h1"), [name]);
  }

  await tab.visit("/?page=log", ".finding");
  assert.match((await tab.run(textsOf, ".finding"))[1], /Lantern Shale by position/);

  // One visit with a signal brings a newer version, which is then the one that opens without.
  site.folder = newerVersion;
  for (const hasSignal of [true, false]) {
    site.hasSignal = hasSignal;
    await tab.visit("/");
    assert.deepEqual(await tab.run(textsOf, "h1"), ["Newer Register"]);
    assert.equal((await tab.run(readRegister)).stations, "1 2 3 4");
    if (hasSignal) await sleep(5000);
  }
}

const project = await mkdtemp(join(tmpdir(), "newer-"));
try {
  const newerVersion = await buildNewerVersion(project);
  for (const base of ["", "/field/register"]) {
    await withDevice((site, launch) => tryWithNoSignal(Object.assign(site, { base }), launch, newerVersion));
  }
} finally {
  await rm(project, { recursive: true, force: true });
}
