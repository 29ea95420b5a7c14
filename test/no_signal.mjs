#!/usr/bin/env node
// Opens the built site with no network, which takes a service worker that a page test doesn't have.
import assert from "node:assert/strict";
import { setTimeout as sleep } from "node:timers/promises";
import { withDevice } from "./browser.mjs";
import { click, readRegister, threeStations } from "./register.mjs";

const textsOf = (selector) => [...document.querySelectorAll(selector)].map((element) => element.textContent);

await withDevice(async (site, launch) => {
  const tab = await launch().openTab();
  await tab.visit("/");
  await tab.run((saved) => localStorage.setItem("traverse", saved), JSON.stringify(threeStations));
  await sleep(3000);
  site.hasSignal = false;

  await tab.visit("/");
  const { open, advice } = await tab.run(readRegister);
  assert.deepEqual([open, advice], ["Station 3", "Sootwell Coal"]);
  await tab.run(click, "Next station");
  await tab.visit("/");
  assert.equal((await tab.run(readRegister)).stations, "1 2 3 4");
  await tab.visit("/?page=log", ".finding");
  assert.match((await tab.run(textsOf, ".finding"))[1], /Lantern Shale by position/);
  await tab.visit("/?unit=Cs", "article h1");
  assert.deepEqual(await tab.run(textsOf, "article h1"), ["Lantern Shale"]);
});
