#!/usr/bin/env node
// Kills Chromium five seconds after a change, which may be before it has written what the page saved.
import assert from "node:assert/strict";
import { setTimeout as sleep } from "node:timers/promises";
import { until, withDevice } from "./browser.mjs";
import { click } from "./page.mjs";
import { readRegister, station } from "./register.mjs";

await withDevice(async (site, launch) => {
  const browser = launch();
  const tab = await browser.openTab();
  await tab.visit("/");
  for (const number of [1, 2, 3, 4, 5]) {
    if (number > 1) await tab.run(click, "Next station");
    await tab.run(click, "Gray");
    await tab.run(click, "Platy");

    // Chromium writes the first changes after five seconds, and puts off the rest.
    if (number === 2) await sleep(7000);
  }

  await tab.run(() => {
    const select = document.querySelector("#stations select");
    select.value = "2";
    select.dispatchEvent(new Event("change", { bubbles: true }));
  });
  await tab.run(click, "Remove station");
  await sleep(5000);
  await browser.kill();

  const reopened = launch();
  for (const which of ["first", "second"]) {
    const tab = await reopened.openTab();
    await tab.visit("/");
    await until(async () => (await tab.run(readRegister)).stations === "1 3 4 5", `the ${which} tab has the stations`);
    assert.deepEqual(JSON.parse(await tab.run(() => localStorage.traverse)), {
      stations: [1, 3, 4, 5].map((number) => station(number, ["gray", "platy"])),
      open_index: 0,
    });
  }
});
