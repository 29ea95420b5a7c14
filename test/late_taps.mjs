#!/usr/bin/env node
// Taps each kind of control twice, 200 ms apart, on a phone that's so slow that it only gets to the
// second tap much later. If another control has come under the finger, that tap must change nothing.
import assert from "node:assert/strict";
import { setTimeout as sleep } from "node:timers/promises";
import { isDeepStrictEqual } from "node:util";
import { withDevice } from "./browser.mjs";
import { textsOf } from "./page.mjs";
import { openPhone } from "./phone.mjs";
import { station, threeStations } from "./register.mjs";

const nothingFits = { stations: [station(1, ["black", "pebbly", "graptolites"])], open_index: 0 };

// Each has a traverse, the buttons and links that lead to a screen, and the controls to try there.
const screens = [
  [threeStations, [], ".masthead button, #stations .row > *, .noted-so-far button, #advice a, .candidate a"],
  [null, [], ".outcome:nth-child(odd), #facet-acid .option:last-child"],
  [nothingFits, [], ".recheck:last-child button"],
  [threeStations, ["Start over", "Insert station"], ".toast button"],
  [threeStations, ["New traverse"], "dialog button"],
  [threeStations, ["Try a practice outcrop"], "#practice header button"],
  [threeStations, ["Traverse log"], "main > nav .ghost:first-child:has(svg), tr:first-child .row-link"],
];

// This runs in the page.
const isUnderFingerStill = ({ x, y }) => {
  const before = window.underFinger;
  window.underFinger = document.elementFromPoint(x, y).closest("a, button, label");
  return before === window.underFinger;
};

await withDevice(async (site, launch) => {
  const phone = await openPhone(launch());
  const faults = [];
  let tried = 0;

  for (const [traverse, way, selector] of screens) {
    const open = async () => {
      await phone.begin(traverse);
      for (const button of way) await phone.press("a, button", button);
    };

    await open();
    const names = await phone.run(textsOf, selector);
    assert(names.length > 0, `nothing matches ${selector}`);
    for (const [i, name] of names.entries()) {
      if (i > 0) await open();
      const point = await phone.find(selector, name);
      if (way.length > 0) await sleep(600);
      await phone.run(isUnderFingerStill, point);
      const at = Date.now();
      await phone.tap(point, at);
      await sleep(600);
      const once = await phone.settled();
      if (await phone.run(isUnderFingerStill, point)) continue;

      await phone.tap({ x: point.x + 6, y: point.y - 4 }, at + 200);
      if (!isDeepStrictEqual(await phone.settled(), once)) faults.push(name);
      tried += 1;
    }
  }

  console.log(`${tried} controls gave way to another.`);
  assert(tried > 0);
  assert.deepEqual(faults, [], "a double tap on each of these acted twice");
});
