#!/usr/bin/env node
// Double taps on a slowed processor, which a page test can't emulate.
import assert from "node:assert/strict";
import { setTimeout as sleep } from "node:timers/promises";
import { withDevice } from "./browser.mjs";
import { openPhone } from "./phone.mjs";
import { threeStations } from "./register.mjs";

const asItWas = { stations: "1 2 3", open: "Station 3", ticked: "Fresh, Black, Plants" };

function expect(seen, expected) {
  for (const [part, it] of Object.entries(expected)) (it instanceof RegExp ? assert.match : assert.equal)(seen[part], it);
}

await withDevice(async (site, launch) => {
  const phone = await openPhone(launch());

  // On a fast machine, twelve times slower can still be quick enough to hide a fault.
  for (const rate of [12, 24]) {
    console.log(`Slowed ${rate} times.`);
    const tapBoth = async (first, second = first) => {
      await phone.slow(rate);
      const at = Date.now();
      await Promise.all([phone.tap(first, at), sleep(200).then(() => phone.tap(second, at + 200))]);
      return phone.settled();
    };
    const doubleTap = async (...control) => tapBoth(await phone.find(...control));

    await phone.begin(threeStations);
    expect(await doubleTap("button", "Remove station"), { stations: "1 2", notice: /^Station 3 removed/ });
    expect(await phone.press("button", "Undo"), asItWas);

    await phone.begin(threeStations);
    expect(await doubleTap("button", "Start over"), { ticked: "Fresh", units: 24 });
    expect(await phone.press("button", "Undo"), asItWas);

    await phone.begin(null);
    expect(await doubleTap(".outcome", "Blocky"), { ticked: "Fresh, Blocky", units: 11 });
    expect(await phone.press(".outcome", "Medium beds"), { ticked: "Fresh, Medium beds, Blocky" });

    await phone.begin(threeStations, 664);
    const asked = await doubleTap("button", "New traverse", { across: 0.9, scroll: null });
    expect(asked, { ...asItWas, question: /3 stations would go/ });

    await phone.begin(threeStations);
    expect(await doubleTap("button", "Next station"), { stations: "1 2 3 4 5" });
    expect(await doubleTap("button", "Insert station"), { stations: "1 2 3 4 7 6 5" });

    // A quick tap on the neighboring button is no double tap.
    const next = await phone.find("button", "Next station");
    const remove = await phone.find("button", "Remove station", { scroll: null });
    expect(await tapBoth(remove, next), { stations: "1 2 3 4 6 5 7", open: "Station 7" });
  }
});
