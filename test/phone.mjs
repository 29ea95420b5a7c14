// A tab on an emulated touch phone, for the scripts beside this file.
import { setTimeout as sleep } from "node:timers/promises";
import { storeTraverse } from "./page.mjs";
import { readRegister } from "./register.mjs";

// This runs in the page, and gives a point that's `across` the way along a control.
async function pointOf(selector, text, { across = 0.5, scroll = "center" }) {
  const control = [...document.querySelectorAll(selector)].find((it) => it.textContent.startsWith(text));
  if (scroll) control.scrollIntoView({ block: scroll, behavior: "instant" });
  await Promise.all(document.getAnimations().map((animation) => animation.finished.catch(() => {})));
  await new Promise((resolve) => requestAnimationFrame(() => requestAnimationFrame(resolve)));
  const box = control.getBoundingClientRect();
  return { x: box.x + box.width * across, y: box.y + box.height / 2 };
}

// A tap's mouse events come a little after the finger lifts, and none come on a disabled button.
function followTaps() {
  let lifted = 0;
  let heard = 0;
  addEventListener("touchend", () => (lifted += 1), true);
  addEventListener("mousedown", () => (heard += 1), true);
  window.tapsHandled = async () => {
    for (let tries = 0; heard < lifted && tries < 100; tries++) await new Promise((go) => setTimeout(go, 20));
    heard = lifted;
    await new Promise((resolve) => requestIdleCallback(resolve));
  };
}

export async function openPhone(browser) {
  const tab = await browser.openTab();
  await tab.send("Page.enable");
  await tab.send("Page.addScriptToEvaluateOnNewDocument", { source: `(${followTaps})()` });
  await tab.send("Emulation.setTouchEmulationEnabled", { enabled: true });
  await tab.visit("/");

  const slow = (rate) => tab.send("Emulation.setCPUThrottlingRate", { rate });
  const find = (selector, text = "", options = {}) => tab.run(pointOf, selector, text, options);

  async function begin(traverse, height = 844) {
    await slow(1);
    await tab.send("Emulation.setDeviceMetricsOverride", { width: 390, height, deviceScaleFactor: 1, mobile: true });
    await tab.run((saved) => {
      for (const key of ["practice", "practice-notes", "kit"]) localStorage.removeItem(key);
      storeTraverse(saved);
      scrollTo({ top: 0, behavior: "instant" });
    }, traverse);
    await tab.visit("/");
  }

  // `at` is when the finger came down, which may be well before the page hears of it.
  function tap(point, at = Date.now()) {
    return Promise.all([
      tab.send("Input.dispatchTouchEvent", { type: "touchStart", touchPoints: [point], timestamp: at / 1000 }),
      tab.send("Input.dispatchTouchEvent", { type: "touchEnd", touchPoints: [], timestamp: (at + 1) / 1000 }),
    ]);
  }

  async function settled() {
    await tab.run(() => window.tapsHandled());
    return tab.run(readRegister);
  }

  // A deliberate press, which she makes once she has had time to see the page.
  async function press(...control) {
    const point = await find(...control);
    await sleep(600);
    await tap(point);
    return settled();
  }

  return { ...tab, slow, find, begin, tap, settled, press };
}
