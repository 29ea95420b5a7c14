#!/usr/bin/env node
// Opens 100 stations in the built site, for what a page test can't see: how long a choice or an insertion
// takes, and where the printed log's pages break.
import assert from "node:assert/strict";
import { withDevice } from "./browser.mjs";
import { click, nextFrame, storeTraverse, textsOf } from "./page.mjs";

// Few readings leave many units, which is the most work. The rows have several heights.
function largestTraverse() {
  const positions = ["directly_above", "directly_below", "somewhere_above", "somewhere_below", "same"];
  const stations = Array.from({ length: 100 }, (_, at) => ({
    number: ((at * 37) % 100) + 1, // These are 1 to 100, out of order.
    label: "Below the weir. ".repeat(at % 7),
    notes: { readings: ["gray", "barren", "no_pull"].slice(at % 3), surface: "weathered" },
    position: at === 0 ? "unknown" : positions[at % 5],
  }));
  return { stations, open_index: 50 };
}

async function timeEachChoice() {
  const times = [];
  for (const choice of document.querySelectorAll(".option input:not(:checked)")) {
    const start = performance.now();
    choice.click();
    await nextFrame();
    times.push(performance.now() - start);
  }
  return times.sort((a, b) => a - b);
}

// Makes room for one station, and inserts it.
async function timeInsertion() {
  click("Remove station");
  await nextFrame();
  const start = performance.now();
  click("Insert station");
  await nextFrame();
  return { time: performance.now() - start, heading: textsOf("#open-station")[0] };
}

// A tagged PDF has a tree of the page's elements, whose leaves say which page they're drawn on.
function pagesOfEachRow(pdf) {
  const objects = new Map([...pdf.matchAll(/(\d+) 0 obj\n(.*?)endobj/gs)].map(([, id, body]) => [id, body]));
  const pagesOf = (element) =>
    [...(element.split("/K ")[1] ?? "").matchAll(/(\/Pg )?(\d+) 0 R|\b\d+\b/g)].flatMap(([, isPage, id]) =>
      isPage ? [id] : id ? pagesOf(objects.get(id)) : (element.match(/\/Pg (\d+)/)?.[1] ?? []));
  return [...objects.values()].filter((body) => /\/S \/TR\b/.test(body)).map((row) => [...new Set(pagesOf(row))]);
}

await withDevice(async (site, launch) => {
  const tab = await launch().openTab();
  await tab.visit("/");
  await tab.run(storeTraverse, largestTraverse());

  await tab.visit("/?page=log", ".finding");
  const { data } = await tab.send("Page.printToPDF", { generateTaggedPDF: true });
  const rows = pagesOfEachRow(Buffer.from(data, "base64").toString("latin1")).slice(1); // The headings repeat.
  const pages = new Set(rows.flat()).size;
  console.log(`The log prints ${rows.length} rows on ${pages} pages.`);
  assert(rows.length === 100 && pages > 1);
  assert(rows.every((row) => row.length === 1), "a row is split between pages");

  await tab.visit("/", "#facet-position");
  const times = await tab.run(timeEachChoice);
  const typical = times[times.length >> 1];
  console.log(`A choice typically takes ${typical.toFixed()} ms, and at most ${times.at(-1).toFixed()}.`);
  assert(typical < 200, "a choice is slow to answer");

  const { time, heading } = await tab.run(timeInsertion);
  console.log(`Inserting the hundredth station takes ${time.toFixed()} ms.`);
  assert.equal(heading, "Station 101");
  assert(time < 1000, "an insertion is slow to answer");
});
