#!/usr/bin/env node
// Prints "Saturday novices" to PDF, with and without obstacles, and reads back what's on each page.
// A page test can't, since it isn't split into sheets of paper.
import assert from "node:assert/strict";
import zlib from "node:zlib";
import { withTab } from "./chromium.mjs";

const papers = { Letter: [8.5, 11], A4: [8.27, 11.69] };

// A PDF has no spaces where a line wraps, and may join two letters into one glyph.
const squeezed = (text) => text.normalize("NFKC").replace(/\s/g, "");

// The text of each page. This knows only as much of PDF as Chromium writes.
function pageTexts(pdf) {
  const object = (number) => pdf.slice(pdf.indexOf(`\n${number} 0 obj`));
  const entries = (number) => object(number).split(/stream\n|endobj/, 1)[0];
  const reference = (number, key) => entries(number).match(`/${key} (\\d+) 0 R`)[1];

  function stream(number) {
    const start = object(number).indexOf("stream\n") + "stream\n".length;
    const length = Number(entries(number).match(/\/Length (\d+)/)[1]);
    const bytes = Buffer.from(object(number).slice(start, start + length), "latin1");
    return zlib.inflateSync(bytes).toString("latin1");
  }

  // A font lists its glyphs' letters one at a time, or in ranges.
  function letters(font) {
    const table = stream(reference(font, "ToUnicode")).split("endcodespacerange")[1];
    const found = new Map();
    for (const [, first, last, hex] of table.matchAll(/<(\w+)> (?:<(\w+)> )?<(\w+)>/g)) {
      const [from, to] = [parseInt(first, 16), parseInt(last ?? first, 16)];
      const units = hex.match(/..../g).map((unit) => parseInt(unit, 16));
      for (let glyph = from; glyph <= to; glyph++) {
        found.set(glyph, String.fromCharCode(...units.map((unit) => unit + glyph - from)));
      }
    }

    return { found, digits: entries(font).includes("/Type0") ? /..../g : /../g };
  }

  return [...pdf.matchAll(/\n(\d+) 0 obj\n<<\/Type \/Page\n/g)].map(([, page]) => {
    const drawing = stream(reference(page, "Contents"));
    let text = "", font;
    for (const [, name, hex] of drawing.matchAll(/\/(\w+) [\d.]+ Tf|<(\w+)> Tj/g)) {
      if (name) font = letters(reference(page, name));
      else for (const glyph of hex.match(font.digits)) text += font.found.get(parseInt(glyph, 16));
    }

    return squeezed(text);
  });
}

async function print(tab, names) {
  const texts = (selector) =>
    tab.evaluate(`[...document.querySelectorAll("${selector}")].map((it) => it.textContent)`);

  const key = await texts(".key li");
  const directions = await texts(".setup td:nth-child(3)");
  assert.deepEqual([key.length, directions.length], [10, 12]);
  const map = ["NORTH", "SOUTH", ...names, ...(await texts(".paper .caption")), ...key];
  const list = ["Setting up Saturday novices", "Pace to its spot", ...directions];

  for (const [paper, [paperWidth, paperHeight]] of Object.entries(papers)) {
    const { data } = await tab.send("Page.printToPDF", { paperWidth, paperHeight });
    const pages = pageTexts(Buffer.from(data, "base64").toString("latin1"));
    assert.equal(pages.length, 2, `On ${paper}, it takes ${pages.length} pages.`);

    const on = (page, parts) => parts.filter((part) => pages[page - 1].includes(squeezed(part)));
    assert.deepEqual(on(1, map), map, `On ${paper}, page 1 lacks some of the map or its key.`);
    assert.deepEqual(on(1, list), [], `On ${paper}, page 1 has some of the setup list.`);
    assert.deepEqual(on(2, list), list, `On ${paper}, page 2 lacks some of the setup list.`);
  }

  return directions;
}

// The page saves nothing until there's a change.
async function stackChairsInEachCorner(tab) {
  for (const label of ["Mirror", "Undo"]) {
    await tab.evaluate(`document.querySelector("[aria-label=${label}]").click()`);
    await tab.evaluate("new Promise(requestAnimationFrame)");
  }

  const shelf = JSON.parse(await tab.evaluate(`localStorage.getItem("courses")`));
  const corners = [[576, 456], [0, 0], [576, 0], [0, 456]];
  shelf.courses[0].obstacles = corners.map(([x, y], id) => {
    return { id, name: "Chairs", at: { x, y }, width: 24, length: 24 };
  });
  await tab.evaluate(`localStorage.setItem("courses", '${JSON.stringify(shelf)}')`);
  await tab.load();
}

await withTab(async (tab) => {
  await print(tab, []);
  await stackChairsInEachCorner(tab);
  assert.equal((await print(tab, ["Chairs"]))[0], "Find it with the tape.");
});
