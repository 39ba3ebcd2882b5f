#!/usr/bin/env node
// Drags a sign or an obstacle of a 50-sign course, where every finding's buttons are tried at each
// step. The cost is compared with a course that has nothing to mend, so that this holds on a
// machine of any speed. A shared machine's speed can halve within seconds, so the two drags take
// their steps in turns, each in its own browser.
import assert from "node:assert/strict";
import { withTab } from "./chromium.mjs";

// The tangle takes about twice as long, or four times among the largest obstacles. A whole check
// for each button would make that six, or fourteen.
const mostTimesSlower = 5;

const steps = 30;

const exercises = ["sit", "left_turn", "right_270", "bear_left", "spiral_right", "about_left"];

// The signs of a sound course, which goes to and fro in rows of nine.
function inRows(place) {
  const [row, step] = [Math.floor(place / 9), place % 9];
  const isEastward = row % 2 === 0;
  const turn = (step === 8) === isEastward ? "right_turn" : "left_turn";
  return {
    exercise: step % 8 === 0 ? turn : "sit",
    at: { x: 120 + 144 * (isEastward ? step : 8 - step), y: 120 + 168 * row },
    facing: step === 0 && row > 0 ? "north" : isEastward ? "west" : "east",
  };
}

function inTangle(place) {
  const at = { x: 300 + ((place * 757) % 1200), y: 300 + ((place * place * 211) % 1200) };
  return { exercise: exercises[place % exercises.length], at, facing: "south" };
}

// Twelve obstacles of one size. Each is this much farther from the corner than the last.
function obstacles([width, length], [east, south]) {
  return Array.from({ length: 12 }, (_, id) => {
    return { id, name: `Thing ${id}`, at: { x: id * east, y: id * south }, width, length };
  });
}

const halls = {
  pillars: obstacles([24, 24], [120, 84]),
  benches: obstacles([1400, 6], [0, 84]),
  walls: obstacles([6, 1800], [132, 0]),
  stages: obstacles([1700, 1700], [6, 6]),
};

function shelf(signAt, obstacles) {
  const signs = Array.from({ length: 52 }, (_, id) => ({ id, ...signAt(id) }));
  [signs[0].exercise, signs[51].exercise] = ["start", "finish"];
  const course = { name: "Long", ring: { width: 1800, length: 1800 }, signs, obstacles };
  return JSON.stringify({ courses: [course], open: 0 });
}

// Opens a course, and presses on a sign or an obstacle.
async function beginDrag(tab, signAt, obstacles = [], handle = ".spot", prepare = async () => {}) {
  const screen = { width: 1400, height: 950, deviceScaleFactor: 1, mobile: false };
  await tab.send("Emulation.setDeviceMetricsOverride", screen);
  await tab.evaluate(`localStorage.setItem("courses", '${shelf(signAt, obstacles)}')`);
  await tab.load();
  await prepare(tab);
  const saved = await tab.evaluate(`localStorage.getItem("courses")`);
  await tab.send("Performance.enable");
  const clock = async () =>
    (await tab.send("Performance.getMetrics")).metrics.find((it) => it.name === "ThreadTime").value;

  const buttons = await tab.evaluate(`document.querySelectorAll(".remedies button").length`);
  const spot = `document.querySelectorAll(".plan ${handle}")[${handle === ".spot" ? 49 : 5}]`;
  const box = await tab.evaluate(`${spot}.getBoundingClientRect().toJSON()`);
  async function mouse(type, step) {
    const [x, y] = [box.x + box.width / 2 + 5 * step, box.y + box.height / 2];
    await tab.send("Input.dispatchMouseEvent", { type, x, y, button: "left", clickCount: 1 });
    await tab.evaluate("new Promise(requestAnimationFrame)");
  }

  await mouse("mousePressed", 0);
  const began = await clock();

  // Returns the processor time for one step, in milliseconds, and how many buttons there were.
  async function end() {
    const ms = (((await clock()) - began) * 1000) / steps;
    await mouse("mouseReleased", steps);
    assert.notEqual(await tab.evaluate(`localStorage.getItem("courses")`), saved);
    return { ms, buttons };
  }

  return { move: (step) => mouse("mouseMoved", step), end };
}

// Times a drag in `tab` against one on the sound course in `soundTab`. Returns how many buttons
// the first had.
async function race(name, [soundTab, tab], ...course) {
  const drags = [await beginDrag(soundTab, inRows), await beginDrag(tab, ...course)];
  for (let step = 1; step <= steps; step++) {
    for (const drag of drags) await drag.move(step);
  }

  const [sound, { ms, buttons }] = [await drags[0].end(), await drags[1].end()];
  console.log(name, { ms: Math.round(ms), timesSlower: +(ms / sound.ms).toFixed(1), buttons });
  assert.equal(sound.buttons, 0);
  assert(ms < mostTimesSlower * sound.ms, `Dragging has become slow: ${name}.`);
  return buttons;
}

async function acceptAll(tab) {
  const count = await tab.evaluate(`(async () => {
    const next = () => document.querySelector(".findings > ul .answers > button");
    for (let presses = 0; next() && presses < 1000; presses++) {
      next().click();
      await new Promise(requestAnimationFrame);
    }
    return document.querySelector(".accepted summary").textContent;
  })()`);
  console.log(count);
  assert(parseInt(count) >= 50);
}

async function raceAll(tabs) {
  assert((await race("a tangle", tabs, inTangle)) >= 50);

  for (const [hall, things] of Object.entries(halls)) {
    await race(`rows among ${hall}`, tabs, inRows, things, ".name-tags text");
    await race(`a tangle among ${hall}`, tabs, inTangle, things);
  }

  await race("accepted findings", tabs, inTangle, halls.pillars, ".spot", acceptAll);
}

await withTab((soundTab) => withTab((tab) => raceAll([soundTab, tab])));
