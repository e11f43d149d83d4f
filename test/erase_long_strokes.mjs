#!/usr/bin/env node
// Times the eraser on the built page, painting included. A test's tab has no real clock.
import assert from "node:assert/strict";
import { setTimeout as sleep } from "node:timers/promises";
import { click, quit, slide } from "./support/chromium.mjs";
import { drag, openWideWindow, strokeCount } from "./support/cloth.mjs";

const limit = 5000;  // It's in milliseconds.
const times = (count, make) => Array.from({ length: count }, (_, i) => make(i));

// Positions are in pixels from the canvas's middle.
const zigzag = [[-500, -380], [500, -300], [-500, -100], [500, 100], [-500, 300], [500, 380]];
const oval = times(41, (i) => [500 * Math.cos(i * Math.PI / 20), 380 * Math.sin(i * Math.PI / 20)]
  .map(Math.round));
const swipe = times(21, (i) => [15 * i - 150, i]);

// It goes to and fro across the window, at heights that its seed picks. Each leg is about 2 meters.
const scribble = (legs, seed) => times(legs + 1, (i) => {
  seed = seed * 48271 % 2147483647;
  return [i % 2 === 0 ? -500 : 500, seed % 760 - 380];
});

// It draws on the sample, swipes, and then undoes both. It gives how many strokes the swipe left.
async function timeSwipe(name, tool, trail) {
  await click(tool);
  await drag(trail);
  await click("Eraser");
  const start = performance.now();
  await Promise.race([drag(swipe), sleep(2 * limit, null, { ref: false })]);
  const took = Math.round(performance.now() - start);
  console.log(`${name}: ${took} ms`);
  assert(took < limit, `after ${name}, a swipe took ${took} ms`);
  const left = await strokeCount();
  for (const _ of [1, 2]) await click("Undo");
  return left;
}

try {
  await openWideWindow();
  for (let step = 0; step < 7; step++) await click("Zoom out");
  assert.equal(await timeSwipe("a zigzag", "Brush", zigzag), 45);
  assert.equal(await timeSwipe("an oval", "Brush", oval), 41);

  // Whatever drew it, a stroke has the most copies in view at the smallest size.
  await slide("Size", 5);
  for (const [seed, tool] of ["Brush", "Shape", "Dots"].entries()) {
    for (const legs of [1, 16]) {
      const left = await timeSwipe(`${legs} × 2 m with ${tool}`, tool, scribble(legs, seed + 1));
      assert(left < 48, "the swipe takes something");
    }
  }
} finally {
  await quit();
}
