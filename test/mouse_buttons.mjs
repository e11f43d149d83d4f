#!/usr/bin/env node
// Drags the built page's cloth with the middle and right buttons. A test's tab has only the left.
import assert from "node:assert/strict";
import { click, quit } from "./support/chromium.mjs";
import { colorAt, drag, openWideWindow, strokeCount } from "./support/cloth.mjs";

const madder = [178, 58, 46];
const trail = [[100, 100], [130, 115], [160, 130]];

async function expectOnlyDotAt(spot, why) {
  const dyed = [];
  for (const place of [[0, 0], [60, 30], [120, 60], ...trail]) {
    if (String(await colorAt(place)) === String(madder)) dyed.push(place);
  }
  assert.deepEqual({ dyed, strokes: await strokeCount() }, { dyed: [spot], strokes: 1 }, why);
}

try {
  await openWideWindow();
  for (const control of ["Fresh cloth", "Straight"]) await click(control);
  await drag([[0, 0]]);
  await expectOnlyDotAt([0, 0], "the left button draws");
  await drag(trail, "middle");
  await expectOnlyDotAt([60, 30], "the middle button moves the cloth, and doesn't draw");
  await drag(trail, "right");
  await expectOnlyDotAt([60, 30], "the right button neither moves the cloth nor draws");
} finally {
  await quit();
}
