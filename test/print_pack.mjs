#!/usr/bin/env node
// Prints the built page to PDF in Chromium, and measures the pages. A test's tab has print styles,
// but isn't split into sheets of paper, and can't tell that a print window opened.
import assert from "node:assert/strict";
import { inflateSync } from "node:zlib";
import { click, openPage, quit, send, slide, until } from "./support/chromium.mjs";

const mm = 25.4 / 72;  // A PDF measures in points.
const papers = { A4: [210, 297], Letter: [215.9, 279.4] };
const cases = [["Half drop", 16, 6], ["Half drop", 28, 21], ["Mirrored", 18, 11], ["Rotated", 16, 6]];

async function showBlocks(repeat, size) {
  await click("Draw");
  await click(repeat);
  await slide("Size", size / 2);
  await click("Blocks");
  await until(`document.querySelector("#sheet-count") !== null`);
}

// Each page's size, and the rectangles that are drawn on it, in millimeters.
async function print([width, height]) {
  const { data } = await send("Page.printToPDF", {
    paperWidth: width / 25.4,
    paperHeight: height / 25.4,
    preferCSSPageSize: true,
  });
  const pdf = Buffer.from(data, "base64").toString("latin1");
  const pages = pdf.matchAll(/\/MediaBox \[0 0 (\S+) (\S+)\]\s*\/Contents (\d+)/g);
  return [...pages].map(([, wide, tall, contents]) => {
    const start = pdf.indexOf("stream\n", pdf.indexOf(`\n${contents} 0 obj`)) + "stream\n".length;
    const stream = Buffer.from(pdf.slice(start, pdf.indexOf("\nendstream", start)), "latin1");
    return { size: [wide * mm, tall * mm], boxes: boxesIn(inflateSync(stream).toString()) };
  });
}

function boxesIn(stream) {
  const boxes = [], matrices = [[mm, 0, 0, mm, 0, 0]];
  for (const words of stream.split("\n").map((line) => line.split(" "))) {
    const [command, n] = [words.pop(), words.map(Number)];
    const [a, b, c, d, e, f] = matrices.at(-1);
    const place = (x, y, w) => [a * x + c * y + e * w, b * x + d * y + f * w];
    if (command === "q") matrices.push(matrices.at(-1));
    if (command === "Q") matrices.pop();
    if (command === "cm") {
      matrices.splice(-1, 1, [0, 2, 4].flatMap((i) => place(n[i], n[i + 1], i === 4 ? 1 : 0)));
    }
    if (command === "re") {
      boxes.push({ middle: place(n[0] + n[2] / 2, n[1] + n[3] / 2, 1), size: place(n[2], n[3], 0) });
    }
  }
  return boxes;
}

const isNear = (size, wanted, slack) =>
  wanted.every((length, i) => Math.abs(Math.abs(size[i]) - length) < slack);

try {
  await openPage();
  for (const [repeat, size, count] of cases) {
    await showBlocks(repeat, size);
    for (const [name, paper] of Object.entries(papers)) {
      const [pages, about] = [await print(paper), `${repeat} at ${size} cm on ${name}`];
      assert.equal(pages.length, count, `${about} has ${pages.length} pages`);
      for (const [index, page] of pages.entries()) {
        assert(isNear(page.size, paper, 0.5), `${about}: the paper is upright`);
        if (index === 0) continue;
        const find = (wanted, slack) => page.boxes.find((box) => isNear(box.size, wanted, slack));
        assert(find([190, 230], 0.05) && find([100, 1.5], 0.05), `${about}: it's at real size`);

        // All that's on a template's sheet is clipped to this box.
        const sheet = find([197, 266], 0.3);
        for (const i of [0, 1]) {
          const room = Math.min(sheet.middle[i], page.size[i] - sheet.middle[i]);
          const clear = room - Math.abs(sheet.size[i]) / 2;
          assert(clear >= 6, `${about}: only ${clear} mm is clear`);
        }
      }
    }
  }

  // The button opens the print window once, when the pack is ready.
  await showBlocks("Half drop", 16);
  await until(`window.print = () => {
    (window.printed ??= []).push(document.querySelectorAll(".sheet").length);
  }; true`);
  await click("Carver's pack");
  assert.deepEqual(await until("window.printed"), [6]);
} finally {
  await quit();
}
