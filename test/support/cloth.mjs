// Steps and questions for the canvas on Draw. A position is in pixels from its middle.
import { openPage, send, until } from "./chromium.mjs";

const cloth = `document.querySelector("#cloth")`;
const buttonBits = { left: 1, right: 2, middle: 4 };

export async function openWideWindow() {
  await openPage();
  const size = { width: 1440, height: 900, deviceScaleFactor: 1, mobile: false };
  await send("Emulation.setDeviceMetricsOverride", size);
  await until(`document.querySelector(".verdict") !== null`);
}

// It's [red, green, blue]. Reading a pixel back waits for all the painting.
export async function colorAt([x, y]) {
  const { result } = await send("Runtime.evaluate", {
    awaitPromise: true,
    returnByValue: true,
    expression: `(async () => {
      for (const _ of [1, 2]) await new Promise(requestAnimationFrame);
      const [x, y] = [${cloth}.width / 2 + ${x}, ${cloth}.height / 2 + ${y}];
      return [...${cloth}.getContext("2d").getImageData(x, y, 1, 1).data.slice(0, 3)];
    })()`,
  });
  return result.value;
}

// It returns once the cloth has been painted.
export async function drag(trail, button = "left") {
  const box = await until(`${cloth}.getBoundingClientRect().toJSON()`);
  const mouse = (type, [x, y], buttons) => send("Input.dispatchMouseEvent", {
    type,
    x: box.x + box.width / 2 + x,
    y: box.y + box.height / 2 + y,
    button,
    buttons,
    clickCount: 1,
  });

  await mouse("mousePressed", trail[0], buttonBits[button]);
  for (const spot of trail.slice(1)) await mouse("mouseMoved", spot, buttonBits[button]);
  await mouse("mouseReleased", trail.at(-1), 0);
  await colorAt([0, 0]);
}

export const strokeCount = async () => Number((await until(`${cloth}.ariaLabel`)).match(/\d+/)[0]);
