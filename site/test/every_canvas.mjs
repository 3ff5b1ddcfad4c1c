#!/usr/bin/env node
// Whatever canvases the page has, each shows after a graphics reset just what it did before.
import { expectSoon, onTheGpu, sleep, withSite } from "./chromium.mjs";

// A checksum of each canvas's pixels, which is 0 if it's blank.
function pictures(tab) {
  return tab.run(() => {
    return [...document.querySelectorAll("canvas")].map(canvas => {
      const { width, height } = canvas;
      const pen = new OffscreenCanvas(width, height).getContext("2d", { willReadFrequently: true });
      pen.drawImage(canvas, 0, 0);
      const pixels = new Int32Array(pen.getImageData(0, 0, width, height).data.buffer);
      return pixels.reduce((sum, pixel) => (Math.imul(sum, 31) + pixel) | 0, 0);
    });
  });
}

// The pictures, once each has been painted and none is moving.
async function settled(tab) {
  let latest = [];
  await expectSoon("the page settles", async () => {
    const before = latest;
    await sleep(1500);
    latest = await pictures(tab);
    return `${latest}` === `${before}` && !latest.includes(0);
  }, true);
  return latest;
}

const games = {
  "in play": tab => tab.pressAt(5, 4, "1"),
  async solved(tab) {
    await tab.pressAt(5, 4, "1");
    await tab.pressAt(6, 6, "1");

    // This skips the replay of its history.
    await tab.visit("/?lawn=garden-17");
    await expectSoon("the win", () => tab.texts(".findings h3"), ["That’s how it happened"]);
  },
};

// Each has its own browser, since Chromium gives up on a GPU that has crashed three times.
for (const [name, play] of Object.entries(games)) {
  await withSite(async start => {
    const browser = start(...onTheGpu);
    const tab = await browser.open("/?lawn=garden-17");
    await play(tab);
    const before = await settled(tab);
    for (const reset of [1, 2]) {
      await browser.resetGraphics(tab);
      await expectSoon(`${name}, after reset ${reset}`, () => pictures(tab), before);
    }
  });
}
