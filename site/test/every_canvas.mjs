#!/usr/bin/env node
// Whatever canvases the page has, each shows after a graphics reset just what it did before.
import { expectSoon, onTheGpu, sleep, withSite } from "./chromium.mjs";

// Chromium rounds a canvas's first painting differently from later ones, by up to 4 in 255.
const rounding = 8;

// The numbers of the canvases that are blank, or aren't as they were when their pixels were kept.
function amiss(tab, { keepsPixels = false } = {}) {
  return tab.run((rounding, keepsPixels) => {
    const now = [...document.querySelectorAll("canvas")].map(canvas => {
      const { width, height } = canvas;
      const pen = new OffscreenCanvas(width, height).getContext("2d", { willReadFrequently: true });

      // On black, so that a faint pixel's color counts only as much as it shows.
      pen.fillRect(0, 0, width, height);
      pen.drawImage(canvas, 0, 0);
      return pen.getImageData(0, 0, width, height).data;
    });
    const kept = window.keptPixels;
    if (keepsPixels) window.keptPixels = now;
    return [...now.keys()].filter(number => {
      return !kept
        || now[number].every((level, at) => level === 0 || at % 4 === 3)
        || now[number].some((level, at) => Math.abs(level - kept[number][at]) > rounding);
    });
  }, rounding, keepsPixels);
}

const games = {
  "in play": tab => tab.pressAt(5, 4, "1"),
  async solved(tab) {
    await tab.pressAt(5, 4, "1");
    await tab.pressAt(6, 6, "1");

    // This skips the replay of its history.
    await tab.visit("/?lawn=garden-17");
    await expectSoon("the win", () => tab.texts(".findings h3"), ["That’s how it happened"]);
  },
};

// Each has its own browser, since Chromium gives up on a GPU that has crashed three times.
for (const [name, play] of Object.entries(games)) {
  await withSite(async start => {
    const browser = start(...onTheGpu);
    const tab = await browser.open("/?lawn=garden-17");
    await play(tab);
    await expectSoon(
      "canvases that are still moving",
      () => sleep(1500).then(() => amiss(tab, { keepsPixels: true })),
      [],
    );
    for (const reset of [1, 2]) {
      await browser.resetGraphics(tab);
      await expectSoon(`${name}, after reset ${reset}`, () => amiss(tab), []);
    }
  });
}
