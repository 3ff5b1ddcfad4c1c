#!/usr/bin/env node
// The lawn comes back by itself after the browser resets its graphics.
import { expectSoon, onTheGpu, withSite } from "./chromium.mjs";
import { picture } from "./picture.mjs";

// Garden 17's, as row and cell.
const stones = [[3, 2], [4, 3], [4, 4], [5, 3]];

// Whether each of them is painted gray. Reading a canvas itself would take it off the GPU, so this
// reads a copy.
async function arePaved(tab) {
  const middles = await Promise.all(stones.map(([row, cell]) => tab.middleOf(row, cell)));
  return tab.run((points, { width, height }) => {
    const pen = new OffscreenCanvas(width, height).getContext("2d", { willReadFrequently: true });
    pen.drawImage(document.querySelector("#turf"), 0, 0, width, height);
    return points.map(({ x, y }) => {
      const [red, green, blue] = pen.getImageData(x, y, 1, 1).data;
      return red > 90 && blue > green;
    });
  }, middles, picture);
}

await withSite(async start => {
  const browser = start(...onTheGpu);
  const tab = await browser.open("/?lawn=garden-17");
  const allPaved = stones.map(() => true);
  await tab.pressAt(5, 4, "1");
  await expectSoon("the stones", () => arePaved(tab), allPaved);

  await browser.resetGraphics(tab);
  await expectSoon("the stones after a reset", () => arePaved(tab), allPaved);
  await expectSoon("the game", () => tab.texts(".tallies dd"), ["1 of 2", "11 of 21"]);
  await tab.click("Undo");
  await expectSoon("after Undo", () => tab.texts(".tallies dd"), ["0 of 2", "7 of 21"]);
});
