#!/usr/bin/env node
// Work outlasts a browser that's killed two seconds later.
import { expectSoon, sleep, withSite } from "./chromium.mjs";

const cells = [[1, 1], [1, 2], [1, 3], [2, 2], [2, 3], [3, 3], [3, 4]];

async function work(tab) {
  const years = [];
  for (const [row, cell] of cells) {
    await tab.pressAt(row, cell);
    years.push(...(await tab.texts("[aria-label^='Write year'][aria-pressed=true]")));
  }

  await tab.pressAt(5, 5);
  const [about] = await tab.texts("#about-cell");
  return {
    years: years.join(""),
    notes: about.match(/Pencilled.*/)?.[0],
    switches: await tab.texts(".switches label:has(:checked)"),
  };
}

await withSite(async start => {
  const browser = start();
  let tab = await browser.open("/?lawn=garden-17");
  for (const [row, cell] of cells) {
    await tab.pressAt(row, cell, "4");
    await sleep(4000);
  }

  await tab.pressAt(5, 5, "n2");
  await tab.click("Hide the ages");
  await sleep(2000);
  await browser.kill();

  const done = { years: "4444444", notes: "Pencilled: 2.", switches: ["Hide the ages"] };
  tab = await start().open("/?lawn=garden-17");
  await expectSoon("after the kill", () => work(tab), done);
  await tab.visit("/?lawn=garden-17");
  await expectSoon("after a reload", () => work(tab), done);
});
