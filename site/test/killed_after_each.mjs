#!/usr/bin/env node
// Whatever kind of change comes last, the page is the same after a kill as it was before.
import { expectSoon, sleep, withSite } from "./chromium.mjs";

const changes = {
  "a year": tab => tab.pressAt(5, 4, "1"),
  "a note": tab => tab.pressAt(5, 5, "u"),
  "filling in by hand": tab => tab.click("Fill in the years by hand"),
  "hiding the ages": tab => tab.click("Hide the ages"),
  "a win": tab => tab.pressAt(6, 6, "1"),
  "playing again": tab => tab.click("Play it again"),
};

async function shown(tab) {
  await tab.pressAt(5, 5);
  return tab.texts(".levels, .heading, .advice, #about-cell, .findings, label:has(:checked)");
}

await withSite(async start => {
  let browser = start();
  let tab = await browser.open("/?lawn=garden-17");
  for (const [name, change] of Object.entries(changes)) {
    const before = await shown(tab);
    await change(tab);
    await sleep(2000);
    const after = await shown(tab);
    await browser.kill();
    if (`${after}` === `${before}`) throw new Error(`${name} changed nothing`);

    browser = start();
    tab = await browser.open("/?lawn=garden-17");
    await expectSoon(`a kill after ${name}`, () => shown(tab), after);
  }
});
