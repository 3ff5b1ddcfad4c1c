// Plays the built site in a Chromium of its own, which a script can kill or whose GPU it can crash.
import { spawn } from "node:child_process";
import { once } from "node:events";
import { existsSync, mkdtempSync, readFileSync, rmSync } from "node:fs";
import { createServer } from "node:http";
import { tmpdir } from "node:os";
import { extname, join } from "node:path";
import { setTimeout as sleep } from "node:timers/promises";
import { isDeepStrictEqual } from "node:util";
import { middleOf, picture } from "./picture.mjs";

export { sleep };

const types = { ".html": "text/html", ".js": "text/javascript", ".svg": "image/svg+xml" };
const everyTime = ["--headless", "--remote-debugging-pipe", "--window-size=1400,1200"];

// With these, canvases are drawn by the GPU's process even on a machine that has no GPU.
export const onTheGpu = [
  "--use-angle=swiftshader",
  "--enable-unsafe-swiftshader",
  "--ignore-gpu-blocklist",
  "--enable-gpu-rasterization",
];

// Runs `play` with a way to start Chromium, always on the same profile, and then clears up.
export async function withSite(play) {
  const server = createServer((request, response) => {
    const { pathname } = new URL(request.url, "http://site");
    const file = join(process.env.SITE, pathname === "/" ? "index.html" : pathname);
    if (!existsSync(file)) return response.writeHead(404).end();
    response.writeHead(200, { "content-type": types[extname(file)] ?? "text/plain" });
    response.end(readFileSync(file));
  });
  await once(server.listen(0, "127.0.0.1"), "listening");

  const profile = mkdtempSync(join(tmpdir(), "fairy-rings-"));
  const started = [];
  try {
    await play((...flags) => {
      started.push(new Chromium(`http://127.0.0.1:${server.address().port}`, profile, flags));
      return started.at(-1);
    });
  } finally {
    for (const browser of started) await browser.kill();
    server.close();
    rmSync(profile, { recursive: true, force: true, maxRetries: 5 });
  }
}

// Waits for `read` to give what's expected.
export async function expectSoon(what, read, expected) {
  const deadline = Date.now() + 30_000;
  for (;;) {
    const found = await read();
    if (isDeepStrictEqual(found, expected)) return;
    if (Date.now() > deadline) {
      throw new Error(`${what}: ${JSON.stringify(found)} should be ${JSON.stringify(expected)}`);
    }

    await sleep(100);
  }
}

class Chromium {
  #replies = new Map();
  #sent = 0;

  constructor(origin, profile, flags) {
    this.origin = origin;

    // Root can't have Chromium's sandbox.
    const sandbox = process.getuid() === 0 ? ["--no-sandbox"] : [];
    this.process = spawn(
      process.env.CHROME_PATH ?? "chromium",
      [...everyTime, `--user-data-dir=${profile}`, ...sandbox, ...flags],
      { detached: true, stdio: ["ignore", "ignore", "ignore", "pipe", "pipe"] },
    );
    this.ended = once(this.process, "exit");

    // A killed browser resets its pipes.
    for (const pipe of this.process.stdio.slice(3)) pipe.on("error", () => {});

    let unread = "";
    this.process.stdio[4].setEncoding("utf8").on("data", text => {
      const messages = (unread + text).split("\0");
      unread = messages.pop();
      for (const reply of messages.map(it => JSON.parse(it))) this.#replies.get(reply.id)?.(reply);
    });
  }

  async send(method, params = {}, sessionId) {
    const id = ++this.#sent;
    this.process.stdio[3].write(JSON.stringify({ id, method, params, sessionId }) + "\0");
    const { result, error } = await Promise.race([
      new Promise(resolve => this.#replies.set(id, resolve)),
      this.ended.then(() => ({ error: { message: "Chromium has ended" } })),
    ]);
    if (error) throw new Error(`${method}: ${error.message}`);
    return result;
  }

  async open(address) {
    const { targetId } = await this.send("Target.createTarget", { url: "about:blank" });
    const { sessionId } = await this.send("Target.attachToTarget", { targetId, flatten: true });
    const tab = new Tab(this, sessionId);
    await tab.visit(address);
    return tab;
  }

  // Restarts the GPU's process, as a driver's reset would, and waits until the tab has heard.
  async resetGraphics(tab) {
    await tab.run(() => {
      window.wasLost = false;
      document.addEventListener("contextlost", () => (window.wasLost = true), { capture: true });
    });
    await this.send("Browser.crashGpuProcess");
    await expectSoon("a canvas is lost", () => tab.run(() => window.wasLost), true);
  }

  // All of its processes go at once, with no chance to save anything.
  async kill() {
    if (this.process.exitCode === null && this.process.signalCode === null) {
      process.kill(-this.process.pid, "SIGKILL");
    }

    await this.ended;
  }
}

class Tab {
  constructor(browser, session) {
    this.origin = browser.origin;
    this.send = (method, params) => browser.send(method, params, session);
  }

  // Calls a function in the page.
  async run(code, ...values) {
    const { result, exceptionDetails } = await this.send("Runtime.evaluate", {
      expression: `(${code})(...${JSON.stringify(values)})`,
      awaitPromise: true,
      returnByValue: true,
    });
    if (exceptionDetails) throw new Error(exceptionDetails.exception.description);
    return result.value;
  }

  async visit(address) {
    await this.send("Page.navigate", { url: this.origin + address });
    await expectSoon("the lawn", () => this.texts("#lawn"), [""]);
  }

  texts(selector) {
    return this.run(
      it => [...document.querySelectorAll(it)].map(found => found.textContent),
      selector,
    );
  }

  // Clicks the control that has this label.
  click(label) {
    return this.run(it => {
      [...document.querySelectorAll("a, button, label")]
        .find(control => (control.ariaLabel ?? control.textContent.trim()) === it)
        .click();
    }, label);
  }

  // Where a cell of the open lawn is in its picture.
  async middleOf(row, cell) {
    return middleOf(row, cell, (await this.texts(".row-number")).length);
  }

  // Picks a cell, and presses some keys there.
  async pressAt(row, cell, keys = "") {
    const box = await this.run(() => {
      return document.querySelector("#lawn").getBoundingClientRect().toJSON();
    });
    const middle = await this.middleOf(row, cell);
    const zoom = box.width / picture.width;
    const [x, y] = [box.x + middle.x * zoom, box.y + middle.y * zoom];
    for (const type of ["mousePressed", "mouseReleased"]) {
      await this.send("Input.dispatchMouseEvent", { type, x, y, button: "left", clickCount: 1 });
    }

    for (const key of keys) {
      await this.send("Input.dispatchKeyEvent", { type: "keyDown", key });
      await this.send("Input.dispatchKeyEvent", { type: "keyUp", key });
    }
  }
}
