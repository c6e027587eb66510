// Drives the built page in Chromium, for what a test's tab can't do: stall a download, hold two of
// the mouse's buttons, or change the browser's font. Positions are in cells.
import assert from "node:assert/strict";
import { spawn } from "node:child_process";
import { once } from "node:events";
import { mkdtempSync, readFileSync } from "node:fs";
import { readFile, rm } from "node:fs/promises";
import { createServer } from "node:http";
import { tmpdir } from "node:os";
import { setTimeout as sleep } from "node:timers/promises";
import { gunzipSync } from "node:zlib";

const softwareGpu = [
  "--enable-unsafe-webgpu", "--enable-features=Vulkan",
  "--use-webgpu-adapter=swiftshader", "--use-angle=swiftshader", "--use-vulkan=swiftshader",
];

// This is cave 1, with only three fish.
const sample = gunzipSync(readFileSync(new URL("../samples/before-undo.cave.gz", import.meta.url)));

// A file has a byte for each cell, which is 1 for rock, and the first row is all rock.
const rockOf = file => file.subarray(file.indexOf(Buffer.alloc(320, 1))).subarray(0, 320 * 200);

// This runs in the page. Drawing with a software GPU would take most of each second.
function prepare() {
  GPURenderPassEncoder.prototype.draw = GPURenderPassEncoder.prototype.drawIndexed = () => {};
  window.button = label => [...document.querySelectorAll("button")].find(one => one.textContent == label);
  window.afterFrames = async () => { for (let k = 0; k < 6; k++) await new Promise(requestAnimationFrame); };
  window.done = request => new Promise(resolve => (request.onsuccess = () => resolve(request.result)));
  window.files = async mode => (await done(indexedDB.open("stet-files/"))).transaction("files", mode).objectStore("files");
}

export async function until(what, isSo) {
  for (const start = Date.now(); !(await isSo()); await sleep(50)) {
    assert(Date.now() - start < 30_000, `waited in vain until ${what}`);
  }
}

// The worker's script is only sent once `download` has resolved.
export async function visit(steps, { download } = {}) {
  const server = createServer(async ({ url }, response) => {
    if (url.includes("worker")) await download;
    response.setHeader("content-type", url == "/" ? "text/html" : "text/javascript");
    response.end(await readFile(process.env.SITE + (url == "/" ? "/index.html" : url)).catch(() => ""));
  }).listen(0, "127.0.0.1");
  const profile = mkdtempSync(`${tmpdir()}/cave-`);
  const flags = ["--headless", "--remote-debugging-pipe", `--user-data-dir=${profile}`, ...softwareGpu];
  if (process.env.STET_NO_BROWSER_SANDBOX || process.getuid() == 0) flags.push("--no-sandbox");
  const stdio = ["ignore", "ignore", "ignore", "pipe", "pipe"];
  const browser = spawn(process.env.CHROME_PATH ?? "chromium", flags, { stdio });

  const waiting = [];
  let unread = "", sessionId;
  browser.stdio[4].setEncoding("utf8").on("data", text => {
    const messages = (unread + text).split("\0");
    unread = messages.pop();
    for (const message of messages.map(one => JSON.parse(one))) waiting[message.id]?.(message);
  });
  const send = (method, params) => new Promise((resolve, reject) => {
    const id = waiting.push(({ error, result }) => (error ? reject(Error(error.message)) : resolve(result))) - 1;
    browser.stdio[3].write(JSON.stringify({ id, method, params, sessionId }) + "\0");
  });

  try {
    const { targetId } = await send("Target.createTarget", { url: "about:blank" });
    ({ sessionId } = await send("Target.attachToTarget", { targetId, flatten: true }));
    const page = new Page(send);
    await page.resize(960, 600);
    await send("Page.enable");
    await send("Page.addScriptToEvaluateOnNewDocument", { source: `(${prepare})()` });
    await send("Page.navigate", { url: `http://127.0.0.1:${server.address().port}/` });
    await page.openSample();
    await steps(page);
  } finally {
    sessionId = undefined;
    send("Browser.close");
    await once(browser, "close");
    server.closeAllConnections();
    server.close();
    await rm(profile, { recursive: true, maxRetries: 10 });
  }
}

class Page {
  constructor(send) { this.send = send; }

  async run(code, ...values) {
    const expression = `(${code})(...${JSON.stringify(values)})`;
    const reply = await this.send("Runtime.evaluate", { expression, awaitPromise: true, returnByValue: true });
    assert(!reply.exceptionDetails, reply.exceptionDetails?.exception?.description);
    return reply.result.value;
  }

  resize(width, height) {
    return this.send("Emulation.setDeviceMetricsOverride", { width, height, deviceScaleFactor: 1, mobile: false });
  }

  says(words) { return this.run(words => document.body?.innerText.includes(words), words); }

  shows(words) { return until(`"${words}" showed`, () => this.says(words)); }

  async openSample() {
    await this.shows("fish remember");
    await this.run(base64 => {
      const [input, chosen] = [document.querySelector("input"), new DataTransfer()];
      chosen.items.add(new File([Uint8Array.from(atob(base64), letter => letter.charCodeAt())], "1.cave"));
      input.files = chosen.files;
      input.dispatchEvent(new Event("change", { bubbles: true }));
    }, sample.toString("base64"));
    await this.shows("Replace");
    await this.run(() => (button("Replace").click(), afterFrames()));
    await this.shows("3 fish remember");
    await until("the sample was kept", async () => (await this.keptChanges())?.length == 0);
  }

  // The cells of the kept cave that aren't as the sample has them.
  async keptChanges() {
    const file = await this.run(async () => {
      const [kept] = await done((await files("readonly")).getAll());
      return kept && (await kept.body.bytes()).toBase64();
    });
    if (!file) return;
    const [rock, before] = [rockOf(Buffer.from(file, "base64")), rockOf(sample)];
    return [...rock.keys()].filter(k => rock[k] != before[k]).map(k => [k % 320, Math.floor(k / 320)]);
  }

  // The same for the cave that the page shows, which it keeps when it's hidden.
  async shownChanges() {
    await this.run(async () => {
      Object.defineProperty(document, "hidden", { value: true, configurable: true });
      document.dispatchEvent(new Event("visibilitychange", { bubbles: true }));
      await afterFrames();
      delete document.hidden;
    });
    return this.keptChanges();
  }

  key(type, key, code) { return this.send("Input.dispatchKeyEvent", { type, key, code }); }

  async press(key) {
    for (const type of ["keyDown", "keyUp"]) await this.key(type, key);
  }

  // Moves the mouse to a cell. If a button is named, it's pressed there, or let go if it was down.
  async mouse([x, y], button) {
    const bits = { left: 1, right: 2, middle: 4 };
    this.buttons ^= bits[button];
    await this.send("Input.dispatchMouseEvent", {
      type: !button ? "mouseMoved" : this.buttons & bits[button] ? "mousePressed" : "mouseReleased",
      x: 480 + ((x - 160) * 600) / 225,
      y: 300 + ((y - 106) * 600) / 225,
      button: button ?? Object.keys(bits).find(name => this.buttons & bits[name]),
      buttons: this.buttons,
    });
  }

  async drag(from, to) {
    for (const step of [[from], [from, "left"], [to], [to, "left"]]) await this.mouse(...step);
  }
}
