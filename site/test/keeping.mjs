#!/usr/bin/env node
// Whatever keeping has to wait for, a press is kept within two seconds, or the page says it isn't.
import assert from "node:assert/strict";
import { setTimeout as sleep } from "node:timers/promises";
import { until, visit } from "./chromium.mjs";

const warning = "This cave isn't being kept";
const { promise: download, resolve: answer } = Promise.withResolvers();
await visit(async page => {
  const keptCells = async () => (await page.keptChanges()).length;
  async function carve(from, to = from) {
    await page.drag(from, to);
    await sleep(2000);
  }

  // On a busy machine, the software GPU freezes the whole page for a second at a time as it starts.
  await until("the frames were steady", () => page.run(async () => {
    for (let k = 0, last = performance.now(); k < 60; k++, last = performance.now()) {
      await new Promise(requestAnimationFrame);
      if (performance.now() - last > 200) return false;
    }
    return true;
  }));

  // The worker's script hasn't come, and when it does, it brings no older cave back.
  await page.press("2");
  await carve([10, 76], [10, 100]);
  assert.equal(await keptCells(), 320);
  await carve([10, 120]);
  assert.equal(await keptCells(), 400);
  answer();
  for (const end = Date.now() + 2000; Date.now() < end; await sleep(20)) assert.equal(await keptCells(), 400);
  assert(!(await page.says(warning)));

  // Something else has a hold on the browser's storage.
  await page.run(async () => {
    const held = await files("readwrite");
    void (async () => { while (!window.isFreed) await done(held.count()); })();
  });
  await carve([10, 140]);
  assert(await page.says(warning), "the press wasn't kept, and nothing said so");
  await page.run(() => (window.isFreed = true));
  await until("the warning went", async () => !(await page.says(warning)));
  assert.equal(await keptCells(), 480);
}, { download });
