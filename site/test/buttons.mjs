#!/usr/bin/env node
// A press ends when and where its own button is let go.
import assert from "node:assert/strict";
import { setTimeout as sleep } from "node:timers/promises";
import { until, visit } from "./chromium.mjs";

await visit(async page => {
  async function rollIntoPan(from, to) {
    for (const step of [[from], [from, "left"], [from, "right"], [from, "left"], [to], [to, "right"]]) {
      await page.mouse(...step);
    }
  }

  await page.press("2");
  await page.drag([136, 80], [136, 80]);
  const clicked = await page.shownChanges();
  await page.openSample();
  await page.press("2");
  await rollIntoPan([136, 80], [136, 120]);
  assert.equal((await page.shownChanges()).length, clicked.length);

  await page.openSample();
  await rollIntoPan([136, 102], [10, 100]);
  await until("the boulder was back", async () => (await page.shownChanges()).length == 0);

  // The window's middle is (160, 106) until it pans, and then it's in the rock at (85, 106).
  for (const key of ["2", "+"]) await page.press(key);
  await rollIntoPan([160, 106], [310, 106]);
  await sleep(1000);
  await page.drag([160, 106], [160, 106]);
  const hole = await page.shownChanges();
  assert(hole.length > 0 && hole.every(([x, y]) => Math.hypot(x - 85, y - 106) < 9));
});
