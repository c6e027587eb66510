#!/usr/bin/env node
// The cave is kept while the worker's script is on its way, and once it has come.
import assert from "node:assert/strict";
import { setTimeout as sleep } from "node:timers/promises";
import { until, visit } from "./chromium.mjs";

const { promise: download, resolve: answer } = Promise.withResolvers();
await visit(async page => {
  const keptCells = async () => (await page.keptChanges()).length;
  await page.press("2");
  await page.drag([10, 76], [10, 100]);
  await until("the first cut was kept", async () => (await keptCells()) == 320);
  await page.drag([10, 120], [10, 120]);
  await until("the second cut was kept", async () => (await keptCells()) == 400);
  answer();
  for (const end = Date.now() + 3000; Date.now() < end; await sleep(20)) assert.equal(await keptCells(), 400);
}, { download });
