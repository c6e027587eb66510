#!/usr/bin/env node
// A press ends when and where its own button is let go.
import assert from "node:assert/strict";
import { setTimeout as sleep } from "node:timers/promises";
import { until, visit } from "./chromium.mjs";

await visit(async page => {
  async function rollIntoPan(from, to) {
    for (const step of [[from], [from, "left"], [from, "right"], [from, "left"], [to], [to, "right"]]) {
      await page.mouse(...step);
    }
  }

  await page.press("2");
  await page.drag([136, 80], [136, 80]);
  const clicked = await page.shownChanges();
  await page.openSample();
  await page.press("2");
  await rollIntoPan([136, 80], [136, 120]);
  assert.equal((await page.shownChanges()).length, clicked.length);

  await page.openSample();
  await rollIntoPan([136, 102], [10, 100]);
  await until("the boulder was back", async () => (await page.shownChanges()).length == 0);

  // The window's middle is (160, 106) until it pans, and then it's in the rock at (85, 106).
  for (const key of ["2", "+"]) await page.press(key);
  await rollIntoPan([160, 106], [310, 106]);
  await sleep(1000);
  await page.drag([160, 106], [160, 106]);
  const hole = await page.shownChanges();
  assert(hole.length > 0 && hole.every(([x, y]) => Math.hypot(x - 85, y - 106) < 9));

  // Two buttons go down and up in every order, as the mouse moves through rock from spot to spot.
  const spots = [0, 1, 2, 3, 4].map(k => [10, 76 + k * 8]);
  const wrong = [];
  for (const pair of [["left", "right"], ["left", "middle"], ["left", "e"], ["right", "e"]]) {
    for (const order of ["0011", "0101", "0110", "1001", "1010", "1100"]) {
      await page.openSample();
      await page.press("2");
      const [toggles, down, expected] = [[...order].map(k => pair[k]), new Set(), []];
      let holder;
      for (const [k, spot] of spots.entries()) {
        const [button, wasHeld] = [toggles[k], holder];
        await page.mouse(spot);
        if (down.delete(button)) {
          if (holder == button) holder = undefined;
        } else if (button) {
          // A press takes the tool over, unless it only adds to the mouse's buttons.
          if (button == "e" || !page.buttons) holder = ["left", "e"].find(one => one == button);
          down.add(button);
        }

        // If AltGr is down by then, E has another name as it's let go.
        if (button == "e") await page.key(...(down.has("e") ? ["keyDown", "e"] : ["keyUp", k % 2 ? "€" : "e"]), "KeyE");
        else if (button) await page.mouse(spot, button);
        expected.push(Boolean(wasHeld ?? holder));
      }

      const cut = (await page.shownChanges()).map(String);
      if (spots.some((spot, k) => cut.includes(`${spot}`) != expected[k])) wrong.push(toggles.join(" "));
      await page.press("e");
    }
  }

  assert.deepEqual(wrong, []);
});
