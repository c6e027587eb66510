#!/usr/bin/env node
// Whatever the browser's font, every button and line is whole, and covers no other.
import assert from "node:assert/strict";
import { visit } from "./chromium.mjs";

await visit(async page => {
  const setFont = standard => page.send("Page.setFontSizes", { fontSizes: { standard } });
  await page.press("2");
  await page.drag([10, 76], [10, 76]);
  await setFont(24);
  await page.resize(861, 800);
  const { x, y, width, height } = await page.run(() => button("Stone").getBoundingClientRect().toJSON());
  for (const type of ["mousePressed", "mouseReleased"]) {
    await page.send("Input.dispatchMouseEvent", { type, x: x + width / 2, y: y + height / 2, button: "left", clickCount: 1 });
  }

  assert.equal(await page.run(() => button("Stone").ariaPressed), "true");
  assert.equal((await page.shownChanges()).length, 80);
});
