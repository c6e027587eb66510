#!/usr/bin/env node
// Whatever the browser's font, every button and line is whole, and covers no other.
import assert from "node:assert/strict";
import { visit } from "./chromium.mjs";

// This runs in the page. Words are measured a line at a time.
function findFaults() {
  const parts = [...document.querySelectorAll("button, h1, .caption, .legend, .no-gpu")]
    .filter(part => !part.closest(".toast") && part.checkVisibility())
    .map(part => ({ part, name: part.ariaLabel ?? part.textContent, boxes: [...part.getClientRects()] }));
  const overlap = (a, b) => a.left < b.right && b.left < a.right && a.top < b.bottom && b.top < a.bottom;
  const isInside = box => box.left >= 0 && box.top >= 0 && box.right <= innerWidth && box.bottom <= innerHeight;

  // Only these may be left out, and never at the usual font.
  const optional = getComputedStyle(document.documentElement).fontSize == "16px" ? [] : ["hgroup, hgroup *, .hint, .keys"];
  const missing = [...document.querySelectorAll("button, h1, p, li")]
    .filter(part => !part.checkVisibility() && !optional.some(kind => part.matches(kind)));
  return [
    ...missing.map(part => `${part.textContent} is missing`),
    ...parts.flatMap(({ part, name, boxes }, k) => [
      ...(boxes.every(isInside) && part.scrollWidth <= part.clientWidth ? [] : [`${name} isn't whole`]),
      ...parts.slice(0, k)
        .filter(other => other.boxes.some(a => boxes.some(b => overlap(a, b))))
        .map(other => `${name} covers ${other.name}`),
    ]),
  ];
}

await visit(async page => {
  const setFont = standard => page.send("Page.setFontSizes", { fontSizes: { standard } });
  await page.press("2");
  await page.drag([10, 76], [10, 76]);
  await setFont(24);
  await page.resize(861, 800);
  const { x, y, width, height } = await page.run(() => button("Stone").getBoundingClientRect().toJSON());
  for (const type of ["mousePressed", "mouseReleased"]) {
    await page.send("Input.dispatchMouseEvent", { type, x: x + width / 2, y: y + height / 2, button: "left", clickCount: 1 });
  }

  assert.equal(await page.run(() => button("Stone").ariaPressed), "true");
  assert.equal((await page.shownChanges()).length, 80);

  const faults = [];
  async function tryWindows(state) {
    for (const font of [16, 18, 20, 22, 24]) {
      await setFont(font);
      for (const width of [320, 360, 390, 440, 500, 561, 641, 700, 780, 861, 960, 1100, 1280, 1400]) {
        for (const height of [640, 720, 800]) {
          await page.resize(width, height);
          for (const fault of await page.run(findFaults)) faults.push(`${state}, ${font} px, ${width} by ${height}: ${fault}`);
        }
      }
    }
  }

  // Follow has the longest hint, and the longest report.
  await page.press("4");
  await page.press("e");
  await page.shows("This fish");
  await tryWindows("no notice");

  // The sample has no fish to trap, so the wall's line is put in by hand.
  await page.run(() => localStorage.setItem(Object.keys(localStorage).find(key => key.includes("keeper")), Date.now() * 2000));
  await page.shownChanges();
  await page.shows("Keep this one");
  await page.run(() => document.querySelector(".notice").prepend(Object.assign(document.querySelector(".notice p").cloneNode(true), { className: "wall" })));
  await page.run(() => (document.querySelector(".wall span").textContent = "The wall is waiting for trapped fish. Give them a way out."));
  await tryWindows("both notices");
  await page.send("Emulation.setTouchEmulationEnabled", { enabled: true });
  await tryWindows("both notices on a touch screen");
  assert.equal(faults.length, 0, faults.join("\n"));
});
