#!/usr/bin/env node
// Checks what the built page says when the browser refuses the clipboard. This is a script because
// a page test's browser always allows it.
import { deepStrictEqual } from "node:assert";
import { withChromium } from "./helpers/chromium.mjs";
import { act } from "./helpers/in_page.mjs";

const buttons = { summary: ".sending .primary", link: ".sending button:not(.primary)" };

// These two run in the page.
function refuseClipboard() {
  const refuse = () => Promise.reject(new DOMException("Write denied.", "NotAllowedError"));
  Object.assign(navigator.clipboard, { write: refuse, writeText: refuse });
}

function readToasts() {
  const words = (toast) => toast.textContent.replace("×", "").trim();
  return [...document.querySelectorAll(".toast")].map(words);
}

await withChromium(process.env.SITE, async (open) => {
  for (const [what, find] of Object.entries(buttons)) {
    const page = await open({ width: 390, scheme: "light" });
    await page.run(refuseClipboard);
    await page.run(act, { find, click: true });
    await page.run(act, { find: ".toast" });
    deepStrictEqual(await page.run(readToasts), [`This browser wouldn't copy the ${what}.`]);
    await page.close();
  }
});
