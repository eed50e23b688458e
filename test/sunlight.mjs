#!/usr/bin/env node
// Checks that the built page can be read in sunlight, by the size and contrast of each text as
// Chromium styles it. This is a script because a page test can't ask for a font's size or a color.
import { withChromium } from "./helpers/chromium.mjs";
import { act, measureTexts } from "./helpers/in_page.mjs";

// This is WCAG's stricter ratio for small text. Here it's asked of large text too.
const leastContrast = 7;
const leastPixels = { number: 40, sentence: 16, room: 16, rollout: 16, other: 13 };

const phones = [
  { width: 320, scheme: "light" },
  { width: 390, scheme: "light" },
  { width: 390, scheme: "dark" },
];

const see = (find) => ({ find });
const click = (find) => ({ find, click: true });
const enter = (label, text) => ({ find: `input[aria-label="${label}"]`, enter: text });
const limit = (text) => enter("Connection limit", text);
const follow = (plan) => ({ find: "main", fragment: `plan=${btoa(JSON.stringify(plan))}` });
const adjust = (name) => click(`[aria-label="Adjust ${name}"]`);
const rename = (from, to) =>
  [adjust(from), enter("Name", to), click("#done"), see(".page:not(:has(.editor))")];
const cron = (fields) =>
  ({ limit: 20, services: [{ id: 0, name: "Cron", instances: 1, minimum: 10, wanted: 10, ...fields }] });
const dozen = {
  limit: 999_999,
  services: ["payments-api", "payments-worker", `${"W".repeat(39)}1`, `${"W".repeat(39)}2`, ..."ABCDEFGH"]
    .map((name, id) => ({ id, name, instances: 2, minimum: 9999, wanted: 9999, today: 5000 })),
};
const failedSave = [{ find: "main", fillStorage: true }, limit("401"), see("#notices button")];
const rightToLeft = [...rename("Checkout", "קופה"), ...rename("Search", "Search\u202e")];

// Each has a name, how many large numbers it shows, and the steps that lead to it from the sample.
const screens = [
  ["the sample", 5, []],
  ["everyone full", 5, [limit("640"), see(".full")]],
  ["a shortfall", 0, [limit("100"), see(".shortfall")]],
  ["the sheet", 6, [adjust("Storefront"), enter("Instances", "4"), see(".effect")]],
  ["right to left", 6, [...rightToLeft, adjust("Storefront"), enter("Instances", "4"), see(".effect")]],
  ["right to left, and short", 0, [...rightToLeft, limit("100"), see(".shortfall")]],
  ["9999", 6, [limit("999999"), adjust("Reports"), enter("Would like", "9999"), see(".size.long")]],
  ["a dozen services", 12, [follow(dozen), see(".figure.long")]],
  ["an outage", 1, [follow(cron({ today: 11 })), see(".outage")]],
  ["nothing to change", 1, [follow(cron({ today: 10 })), see(".settled")]],
  ["a blank for today", 1, [follow(cron({})), see(".remark")]],
  ["a refusal", 5, [limit("lots"), see(".toast")]],
  ["a failed save", 5, failedSave],
  ["a failed save, over a question", 5, [...failedSave, click(".heading button"), see(".confirm #notices")]],
  ["a copy", 5, [click(".sending .primary"), see(".toast[data-kind=success]")]],
  ["a removal", 4, [adjust("Mailer"), click(".remove"), see(".toast")]],
  ["a question", 5, [click(".heading button"), see(".confirm-buttons")]],
  ["a link", 5, [limit("640"), follow({ limit: 9, services: [] }), see(".confirm-buttons")]],
  ["a damaged link", 5, [follow({}), see(".toast")]],
  ["no services", 0, [follow({ limit: 9, services: [] }), see(".pools:not(:has(.pool))")]],
];

function luminance(color) {
  const [red, green, blue] = color
    .map((byte) => byte / 255)
    .map((part) => (part <= 0.04045 ? part / 12.92 : ((part + 0.055) / 1.055) ** 2.4));
  return 0.2126 * red + 0.7152 * green + 0.0722 * blue;
}

function contrast(ink, paper) {
  const ratio = (luminance(ink) + 0.05) / (luminance(paper) + 0.05);
  return Math.max(ratio, 1 / ratio);
}

function* faultsOf({ kind, size, weight, ink, paper, isPlain, isInOrder, fits }) {
  const ratio = contrast(ink, paper);
  if (!isPlain) yield "is on a picture or under a filter, so its contrast can't be measured";
  if (ratio < leastContrast) yield `has a contrast of ${ratio.toFixed(2)}`;
  if (size < leastPixels[kind]) yield `is only ${size} pixels high`;
  if (kind === "number" && weight < 700) yield "isn't bold";
  if (!isInOrder) yield "has its figures drawn out of order";
  if (kind !== "other" && !fits) yield "is cut off";
}

function* faultsOn(texts, numbers) {
  for (const text of texts) {
    for (const fault of faultsOf(text)) yield `"${text.words}" ${fault}`;
  }

  const count = (kind) => texts.filter((text) => text.kind === kind).length;
  if (count("number") !== numbers || count("sentence") < numbers) {
    yield `there are ${count("number")} large numbers and ${count("sentence")} sentences`;
  }

  // Each large number has a line on its room, and they share one remark.
  if (count("room") !== numbers + Math.min(numbers, 1)) yield `${count("room")} texts are about room`;
}

await withChromium(process.env.SITE, async (open) => {
  for (const phone of phones) {
    for (const [name, numbers, steps] of screens) {
      const page = await open(phone);
      for (const step of [see(".pool"), ...steps]) await page.run(act, step);
      for (const fault of faultsOn(await page.run(measureTexts, phone.width), numbers)) {
        console.error(`${name}, ${phone.width} pixels wide in ${phone.scheme} mode: ${fault}`);
        process.exitCode = 1;
      }

      await page.close();
    }
  }
});
