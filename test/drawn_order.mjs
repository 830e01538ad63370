#!/usr/bin/env node
// A browser reorders a line that has right-to-left text, though the page's text stays as it was. A
// page test can only measure whole elements, so this one measures where each character is drawn.
import assert from "node:assert/strict";
import { withPage } from "./helpers/page.mjs";

// Runs in the page. Gives the text of each match from left to right, without its spaces. Each of
// `names` is read as one piece, whichever way its own letters run.
function readAsDrawn(selector, names) {
  return [...document.querySelectorAll(selector)].map((element) => {
    const marks = [];
    const nodes = document.createTreeWalker(element, NodeFilter.SHOW_TEXT);
    while (nodes.nextNode()) {
      const node = nodes.currentNode;
      for (let at = 0; at < node.length;) {
        const piece = { text: names.find((name) => node.data.startsWith(name, at)) ?? node.data[at] };
        for (const end = at + piece.text.length; at < end; at++) {
          const range = new Range();
          range.setStart(node, at);
          range.setEnd(node, at + 1);
          const box = range.getBoundingClientRect();
          if (box.width > 0 && node.data[at] !== " ") marks.push({ piece, box });
        }
      }
    }

    const isAbove = (a, b) => a.bottom < b.top + b.height / 2;
    marks.sort(({ box: a }, { box: b }) => isAbove(b, a) - isAbove(a, b) || a.left - b.left);
    return marks
      .filter((mark, index) => mark.piece !== marks[index - 1]?.piece)
      .map((mark) => mark.piece.text.replaceAll(" ", ""))
      .join("");
  });
}

const headings = "Customer,Size,Plan,Billing,Price,First,Last";

async function checkChangeOfPlan(page, from, to) {
  async function expectDrawn(selector, lines) {
    const drawn = await page.run(readAsDrawn, selector, [from, to]);
    assert.deepEqual(drawn, lines.map((line) => line.replaceAll(" ", "")));
  }

  await page.show("Plans.csv", `${headings}
    Ash,Small,${from},monthly,100,2025-01,2026-03
    Ash,Small,${to},monthly,250,2026-04,`);
  await expectDrawn(".who small", [`Small · ${from} → ${to}`]);
  await page.click(".who button", ".events");
  await expectDrawn(".events small", [`Apr 2026 · ${from} → ${to}`, `Jan 2025 · Joined ${from}`]);
  await expectDrawn(".contracts span", [
    `${to}, 1 seat · Since Apr 2026`,
    `${from}, 1 seat · Jan 2025 – Mar 2026`,
  ]);
  await page.click("[aria-label=Close]", "body:not(:has(.events))");
  await page.click("[role=tab]:nth-of-type(2)", ".causes");
  await expectDrawn(".causes li > :first-child", [`${from} → ${to} ×1`]);
}

// Runs in the page. Marks each block of text that has one of the names, and gives what it says.
function markLines(names) {
  for (const block of document.querySelectorAll("[data-named]")) delete block.dataset.named;
  const nodes = document.createTreeWalker(document.body, NodeFilter.SHOW_TEXT);
  while (nodes.nextNode()) {
    if (!names.some((name) => nodes.currentNode.data.includes(name))) continue;
    let block = nodes.currentNode.parentElement;
    while (getComputedStyle(block).display === "inline") block = block.parentElement;
    if (block.checkVisibility()) block.dataset.named = "";
  }

  return [...document.querySelectorAll("[data-named]")].map((it) => it.textContent.replaceAll(" ", ""));
}

// Wherever a file's names are shown, and however that's marked up, the line reads as it's written.
async function checkEveryLine(page, [a, b, c]) {
  const [company, customer, fee] = ["חברה", "شركة", "התקנה"];

  // A plan may be drawn without its invisible marks.
  const names = [a, b, c].flatMap((plan) => [plan, plan.replace(/\p{C}/gu, "")]);
  names.push(company, customer, fee);

  async function expectAllInOrder() {
    const written = await page.run(markLines, names);
    assert.ok(written.length > 0);
    assert.deepEqual(await page.run(readAsDrawn, "[data-named]", names), written);
  }

  await page.show(`${company}.csv`, `${headings},Seats,Discount
    ${customer},Small,${a},monthly,100,2026-01,2026-02,2,10% 2026-01 to 2026-02
    ${customer},Small,${b},monthly,250,2026-03,2026-04
    ${customer},Small,${c},monthly,50,2026-05,2026-06
    ${customer},Small,${a},monthly,70,2026-09,
    ${customer},Small,${fee},once,5,2026-09,`);
  await page.click(".plans button:nth-of-type(1)", ".choice");
  await page.click(".plans button:nth-of-type(3)", ".choice + .choice");
  for (const opener of [".who button", ".opener"]) {
    await page.click(opener, "dialog");
    await expectAllInOrder();
    await page.click("[aria-label=Close]", "body:not(:has(dialog))");
  }

  await page.click("[role=tab]:nth-of-type(2)", ".causes");
  await expectAllInOrder();
}

const plans = [
  ["Solo", "Pro", "Max"],
  ["בסיסי", "Pro", "متقدم"],
  ["בסיסי 1", "2 מתקדם", "(עסקי)+"],
  ["١٠", "٢٠", "۳۰ ویژه"],
  ["ދިވެހި", "ܣܘܪܝܝܐ", "500"],

  // Pasted text may bring marks that set a direction, and lose those that end it.
  ["Solo\u200f", "\u202bPro", "\u202eMax"],
  ["\u2067בסיסי", "\u2069מתקדם", "עסקי\u2069\u2067"],
  ["\u001cבסיסי", "\u001dמתקדם", "\u001eעסקי"],
];

await withPage(async (page) => {
  await checkChangeOfPlan(page, "Solo", "Pro");
  await checkChangeOfPlan(page, "בסיסי", "מתקדם");
  await checkChangeOfPlan(page, "أساسي", "متقدم");
  for (const three of plans) await checkEveryLine(page, three);
});
