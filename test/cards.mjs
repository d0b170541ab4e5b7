#!/usr/bin/env node
// Checks that nothing on the cards is cut off or covered. It's a script because a page test can't
// set the browser's font size.
import assert from "node:assert/strict";
import { with_tab } from "./support/chromium.mjs";

// This runs in the page, and says what's wrong with it.
async function faults() {
  await new Promise(requestAnimationFrame);
  const found = [], page = document.documentElement;
  const box = it => it.getBoundingClientRect();
  const name = it => `"${it.textContent.trim().slice(0, 30)}"`;
  const is_between = (inner, outer) => outer.left - 0.5 <= inner.left && inner.right <= outer.right + 0.5;
  const is_level = (inner, outer) => outer.top - 0.5 <= inner.top && inner.bottom <= outer.bottom + 0.5;
  const overlap = (a, b) =>
    a.left < b.right - 0.5 && b.left < a.right - 0.5 && a.top < b.bottom - 0.5 && b.top < a.bottom - 0.5;

  // The cards' controls, and each line of their words.
  function* parts_of(card) {
    for (const control of card.querySelectorAll("button, input, textarea")) yield [control, box(control)];
    const texts = document.createTreeWalker(card, NodeFilter.SHOW_TEXT), range = new Range();
    while (texts.nextNode()) {
      range.selectNode(texts.currentNode);
      if (!texts.currentNode.parentElement.checkVisibility({ visibilityProperty: true })) continue;
      for (const line of range.getClientRects()) yield [texts.currentNode, line];
    }
  }

  if (page.scrollWidth > page.clientWidth) found.push("the page scrolls sideways");
  const picture = box(document.querySelector(".board, .workbench"));
  if (picture.width < 180 || picture.height < 180) found.push("the picture is too small");

  const papers = [...document.querySelectorAll(".paper")].filter(it => it.checkVisibility());
  for (const card of papers) {
    if (overlap(box(card), picture)) found.push(`${name(card)} covers the picture`);
    for (const other of papers) {
      if (other !== card && overlap(box(card), box(other))) found.push(`${name(card)} meets ${name(other)}`);
    }
  }

  for (const card of [...papers, ...document.querySelectorAll("dialog[open], .toast")]) {
    if (!is_between(box(card), { left: 0, right: page.clientWidth })) found.push(`${name(card)} is cut off`);
    for (const [part, place] of parts_of(card)) {
      // A dialog scrolls up and down by itself. A bridge's slack may use the gaps beside its button.
      const is_on_card = is_between(place, box(card)) && (card.open || is_level(place, box(card)));
      const button = part.parentElement.closest("button:not(.piece)");
      if (!is_on_card) found.push(`${name(part)} is off its card`);
      else if (button && !is_between(place, box(button))) found.push(`${name(part)} is off its button`);
    }
  }

  return found;
}

async function choose(tab, ...names) {
  for (const name of names) await tab.click(name);
}

await with_tab(process.env.SITE, async tab => {
  await tab.visit("/");
  await choose(tab, "Rounds", "Last Collection");
  for (const [width, height, font] of [[360, 640, 20], [360, 640, 24], [240, 427, 16]]) {
    await tab.set_font_size(font);
    await tab.resize(width, height);
    assert.equal(await tab.run(() => getComputedStyle(document.documentElement).fontSize), `${font}px`);
    assert.deepEqual(await tab.run(faults), [], `round 20 at ${width}x${height}, in a font of ${font}`);

    // What a finger would land on, at the middle of each length on the rope bar.
    const bridges = await tab.run(() => [...document.querySelectorAll(".rope .length")].map(length => {
      length.scrollIntoView({ block: "center" });
      const { x, y, width, height } = length.getBoundingClientRect();
      const button = document.elementFromPoint(x + width / 2, y + height / 2)?.closest("button");
      return `${button?.ariaLabel} ${length.textContent}`;
    }));
    assert.deepEqual(bridges, ["A 1", "B 2", "C 1", "D 4", "E 1", "F 2", "G 2"].map(it => `Bridge ${it}`));
  }
});
