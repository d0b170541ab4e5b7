#!/usr/bin/env node
// Checks that nothing on the cards is cut off or covered. It's a script because a page test can't
// set the browser's font size.
import assert from "node:assert/strict";
import { with_tab } from "./support/chromium.mjs";

// This runs in the page, and says what's wrong with it.
async function faults() {
  await new Promise(requestAnimationFrame);
  const found = [], page = document.documentElement;
  const box = it => it.getBoundingClientRect();
  const name = it => `"${it.textContent.trim().slice(0, 30)}"`;
  const is_between = (inner, outer) => outer.left - 0.5 <= inner.left && inner.right <= outer.right + 0.5;
  const is_level = (inner, outer) => outer.top - 0.5 <= inner.top && inner.bottom <= outer.bottom + 0.5;
  const overlap = (a, b) =>
    a.left < b.right - 0.5 && b.left < a.right - 0.5 && a.top < b.bottom - 0.5 && b.top < a.bottom - 0.5;

  // The cards' controls, and each line of their words.
  function* parts_of(card) {
    for (const control of card.querySelectorAll("button, input, textarea")) yield [control, box(control)];
    const texts = document.createTreeWalker(card, NodeFilter.SHOW_TEXT), range = new Range();
    while (texts.nextNode()) {
      range.selectNode(texts.currentNode);
      if (!texts.currentNode.parentElement.checkVisibility({ visibilityProperty: true })) continue;
      for (const line of range.getClientRects()) yield [texts.currentNode, line];
    }
  }

  if (page.scrollWidth > page.clientWidth) found.push("the page scrolls sideways");
  const picture = box(document.querySelector(".board, .workbench"));
  if (picture.width < 180 || picture.height < 180) found.push("the picture is too small");

  const papers = [...document.querySelectorAll(".paper")].filter(it => it.checkVisibility());
  for (const card of papers) {
    if (overlap(box(card), picture)) found.push(`${name(card)} covers the picture`);
    for (const other of papers) {
      if (other !== card && overlap(box(card), box(other))) found.push(`${name(card)} meets ${name(other)}`);
    }
  }

  for (const card of [...papers, ...document.querySelectorAll("dialog[open], .toast")]) {
    if (!is_between(box(card), { left: 0, right: page.clientWidth })) found.push(`${name(card)} is cut off`);
    for (const [part, place] of parts_of(card)) {
      // A dialog scrolls up and down by itself. A bridge's slack may use the gaps beside its button.
      const is_on_card = is_between(place, box(card)) && (card.open || is_level(place, box(card)));
      const button = part.parentElement.closest("button:not(.piece)");
      if (!is_on_card) found.push(`${name(part)} is off its card`);
      else if (button && !is_between(place, box(button))) found.push(`${name(part)} is off its button`);
    }
  }

  return found;
}

async function choose(tab, ...names) {
  for (const name of names) await tab.click(name);
}

async function check_last_round(tab) {
  await tab.visit("/");
  await choose(tab, "Rounds", "Last Collection");
  for (const [width, height, font] of [[360, 640, 20], [360, 640, 24], [240, 427, 16]]) {
    await tab.set_font_size(font);
    await tab.resize(width, height);
    await tab.visit("/");
    assert.equal(await tab.run(() => getComputedStyle(document.documentElement).fontSize), `${font}px`);
    assert.deepEqual(await tab.run(faults), [], `round 20 at ${width}x${height}, in a font of ${font}`);

    const initials = await tab.run(() =>
      [...document.querySelectorAll(".bridge-badge .initial")].map(it => it.getBoundingClientRect().height));
    assert(initials.length === 7 && initials.every(it => it >= 13), `badges' letters of ${initials}`);

    // What a finger would land on, at the middle of each length on the rope bar.
    const bridges = await tab.run(() => [...document.querySelectorAll(".rope .length")].map(length => {
      length.scrollIntoView({ block: "center" });
      const { x, y, width, height } = length.getBoundingClientRect();
      const button = document.elementFromPoint(x + width / 2, y + height / 2)?.closest("button");
      return `${button?.ariaLabel} ${length.textContent}`;
    }));
    assert.deepEqual(bridges, ["A 1", "B 2", "C 1", "D 4", "E 1", "F 2", "G 2"].map(it => `Bridge ${it}`));
  }
}

// The layout goes by the width in rems, so these are close together where it changes.
const widths_in_rems = [15, 16, 17.5, 19, 20, 21.25, 22.5, 24, 27, 31.5, 35.5, 40.5, 46, 54, 58, 81];

function* windows() {
  for (const font of [16, 20, 24]) {
    for (const [i, rems] of widths_in_rems.entries()) {
      const width = Math.max(font === 16 ? 240 : 360, Math.round(rems * font));
      for (const height of [[240, 360, 520][i % 3], [521, 640, 800][i % 3]]) yield [width, height, font];
    }
  }
}

const crowded = "/?chart=p..c..g/......./......./m..s..w/......./......./...b..l" +
  `&bridges=pc4,cg9,cs3,ms9,sw3,wl3,sb3&title=${"W".repeat(24)}`;

// Each goes on from the one before.
const screens = {
  "a numbered round": tab => choose(tab, "Bridge B"),
  "a finished round": async tab => {
    await choose(tab, "Rounds", "First Post", "Bridge B", "Bridge A");
    await choose(tab, "Walk to the Cottage", "Walk to the Post Office");
    await tab.visit("/?chart=p");
    await tab.wait_for(".finish .link-notice");
  },
  "a crowded round": async tab => {
    await tab.visit(crowded);
    await tab.wait_for(".tools > :nth-child(8)");
    await tab.visit("/?chart=w.c&bridges=wc2");
  },
  "the help": async tab => {
    await choose(tab, "Help");
    await tab.run(() => { document.querySelector("details").open = true });
  },
  "the album": tab => choose(tab, "Close", "Rounds"),
  "the empty workshop": tab => choose(tab, "Make a round"),
  "an island in the workshop": async tab => {
    await choose(tab, "Copy this round", "Column 1, row 1");
    await tab.wait_for(".verdict button");
  },
  "a question": tab => choose(tab, "Bridge B", "Update this round"),
};

async function check_every_screen(tab) {
  const found = [];
  for (const [screen, open] of Object.entries(screens)) {
    await open(tab);
    for (const [width, height, font] of windows()) {
      await Promise.all([tab.set_font_size(font), tab.resize(width, height)]);
      const [fault] = await tab.run(faults);
      if (fault) found.push(`${screen} at ${width}x${height}, in a font of ${font}: ${fault}`);
    }
  }

  assert.equal(found.length, 0, found.join("\n"));
}

await with_tab(process.env.SITE, async tab => {
  await tab.send("Emulation.setEmulatedMedia", { features: [{ name: "prefers-reduced-motion", value: "reduce" }] });
  await check_last_round(tab);
  await check_every_screen(tab);
});
