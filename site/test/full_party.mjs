#!/usr/bin/env node
// Times the built site with twelve guests. A page test can't, since its clock is simulated.
import assert from "node:assert/strict";
import { readPage } from "./helpers/chromium.mjs";
import { fox } from "./helpers/page.mjs";

// In the Fox's race, Frogs and Boars have one moon, so the search has to try every floor.
const guests = [..."ABCDEFGHIJKL"].map((letter, i) => `guest=${letter.repeat(30)}-${i % 2 ? 1989 : 1994}`);

// This runs in the page, and gives null until the link's party is there.
async function timeParty({ all, texts, drawn, press }) {
  const time = async (step) => {
    const start = performance.now();
    await step();
    return Math.round(performance.now() - start);
  };

  if (all(".seat").length == 0) return null;
  await press("Keep this party");
  await press("The years");
  const opening = await time(() => press("The party"));
  const shown = [".seat", ".pairs button", "p.uneasy"].map((it) => all(it).length);

  const field = document.getElementById("new-guest");
  const type = (letter) => {
    field.value += letter;
    field.dispatchEvent(new InputEvent("input", { bubbles: true }));
    return drawn();
  };

  const keys = [];
  for (const letter of "Maximilian Featherstonehaugh") keys.push(await time(() => type(letter)));

  for (const name of texts(".guests bdi")) await press(`Remove ${name}`);
  const left = all(".guests li").length;
  const undos = [];
  while (all(".undo-offer").length > 0) undos.push(await time(() => press("Undo")));
  const back = texts(".guests bdi").map((name) => name[0]).join("");

  return { shown, opening, left, back, slowestUndo: Math.max(...undos), usualKey: keys.sort((a, b) => a - b)[keys.length / 2] };
}

const { shown, opening, left, back, slowestUndo, usualKey } = await readPage(`${fox}#${guests.join("&")}`, timeParty);
console.log(`The chapter took ${opening} ms, a key usually ${usualKey} ms, and an undo at most ${slowestUndo} ms.`);
assert.deepEqual(shown, [12, 66, 2], "twelve seats, every pair, and a Frog beside a Boar just twice");
assert.ok(opening < 1000, "the chapter is ready within a second");
assert.ok(usualKey < 100, "typing doesn't lag");
assert.deepEqual([left, back], [0, "ABCDEFGHIJKL"], "all twelve are removed, and come back in order");
assert.ok(slowestUndo < 1000, "the chapter follows an undo within a second");
