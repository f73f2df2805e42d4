#!/usr/bin/env node
// Times the built site with twelve guests. A page test can't, since its clock is simulated.
import assert from "node:assert/strict";
import { readPage } from "./helpers/chromium.mjs";

// In this race, Frogs and Boars have one moon, so the search has to try every floor.
const fox = "?race=2027-fox-18-abandon.boar-swim-rescue.duck-push.boar-rescue.frog-ride.boar";
const guests = [..."ABCDEFGHIJKL"].map((letter, i) => `guest=${letter.repeat(30)}-${i % 2 ? 1989 : 1994}`);

// This runs in the page, and gives null until the link's party is there.
async function timeParty() {
  const all = (selector) => [...document.querySelectorAll(selector)];
  const press = (label) => all("button").find((it) => it.textContent == label).click();
  const time = async (step) => {
    const start = performance.now();
    step();
    await new Promise((drawn) => requestAnimationFrame(() => setTimeout(drawn)));
    return Math.round(performance.now() - start);
  };

  if (all(".seat").length == 0) return null;
  await time(() => press("Keep this party"));
  await time(() => press("The years"));
  const opening = await time(() => press("The party"));
  const shown = [".seat", ".pairs button", "p.uneasy"].map((it) => all(it).length);

  const field = document.getElementById("new-guest");
  const keys = [];
  for (const letter of "Maximilian Featherstonehaugh") {
    field.value += letter;
    keys.push(await time(() => field.dispatchEvent(new InputEvent("input", { bubbles: true }))));
  }

  for (const _ of all(".guests li")) await time(() => all(".guests li button")[1].click());
  const left = all(".guests li").length;
  const undos = [];
  while (all(".undo-offer").length > 0) undos.push(await time(() => press("Undo")));
  const back = all(".guests bdi").map((it) => it.textContent[0]).join("");

  return { shown, opening, left, back, slowestUndo: Math.max(...undos), usualKey: keys.sort((a, b) => a - b)[keys.length / 2] };
}

const { shown, opening, left, back, slowestUndo, usualKey } = await readPage(`${fox}#${guests.join("&")}`, timeParty);
console.log(`The chapter took ${opening} ms, a key usually ${usualKey} ms, and an undo at most ${slowestUndo} ms.`);
assert.deepEqual(shown, [12, 66, 2], "twelve seats, every pair, and a Frog beside a Boar just twice");
assert.ok(opening < 1000, "the chapter is ready within a second");
assert.ok(usualKey < 100, "typing doesn't lag");
assert.deepEqual([left, back], [0, "ABCDEFGHIJKL"], "all twelve are removed, and come back in order");
assert.ok(slowestUndo < 1000, "the chapter follows an undo within a second");
