#!/usr/bin/env node
// Checks the colors of the built site's threads and moons. A page test can't read the color of
// anything but a canvas, so this asks Chromium itself, by its debugging protocol.
import assert from "node:assert/strict";
import { readPage } from "./helpers/chromium.mjs";
import { fox } from "./helpers/page.mjs";

const reading = `${fox}#year1=1990&name1=Ana&year2=1989&name2=Bo%20%26%20Jo%20%232%20%3D%20100%25`;

// This runs in the page, and gives null until the reading is there.
function readColors({ all }) {
  if (document.readyState != "complete" || !document.querySelector(".moons")) return null;
  const keyed = (key) => [key.textContent, getComputedStyle(key, "::before").borderTopColor];
  return {
    legend: Object.fromEntries(all(".legend span").map(keyed)),
    threads: Object.fromEntries(all(".thread").map((it) => [it.dataset.pair, getComputedStyle(it).stroke])),
    moons: all(".moons circle").map((it) => getComputedStyle(it).fill),
  };
}

function check({ legend, threads, moons }) {
  const [coral, green, gold] = ["rgb(255, 149, 128)", "rgb(143, 220, 178)", "rgb(239, 185, 68)"];
  assert.deepEqual(legend, { "parted badly": coral, "parted as friends": green });
  assert.equal(threads["frog-boar"], legend["parted badly"], "the Frog and the Boar parted badly");
  assert.equal(threads["boar-fox"], legend["parted as friends"], "the Boar and the Fox parted as friends");
  assert.deepEqual(moons, [gold, gold, gold, gold, "none"], "four moons are filled, and the fifth is empty");
}

check(await readPage(reading, readColors));
