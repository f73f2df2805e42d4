#!/usr/bin/env node
// Keeps a link's party with Chromium's storage really full. Unlike a page test's, it still takes a
// smaller party.
import assert from "node:assert/strict";
import { readPage } from "./helpers/chromium.mjs";
import { fox } from "./helpers/page.mjs";

// This runs in the page, and gives null until the link's party is there.
async function keepWithNoRoom({ all, texts, drawn, press }, link) {
  const keep = async () => {
    await press("Keep this party");
    await press("Replace my party");
    return all(".notice").length == 0;
  };

  const openLinkWithNoRoom = async () => {
    location.hash = link;
    await drawn();

    // This is missing if the guests were typed in, and then a first replacement needs room for it.
    localStorage.removeItem("party-replacements");
    for (let size = 1 << 23; size > 0; size >>= 1) {
      try {
        localStorage.filler = (localStorage.filler ?? "") + "x".repeat(size);
      } catch {}
    }
  };

  if (all(".seat").length == 0) return null;
  await press("Keep this party");
  await press("Remove Cy");
  await openLinkWithNoRoom();
  const isKept = await keep();
  const [alerts, linked] = [texts("[role=alert]"), texts(".sketch header h3")];
  if (!isKept) await press("Show my party");
  const [mine, offer] = [texts(".guests bdi"), texts(".undo-offer bdi")];
  if (mine.includes("Bo")) await press("Remove Bo");
  const saved = JSON.parse(localStorage.party).guests;

  // Room is freed a little at a time, and each try lists the keys that it changed.
  await openLinkWithNoRoom();
  const tries = [];
  while (!tries.at(-1)?.isKept && tries.length < 100) {
    localStorage.filler = localStorage.filler.slice(4);
    const before = { ...localStorage };
    const isKept = await keep();
    const changed = Object.keys({ ...before, ...localStorage }).filter((key) => before[key] != localStorage[key]);
    tries.push({ isKept, changed: changed.sort() });
  }

  return { alerts, tries, linked, mine, offer, saved };
}

// The second party would fit in place of mine, but leaves no room to tell the other tabs.
for (const linked of [["Di", "Ed", "Flo", "Gus"], ["Di", "Flo"]]) {
  const link = linked.map((name) => `guest=${name}-1993`).join("&");
  const { alerts, tries, ...found } = await readPage(`${fox}#guest=Ana-1990&guest=Bo-1989&guest=Cy-1994`, keepWithNoRoom, link);

  // However much room there is, all of it is saved or none.
  assert.deepEqual(tries.pop(), { isKept: true, changed: ["party", "party-replacements"] });
  assert.deepEqual(tries.flatMap((it) => it.changed), []);

  assert.deepEqual(found, { linked, mine: ["Ana", "Bo"], offer: ["Cy"], saved: [{ name: "Ana", year: 1990 }] });
  assert.match(alerts.join(), /couldn’t be saved/);
}
