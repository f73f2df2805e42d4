#!/usr/bin/env node
// Checks that no style changes the capitals in a name. A page test only sees the text as it's written.
import assert from "node:assert/strict";
import { readPage } from "./helpers/chromium.mjs";
import { fox } from "./helpers/page.mjs";

// This runs in the page, and gives null until the link's party is there.
async function readCapitals({ all, press }) {
  const isRestyled = (it) =>
    [null, "::first-letter"]
      .map((part) => getComputedStyle(it, part))
      .some((style) => style.textTransform != "none" || style.fontVariantCaps != "normal");

  if (all(".seat").length == 0) return null;
  const screens = [];
  for (const label of ["Keep this party", "Remove zq4", "zq1 and zq2, 4 moons", "Run a new race"]) {
    await press(label);
    const named = all("body *").filter((it) => /zq\d/i.test(it.value || it.textContent));
    screens.push({ label, named: named.length, restyled: named.filter(isRestyled).map((it) => it.outerHTML) });
  }

  return screens;
}

const guests = "guest=zq1-1990&guest=zq2-1989&guest=zq3-1994&guest=zq4-1988";
for (const { label, named, restyled } of await readPage(`${fox}#${guests}`, readCapitals)) {
  assert.ok(named > 0, `names are shown after "${label}"`);
  assert.deepEqual(restyled, []);
}
