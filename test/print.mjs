#!/usr/bin/env node
// Prints the cards to PDF, and reads back each sheet of paper. A page test can apply the print
// styles, but can't see where one sheet ends and the next begins.
import assert from "node:assert/strict";
import { readFile } from "node:fs/promises";
import { withTab } from "./support/chromium.mjs";
import { sheetsOf } from "./support/pdf.mjs";

const papers = [
  { paperWidth: 8.27, paperHeight: 11.69 },
  // Any two of the sample's cards would fit on one sheet of this.
  { paperWidth: 16.5, paperHeight: 23.4 },
];

const dinner = "Welcome dinner Friday, June 11, 2027 · 7:00 PM The Boathouse";
const ceremony = "Ceremony Saturday, June 12, 2027 · 2:00 PM The Walled Garden";
const reception = "Reception Saturday, June 12, 2027 · 6:00 PM The Orangery";
const brunch = "Farewell brunch Sunday, June 13, 2027 · 11:00 AM Raj and Meena’s garden";
const everything = [dinner, ceremony, reception, brunch];

const card = (names, ...lines) => [names, "Priya & Theo would love you to join them", ...lines];

// These were worked out by hand from the sample's rules.
const households = [
  card("Kamala Rao, Raj Rao and Meena Rao", ...everything),
  card("Leela Nair", ...everything),
  card("Arjun Rao, Chloe Rao, Zoe Rao and Kai Rao", ...everything),
  card("Sunil Rao and Anita Rao", ceremony, reception),
  card("Nikhil Rao, Jess Rao and Mila Rao", ceremony, reception, "For Nikhil Rao and Jess Rao"),
  card("Tara Rao and Rex Dalton", ceremony, reception, "For Tara Rao"),
  card("Usha Cole, Martin Cole, Isha Cole and Rohan Cole", ceremony, reception,
    "For Usha Cole, Martin Cole and Isha Cole"),
  card("Walter Marsh and June Marsh", ...everything),
  card("Peter Marsh, Helen Marsh and Ben Marsh", ...everything),
  card("Alice Marsh, Sam Okoye and Finn Okoye", ...everything),
  card("Ruth Doyle and Colin Doyle", ceremony, reception),
  card("Owen Doyle, Marco Doyle, Lucas Doyle and Poppy Doyle", ceremony, reception,
    "For Owen Doyle, Marco Doyle and Lucas Doyle"),
  card("Freya Doyle", ceremony, reception),
  card("Nora Kim and Eli Stern", ceremony, reception, brunch),
  card("Dan Okafor and Sofia Reyes", ceremony, reception, brunch),
  card("Wendy Adams", ceremony),
  card("Grace Liu and Hugo Brandt", ceremony),
];

const letters = (text) => text.replace(/\s/g, "").toLowerCase();
const lettersOf = (lines) => letters(lines.join(""));
const printed = async (tab, paper) => sheetsOf(await tab.print(paper)).map(letters);

async function eachHouseholdHasItsOwnSheet(tab) {
  await tab.visit("#households");
  for (const paper of papers) {
    assert.deepEqual(await printed(tab, paper), households.map(lettersOf));
  }
}

async function eachGuestHasTheirOwnSheet(tab) {
  await tab.visit("#households");
  await tab.until(() => {
    document.querySelector("[aria-label=Cards] button:last-child").click();
    return document.querySelectorAll(".invitation").length === 41;
  });

  const sheets = await printed(tab, papers[1]);
  assert.equal(sheets.length, 41);
  const tara = sheets.indexOf(lettersOf(card("Tara Rao", ceremony, reception)));
  assert.equal(sheets[tara + 1], lettersOf(card("Rex Dalton", ceremony)));
}

async function aLinkPrintsOnlyItsCard(tab) {
  await tab.visit("#households");
  await tab.visit(await tab.until(() => document.querySelector("a[aria-label$='Wendy Adams']").hash));
  assert.deepEqual(await printed(tab, papers[0]), [lettersOf(card("Wendy Adams", ceremony))]);
}

const click = (tab, label) => tab.until((text) => {
  const button = [...document.querySelectorAll("button")].find((it) => it.textContent === text);
  button?.click();
  return button !== undefined;
}, label);

// Marks all of the sample's cards as sent, and then changes its events, which are found by name.
async function sendAndChange(tab, change) {
  await tab.until(() => delete localStorage.wedding);
  await tab.visit("#households");
  await click(tab, "Mark all as sent");
  const plan = JSON.parse(await tab.until(() => localStorage.wedding));
  change((name) => plan.occasions.find((it) => it.notice.name === name));
  await tab.until((text) => (localStorage.wedding = text), JSON.stringify(plan));
  await tab.visit("#households");
}

// The brunch moves. Each card has its note, and no status.
async function onlyTheChangedArePrinted(tab) {
  await sendAndChange(tab, (event) => (event("Farewell brunch").notice.place = "The Barn"));
  await click(tab, "Changed (8)");

  const moved = brunch.replace("Raj and Meena’s garden", "The Barn");
  const note = "This card replaces your last one. The Farewell brunch is now at The Barn.";
  const changed = households.filter((lines) => lines.includes(brunch))
    .map(([names, , ...lines]) => card(names, note, ...lines.map((it) => (it === brunch ? moved : it))));
  assert.deepEqual(await printed(tab, papers[0]), changed.map(lettersOf));
}

// The University friends lose the brunch, and the Ceremony starts later.
async function aLostEventIsPrintedOnlyAsAWarning(tab) {
  await sendAndChange(tab, (event) => {
    event("Farewell brunch").clauses.pop();
    event("Ceremony").notice.starts = "15:00:00";
  });

  const later = ceremony.replace("2:00", "3:00");
  const note = "This card replaces your last one. The Ceremony now starts at 3:00 PM.";
  const warning = "Not everything on your last card still applies. You’re invited only to what’s listed below.";
  const changed = households.map(([names, , ...lines]) =>
    ["Nora Kim and Eli Stern", "Dan Okafor and Sofia Reyes"].includes(names)
      ? card(names, note, warning, later, reception)
      : card(names, note, ...lines.map((it) => (it === ceremony ? later : it))));
  assert.deepEqual(await printed(tab, papers[1]), changed.map(lettersOf));
}

async function theWarningOfASharedNameIsNotPrinted(tab) {
  await sendAndChange(tab, (event) => {
    for (const name of ["Welcome dinner", "Reception"]) event(name).notice.name = "Dinner";
  });
  await click(tab, "Mark all as sent");
  await tab.until(() => document.querySelector("main .alert").textContent.includes("“Dinner”"));

  const renamed = households.map((lines) => lines.map((it) => it.replace(/^(Welcome dinner|Reception)/, "Dinner")));
  assert.deepEqual(await printed(tab, papers[0]), renamed.map(lettersOf));
}

// Leela is invited to forty events, Wendy to one other, and the households between them to none.
async function aLongCardEndsBeforeTheNextBegins(tab) {
  const plan = JSON.parse(await readFile("site/src/views/first_backup.json", "utf8"));
  const feasts = Array.from({ length: 40 }, (_, at) => `Feast ${at + 1}`);
  plan.family.people.find((it) => it.name === "Leela Nair").groups = ["Elders"];
  plan.family.people.find((it) => it.name === "Wendy Adams").groups = ["Neighbors"];
  plan.occasions = [...feasts, "Tea"].map((name, id) => ({
    id,
    notice: { name },
    clauses: [{ circle: { group: name === "Tea" ? "Neighbors" : "Elders" } }],
  }));
  await tab.until((text) => (localStorage.wedding = text), JSON.stringify(plan));
  await tab.visit("#households");

  const sheets = await printed(tab, papers[0]);
  assert.equal(sheets.pop(), lettersOf(card("Wendy Adams", "Tea")));
  assert.equal(sheets.join(""), lettersOf(card("Leela Nair", ...feasts)));
  assert.ok(sheets.length > 1 && !sheets.includes(""));
}

await withTab(process.env.SITE, async (tab) => {
  await eachHouseholdHasItsOwnSheet(tab);
  await eachGuestHasTheirOwnSheet(tab);
  await aLinkPrintsOnlyItsCard(tab);
  await onlyTheChangedArePrinted(tab);
  await aLostEventIsPrintedOnlyAsAWarning(tab);
  await theWarningOfASharedNameIsNotPrinted(tab);
  await aLongCardEndsBeforeTheNextBegins(tab);
});
