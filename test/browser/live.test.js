const assert = require("node:assert/strict");
const fs = require("node:fs");
const test = require("node:test");
const vm = require("node:vm");

const script = fs.readFileSync(`${__dirname}/../../src/live.js`, "utf8");
const settle = () => new Promise(setImmediate);

// As in a browser, setting a part's markup loses what was typed into it, even if that's the same.
class Part {
  constructor(markup) { this.innerHTML = markup; }
  get innerHTML() { return this.markup; }
  set innerHTML(markup) { Object.assign(this, { markup, typed: "" }); }
}

// A region is written as its parts' markup, with | between them.
const regionOf = (markup) => ({ children: markup.split("|").map((part) => new Part(part)) });
const markupOf = (region) => region.children.map((part) => part.innerHTML).join("|");

// Runs live.js in a fake page. A fetch waits until the test answers it, with the markup of the new
// region, or with "" for a page that has none.
function openPage(markup = "old") {
  const page = { streams: [], fetches: [], region: regionOf(markup), password: { value: "" } };
  page.warning = { hidden: true, querySelector: () => ({ href: "/proposals/1" }) };
  page.document = {
    hidden: false,
    getElementById: (id) => ({ live: page.region, "not-live": page.warning })[id],
    querySelectorAll: (selector) => ({ "input[type=password]": [page.password] })[selector],
    addEventListener: (name, listener) => (page[name] = listener),
  };

  vm.runInNewContext(script, {
    AbortSignal,
    addEventListener: (name, listener) => (page[name] = listener),
    document: page.document,
    setInterval: (tick) => (page.tick = tick),
    fetch: () =>
      new Promise((resolve, fail) => {
        page.fetches.push({ answer: (markup) => resolve({ text: async () => markup }), fail });
      }),
    DOMParser: class {
      parseFromString = (markup) => ({ getElementById: () => (markup ? regionOf(markup) : null) });
    },
    EventSource: class {
      static OPEN = 1;
      static CLOSED = 2;
      readyState = 1;
      constructor() { page.streams.push(this); }
      addEventListener(name, listener) { this[name] = listener; }
      close() { this.readyState = 2; }
    },
  });

  return page;
}

test("news replaces the region, and a slow reply doesn't bring back old values", async () => {
  const page = openPage();
  page.streams[0].changed();
  page.streams[0].changed();
  page.fetches[1].answer("newest");
  await settle();
  page.fetches[0].answer("older");
  await settle();
  assert.equal(markupOf(page.region), "newest");
  assert.ok(page.warning.hidden);
});

test("what was typed into a part stays until that part changes", async () => {
  const page = openPage("summary|form|G54");
  const form = page.region.children[1];
  form.typed = "bo pas";
  form.markup = "form, as an extension edited it";

  for (const [markup, typed] of [
    ["summary|form|G54 G55", "bo pas"],
    ["new summary|form|G54 G55", "bo pas"],
    ["new summary|refusal|G54 G55", ""],
    ["summary|form|G54", ""],
  ]) {
    page.streams[0].changed();
    page.fetches.at(-1).answer(markup);
    await settle();
    assert.equal(form.typed, typed);
    assert.equal(markupOf(page.region).replace(", as an extension edited it", ""), markup);
  }
});

test("a page that's left keeps no password for the Back button to bring back", () => {
  const page = openPage();
  page.password.value = "bo password";
  page.pagehide();
  assert.equal(page.password.value, "");
});

test("a refresh that fails or is refused shows the warning, until one works", async () => {
  for (const spoil of [
    (fetch) => fetch.fail(new Error("offline")),
    (fetch) => fetch.answer(""),
    (fetch) => fetch.answer("another build's|layout"),
  ]) {
    const page = openPage();
    page.streams[0].changed();
    spoil(page.fetches[0]);
    await settle();
    assert.deepEqual([markupOf(page.region), page.warning.hidden], ["old", false]);

    page.tick();
    page.fetches[1].answer("new");
    await settle();
    assert.deepEqual([markupOf(page.region), page.warning.hidden], ["new", true]);
  }
});

test("a stream that's refused shows the warning, and is opened again", () => {
  const page = openPage();
  page.streams[0].close();
  page.streams[0].error();
  assert.ok(!page.warning.hidden);
  page.tick();
  assert.equal(page.streams.length, 2);
});

test("a tab has a stream only while it's in sight", () => {
  const page = openPage();
  for (const hidden of [true, false]) {
    page.document.hidden = hidden;
    page.visibilitychange();
    page.tick();
    assert.equal(page.streams.filter((stream) => stream.readyState === 1).length, hidden ? 0 : 1);
  }
});
