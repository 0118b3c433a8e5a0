const assert = require("node:assert/strict");
const fs = require("node:fs");
const test = require("node:test");
const vm = require("node:vm");

const script = fs.readFileSync(`${__dirname}/../../src/live.js`, "utf8");
const settle = () => new Promise(setImmediate);

// Runs live.js in a fake page. A fetch waits until the test answers it, with the markup of the new
// region, or with "" for a page that has none.
function openPage() {
  const page = { streams: [], fetches: [], region: { innerHTML: "old" } };
  page.warning = { hidden: true, querySelector: () => ({ href: "/proposals/1" }) };
  page.document = {
    hidden: false,
    getElementById: (id) => ({ live: page.region, "not-live": page.warning })[id],
    addEventListener: (name, listener) => (page[name] = listener),
  };

  vm.runInNewContext(script, {
    AbortSignal,
    document: page.document,
    setInterval: (tick) => (page.tick = tick),
    fetch: () =>
      new Promise((resolve, fail) => {
        page.fetches.push({ answer: (markup) => resolve({ text: async () => markup }), fail });
      }),
    DOMParser: class {
      parseFromString = (markup) => ({ getElementById: () => (markup ? { innerHTML: markup } : null) });
    },
    EventSource: class {
      static OPEN = 1;
      static CLOSED = 2;
      readyState = 1;
      constructor() { page.streams.push(this); }
      addEventListener(name, listener) { this[name] = listener; }
      close() { this.readyState = 2; }
    },
  });

  return page;
}

test("news replaces the region, and a slow reply doesn't bring back old values", async () => {
  const page = openPage();
  page.streams[0].changed();
  page.streams[0].changed();
  page.fetches[1].answer("newest");
  await settle();
  page.fetches[0].answer("older");
  await settle();
  assert.equal(page.region.innerHTML, "newest");
  assert.ok(page.warning.hidden);
});

test("a refresh that fails or is refused shows the warning, until one works", async () => {
  for (const spoil of [(fetch) => fetch.fail(new Error("offline")), (fetch) => fetch.answer("")]) {
    const page = openPage();
    page.streams[0].changed();
    spoil(page.fetches[0]);
    await settle();
    assert.deepEqual([page.region.innerHTML, page.warning.hidden], ["old", false]);

    page.tick();
    page.fetches[1].answer("new");
    await settle();
    assert.deepEqual([page.region.innerHTML, page.warning.hidden], ["new", true]);
  }
});

test("a stream that's refused shows the warning, and is opened again", () => {
  const page = openPage();
  page.streams[0].close();
  page.streams[0].error();
  assert.ok(!page.warning.hidden);
  page.tick();
  assert.equal(page.streams.length, 2);
});

test("a tab has a stream only while it's in sight", () => {
  const page = openPage();
  for (const hidden of [true, false]) {
    page.document.hidden = hidden;
    page.visibilitychange();
    page.tick();
    assert.equal(page.streams.filter((stream) => stream.readyState === 1).length, hidden ? 0 : 1);
  }
});
