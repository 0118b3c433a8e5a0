// Keeps the page's live region current, and shows a warning whenever it can't. See live.stet.
"use strict";

const region = document.getElementById("live");
const warning = document.getElementById("not-live");
const address = warning.querySelector("a").href;

const partsOf = (element) => Array.from(element.children, (part) => part.innerHTML);

// The parts as the server last sent them. A browser's extensions may have edited the page's own.
let shown = partsOf(region);
let events = null;
let lastStarted = 0;
let lastFinished = 0;

// Returns the markup of the region's parts as they are now, or null if the server didn't send them.
async function fetchParts() {
  try {
    const response = await fetch(address, { cache: "no-store", signal: AbortSignal.timeout(10_000) });
    const page = new DOMParser().parseFromString(await response.text(), "text/html");
    const fresh = page.getElementById("live");
    return fresh?.children.length === shown.length ? partsOf(fresh) : null;
  } catch {
    return null;
  }
}

// A part that hasn't changed is left alone, so it keeps the focus and whatever was typed into it.
function show(parts) {
  parts.forEach((markup, i) => {
    if (markup !== shown[i]) region.children[i].innerHTML = markup;
  });
  shown = parts;
}

async function refresh() {
  const turn = ++lastStarted;
  const parts = await fetchParts();
  if (turn < lastFinished) return; // A slow reply mustn't replace a newer one.
  lastFinished = turn;

  if (parts !== null) show(parts);
  warning.hidden = parts !== null && events?.readyState === EventSource.OPEN;
}

// A browser allows only a few connections to a server, so a tab that's out of sight gives up its
// own. Each new stream begins with an event, which brings the page up to date.
function reconnect() {
  events?.close();
  events = null;
  if (document.hidden) return;

  events = new EventSource("/events");
  events.addEventListener("changed", refresh);
  events.addEventListener("error", () => (warning.hidden = false));
}

// The Back button can restore a page as it was left, and the next person mustn't find it signed.
addEventListener("pagehide", () => {
  for (const field of document.querySelectorAll("input[type=password]")) field.value = "";
});

document.addEventListener("visibilitychange", reconnect);
reconnect();

// A stream can die without an error, and a browser doesn't retry one that was refused.
setInterval(() => {
  if (events === null) return;
  if (events.readyState === EventSource.CLOSED) reconnect();
  refresh();
}, 15_000);
