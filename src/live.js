// Keeps the page's live region current, and shows a warning whenever it can't. See live.stet.
"use strict";

const region = document.getElementById("live");
const warning = document.getElementById("not-live");
const address = warning.querySelector("a").href;

let events = null;
let lastStarted = 0;
let lastFinished = 0;

// Returns the region's markup as it is now, or null if the server didn't send it.
async function fetchRegion() {
  try {
    const response = await fetch(address, { cache: "no-store", signal: AbortSignal.timeout(10_000) });
    const page = new DOMParser().parseFromString(await response.text(), "text/html");
    return page.getElementById("live")?.innerHTML ?? null;
  } catch {
    return null;
  }
}

async function refresh() {
  const turn = ++lastStarted;
  const markup = await fetchRegion();
  if (turn < lastFinished) return; // A slow reply mustn't replace a newer one.
  lastFinished = turn;

  if (markup !== null && markup !== region.innerHTML) region.innerHTML = markup;
  warning.hidden = markup !== null && events?.readyState === EventSource.OPEN;
}

// A browser allows only a few connections to a server, so a tab that's out of sight gives up its
// own. Each new stream begins with an event, which brings the page up to date.
function reconnect() {
  events?.close();
  events = null;
  if (document.hidden) return;

  events = new EventSource("/events");
  events.addEventListener("changed", refresh);
  events.addEventListener("error", () => (warning.hidden = false));
}

document.addEventListener("visibilitychange", reconnect);
reconnect();

// A stream can die without an error, and a browser doesn't retry one that was refused.
setInterval(() => {
  if (events === null) return;
  if (events.readyState === EventSource.CLOSED) reconnect();
  refresh();
}, 15_000);
