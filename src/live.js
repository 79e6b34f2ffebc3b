// Keeps an open comparison page up to date. The server only says that something changed, and the
// page then fetches itself again.
const staleNote = document.getElementById("stale");
let events; // The event stream, which is open only while the tab is shown.
let fetches; // Aborts the fetches that began since the tab was last shown.
let latest = 0; // Fetches are numbered as they begin.
let shown = 0;

async function refresh() {
  const mine = ++latest;
  try {
    const response = await fetch(location.href, { signal: fetches.signal });
    if (!response.ok) throw new Error(`the page got status ${response.status}`);
    const fresh = new DOMParser().parseFromString(await response.text(), "text/html");
    if (mine < shown) return; // Replies can arrive out of order.
    shown = mine;
    document.querySelector("main").replaceWith(fresh.querySelector("main"));

    // The events may have stopped meanwhile.
    if (mine === latest) staleNote.hidden = events.readyState === EventSource.OPEN;
  } catch {
    if (mine === latest) staleNote.hidden = false;
  }
}

// A browser allows only about six connections to one server, so a hidden tab holds none.
function followVisibility() {
  events?.close();
  fetches?.abort();
  latest++; // So that an aborted fetch doesn't count as the latest one failing.
  if (document.hidden) return;

  fetches = new AbortController();
  events = new EventSource("events");

  // Each connection begins with this event, so nothing is missed while the page has none.
  events.addEventListener("changed", refresh);
  events.addEventListener("error", () => (staleNote.hidden = false));
}

document.addEventListener("visibilitychange", followVisibility);
followVisibility();
