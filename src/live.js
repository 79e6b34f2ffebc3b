// Keeps an open comparison page up to date. The server only says that something changed, and the
// page then fetches itself again.
const events = new EventSource("events");
const staleNote = document.getElementById("stale");
let latest = 0; // Fetches are numbered as they begin.
let shown = 0;

async function refresh() {
  const mine = ++latest;
  try {
    const response = await fetch(location.href);
    if (!response.ok) throw new Error(`the page got status ${response.status}`);
    const fresh = new DOMParser().parseFromString(await response.text(), "text/html");
    if (mine < shown) return; // Replies can arrive out of order.
    shown = mine;
    document.querySelector("main").replaceWith(fresh.querySelector("main"));

    // The events may have stopped meanwhile.
    if (mine === latest) staleNote.hidden = events.readyState === EventSource.OPEN;
  } catch {
    if (mine === latest) staleNote.hidden = false;
  }
}

// Each connection begins with this event, so nothing is missed while the browser reconnects.
events.addEventListener("changed", refresh);
events.addEventListener("error", () => (staleNote.hidden = false));
