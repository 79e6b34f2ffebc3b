// A stand-in for a browser's tab, with just what src/live.js uses. The page, its script and its
// events all come from the real server. The script's fetches wait until a test answers them.
import assert from "node:assert/strict";
import { setImmediate, setTimeout } from "node:timers/promises";
import vm from "node:vm";

export async function eventually(condition) {
  const deadline = Date.now() + 60_000;
  while (!(await condition())) {
    assert.ok(Date.now() < deadline, `gave up on: ${condition}`);
    await setTimeout(10);
  }
}

class Document extends EventTarget {
  hidden = false;

  constructor(html) {
    super();
    this.html = html;
  }

  // A selector can only be a tag's name.
  querySelector(tag) {
    const [html] = this.html.match(new RegExp(`<${tag}\\b.*?</${tag}>`, "s")) ?? [];
    if (!html) return null;
    return { html, replaceWith: (other) => (this.html = this.html.replace(html, () => other.html)) };
  }

  // An element can only be shown or hidden.
  getElementById(id) {
    const findTag = () => this.html.match(new RegExp(`<[^>]* id="${id}"[^>]*>`))?.[0];
    if (!findTag()) return null;
    return Object.defineProperty({}, "hidden", {
      get: () => findTag().includes(" hidden"),
      set: (isHidden) => {
        const shown = findTag().replace(" hidden", "");
        this.html = this.html.replace(findTag(), isHidden ? shown.replace(">", " hidden>") : shown);
      },
    });
  }
}

// Unlike a browser's, it only reconnects when a test calls `connect`.
class EventStream extends EventTarget {
  static CONNECTING = 0;
  static OPEN = 1;
  static CLOSED = 2;
  readyState = EventStream.CONNECTING;

  constructor(request) {
    super();
    this.request = request;
    this.connect();
  }

  close() {
    this.readyState = EventStream.CLOSED;
    this.cut();
  }

  async connect() {
    const connection = new AbortController();
    this.cut = () => connection.abort();
    try {
      const response = await this.request(connection.signal);
      if (this.readyState === EventStream.CLOSED) return;
      if (!response.ok) {
        this.close(); // A browser doesn't try again after a refusal.
        this.dispatchEvent(new Event("error"));
        return;
      }

      assert.match(response.headers.get("content-type"), /^text\/event-stream/);
      this.readyState = EventStream.OPEN;
      let unread = "";
      for await (const text of response.body.pipeThrough(new TextDecoderStream())) {
        const messages = (unread + text).split("\n\n");
        unread = messages.pop();

        // A browser drops a message that has no data line.
        for (const message of messages.filter((lines) => /^data\b/m.test(lines))) {
          if (this.readyState === EventStream.CLOSED) return;
          this.dispatchEvent(new Event(message.match(/^event: ?(.*)$/m)?.[1] ?? "message"));
        }
      }
    } catch (error) {
      if (!connection.signal.aborted) throw error;
    }

    if (this.readyState === EventStream.CLOSED) return;
    this.readyState = EventStream.CONNECTING;
    this.dispatchEvent(new Event("error"));
  }
}

export async function openTab(href, cookie, { hidden = false } = {}) {
  const get = (address, signal) => fetch(new URL(address, href), { headers: { cookie }, signal });
  const document = new Document(await (await get(href)).text());
  document.hidden = hidden;
  const streams = [];
  let openFetches = 0;
  const tab = {
    // The script's fetches that the server has replied to, and that a test hasn't answered yet.
    fetches: [],
    openStreams: () => streams.filter((it) => it.readyState !== EventStream.CLOSED).length,
    connections: () => tab.openStreams() + openFetches,
    setHidden(isHidden) {
      document.hidden = isHidden;
      document.dispatchEvent(new Event("visibilitychange"));
      return setImmediate();
    },
    content: () => document.querySelector("main").html,
    saysItIsStale: () => !document.getElementById("stale").hidden,
    async nextFetch() {
      await eventually(() => tab.fetches.length > 0);
      return tab.fetches.shift();
    },
  };

  // A fetch holds its connection until it's answered, it fails or the script aborts it.
  function heldFetch(address, { signal } = {}) {
    let resolve, reject;
    const outcome = new Promise((...settlers) => ([resolve, reject] = settlers));
    signal?.addEventListener("abort", () => reject(signal.reason));
    openFetches += 1;
    get(address).then(async (reply) => {
      const body = await reply.text();

      // The script has finished with an answer by the time that these return.
      const answer = (status = reply.status) => {
        resolve({ status, ok: status === 200, text: async () => body });
        return setImmediate();
      };
      const fail = () => {
        reject(new TypeError("the network is down"));
        return setImmediate();
      };
      if (!signal?.aborted) tab.fetches.push({ answer, fail });
    });

    return outcome.finally(() => (openFetches -= 1));
  }

  const [, scriptAddress] = document.html.match(/<script type="module" src="(.*?)">/);
  const script = await get(scriptAddress);
  assert.match(script.headers.get("content-type"), /^text\/javascript/);
  vm.runInNewContext(`"use strict";${await script.text()}`, {
    document,
    location: { href },
    fetch: heldFetch,
    AbortController,
    DOMParser: class {
      parseFromString = (html) => new Document(html);
    },
    EventSource: class extends EventStream {
      constructor(address) {
        super((signal) => get(address, signal));
        streams.push(this);
        tab.events = this;
      }
    },
  });
  return tab;
}
