// What someone sees who leaves a comparison page open. ../live.sh runs this.
import assert from "node:assert/strict";
import { test } from "node:test";
import { eventually, openTab } from "./tab.mjs";

const server = process.env.URL;

async function send(method, path, json, cookie = "") {
  const headers = { cookie, "content-type": "application/json" };
  const reply = await fetch(server + path, { method, headers, body: JSON.stringify(json) });
  assert.ok(reply.ok, `${method} ${path} got ${reply.status}`);
  return reply;
}

const joined = await send("POST", "/join", { name: "ann", password: "a long password" });
const cookie = joined.headers.get("set-cookie").split(";")[0];
const call = (method, path, json) => send(method, path, json, cookie);

const stage = { name: "a", service_rate: 1, capacity: 4, high_watermark: 4, low_watermark: 2 };
const scenario = { steps: 40, arrivals: { rate: 2 }, stages: [stage] };

// Adds a run, waits for it to finish, and returns its path.
async function addRun(pipeline, name) {
  const { id } = await (await call("POST", `${pipeline}/runs`, { name, watermarks: [] })).json();
  await whenFinished(pipeline);
  return `${pipeline}/runs/${id}`;
}

function whenFinished(pipeline) {
  return eventually(async () => !(await (await call("GET", pipeline)).text()).includes('"waiting"'));
}

// Each case gets a tab that's up to date, on a pipeline with three finished runs. Deleting a run is
// a single change, and so makes the script fetch exactly once.
function withTab(title, steps) {
  test(title, async () => {
    const { id } = await (await call("POST", "/pipelines", { name: "ingest", scenario })).json();
    const pipeline = `/pipelines/${id}`;
    const runs = [await addRun(pipeline, "tight"), await addRun(pipeline, "loose")];
    const tab = await openTab(`${server}${pipeline}/comparison`, cookie);
    const deleteRun = async () => {
      await call("DELETE", runs.shift());
      return tab.nextFetch();
    };

    try {
      await (await tab.nextFetch()).answer();
      assert.deepEqual(shown(tab), ["baseline", "loose", "tight"]);
      assert.ok(!tab.saysItIsStale());
      await steps({ tab, pipeline, deleteRun });
    } finally {
      tab.events.cut();
    }
  });
}

// The names of the runs that have a chart, sorted.
function shown(tab) {
  return [...tab.content().matchAll(/<figure><b>(.*?)<\/b>/g)].map(([, name]) => name).sort();
}

// What a page that was loaded now would show.
async function currentContent(pipeline) {
  return (await (await call("GET", `${pipeline}/comparison`)).text()).match(/<main>.*<\/main>/s)[0];
}

withTab("a run's chart appears once it has finished", async ({ tab, pipeline }) => {
  await addRun(pipeline, "another");
  while (!shown(tab).includes("another")) await (await tab.nextFetch()).answer();
  assert.ok(!tab.content().includes("Simulating") && !tab.saysItIsStale());
});

withTab("a late reply or failure doesn't replace a newer page", async ({ tab, deleteRun }) => {
  tab.events.dispatchEvent(new Event("changed"));
  const [oldest, older, newest] = [await tab.nextFetch(), await deleteRun(), await deleteRun()];
  await newest.answer();
  await older.answer();
  await oldest.fail();
  assert.deepEqual(shown(tab), ["baseline"]);
  assert.ok(!tab.saysItIsStale());
});

withTab("a page keeps up when changes come faster than its replies", async ({ tab, deleteRun }) => {
  const [older] = [await deleteRun(), await deleteRun()];
  await older.answer();
  assert.deepEqual(shown(tab), ["baseline", "loose"]);
});

// Three fetches overlap, and end in each order. Each character of `outcomes` says how one ends.
for (const order of ["012", "021", "102", "120", "201", "210"]) {
  for (const outcomes of ["+++", "++-", "+-+", "+--", "-++", "-+-", "--+", "---"]) {
    withTab(`the newest reply so far is shown: ${order} ${outcomes}`, async (opened) => {
      const { tab, pipeline, deleteRun } = opened;
      const fetches = [await deleteRun(), await deleteRun()];
      const { runs } = await (await call("GET", pipeline)).json();
      await call("DELETE", `${pipeline}/runs/${runs[0].id}`);
      fetches.push(await tab.nextFetch());

      let fewestRuns = 3; // Each fetch has one run fewer than the one before.
      let hasLatestFailed = false;
      for (const at of [...order].map(Number)) {
        if (outcomes[at] === "+") {
          await fetches[at].answer();
          fewestRuns = Math.min(fewestRuns, 2 - at);
        } else {
          await fetches[at].fail();
          hasLatestFailed ||= at === 2;
        }

        assert.equal(shown(tab).length, fewestRuns);
        assert.equal(tab.saysItIsStale(), hasLatestFailed);
      }
    });
  }
}

for (const [what, spoil] of [
  ["fails", (fetch) => fetch.fail()],
  ["is refused", (fetch) => fetch.answer(503)],
]) {
  withTab(`if a fetch ${what}, the page says so until one works`, async ({ tab, deleteRun }) => {
    await spoil(await deleteRun());
    assert.deepEqual(shown(tab), ["baseline", "loose", "tight"]);
    assert.ok(tab.saysItIsStale());

    await (await deleteRun()).answer();
    assert.deepEqual(shown(tab), ["baseline"]);
    assert.ok(!tab.saysItIsStale());
  });
}

withTab("a page catches up on what it missed while it was cut off", async ({ tab, pipeline }) => {
  tab.events.cut();
  await eventually(tab.saysItIsStale);
  await addRun(pipeline, "missed");

  tab.events.connect();
  await (await tab.nextFetch()).answer();
  assert.deepEqual(shown(tab), ["baseline", "loose", "missed", "tight"]);
  assert.ok(!tab.saysItIsStale());
});

withTab("a reply after the events stop leaves the warning up", async ({ tab, deleteRun }) => {
  const slow = await deleteRun();
  tab.events.cut();
  await eventually(tab.saysItIsStale);

  await slow.answer();
  assert.deepEqual(shown(tab), ["baseline", "loose"]);
  assert.ok(tab.saysItIsStale());
});

withTab("a hidden page closes its events, and catches up when shown", async ({ tab, pipeline }) => {
  await tab.setHidden(true);
  assert.equal(tab.openStreams(), 0);
  await addRun(pipeline, "missed");

  await tab.setHidden(false);
  assert.ok(!tab.saysItIsStale());
  await (await tab.nextFetch()).answer();
  assert.equal(tab.content(), await currentContent(pipeline));
  assert.deepEqual(shown(tab), ["baseline", "loose", "missed", "tight"]);
  assert.equal(tab.openStreams(), 1);
  assert.ok(!tab.saysItIsStale());
});

// Each order of four steps, from a tab that's opened shown or hidden. A step hides or shows the
// tab (t), adds a run (r), or answers the fetches that are waiting (a).
const stepLists = [1, 2, 3, 4].reduce(
  (lists) => lists.flatMap((list) => [..."tra"].map((step) => list + step)),
  [""],
);

for (const isOpenedHidden of [false, true]) {
  for (const steps of stepLists) {
    const title = `${isOpenedHidden ? "hidden" : "shown"} ${steps}`;
    test(`a page is connected only while it's shown, and misses nothing: ${title}`, async () => {
      const { id } = await (await call("POST", "/pipelines", { name: "ingest", scenario })).json();
      const pipeline = `/pipelines/${id}`;
      let hidden = isOpenedHidden;
      const tab = await openTab(`${server}${pipeline}/comparison`, cookie, { hidden });
      const answerAll = () => Promise.all(tab.fetches.splice(0).map((held) => held.answer()));
      function check() {
        if (hidden) assert.equal(tab.connections(), 0);
        else assert.equal(tab.openStreams(), 1);
        assert.ok(!tab.saysItIsStale());
      }

      // A page fetches as soon as it connects. Waiting for that lets the next step interrupt it.
      async function setHidden(isHidden) {
        if (isHidden !== hidden) await tab.setHidden((hidden = isHidden));
        check();
        if (!hidden) await eventually(() => tab.connections() > 1);
      }

      try {
        await setHidden(isOpenedHidden);
        for (const step of steps) {
          if (step === "t") await setHidden(!hidden);
          if (step === "r") await addRun(pipeline, "another");
          if (step === "a") await answerAll();
          check();
        }

        // Once it's shown, it catches up and goes on updating.
        if (hidden) await setHidden(false);
        for (const change of [() => whenFinished(pipeline), () => addRun(pipeline, "last")]) {
          await change();
          const current = await currentContent(pipeline);
          await eventually(async () => (await answerAll()) && tab.content() === current);
          check();
        }
      } finally {
        tab.events?.cut();
        await call("DELETE", pipeline);
      }
    });
  }
}

withTab("a page whose pipeline was deleted while it was hidden says so", async (opened) => {
  const { tab, pipeline } = opened;
  await tab.setHidden(true);
  await call("DELETE", pipeline);
  await tab.setHidden(false);
  await eventually(tab.saysItIsStale);
});

withTab("a page that's shown again still says when a fetch fails", async ({ tab }) => {
  await tab.setHidden(true);
  assert.equal(tab.openStreams(), 0);
  await tab.setHidden(false);
  await (await tab.nextFetch()).fail();
  assert.ok(tab.saysItIsStale());
});

withTab("a deleted pipeline's page says that it has stopped", async ({ tab, pipeline }) => {
  await call("DELETE", pipeline);
  await eventually(tab.saysItIsStale);
});
