# Pipeline Backpressure Simulator

This HTTP service is for data engineers who size the queues between the stages of a pipeline. It shows
how a slow stage pushes back on the stages before it. You describe a *pipeline's* stages and arrivals,
and the service simulates it. Each further *run* tries other rates, capacities or watermarks. You can
compare the runs on a page, and download each one as a spreadsheet.

## An example

This pipeline gets 4 items in each step, and 20 during three bursts. Its `store` stage handles only
6.5. Would a faster one help? Paste this into a shell in the project's folder. It needs curl 7.82 or
later, and the first build takes a minute or two.

```sh
stet build
DATA=$(mktemp -d) tmp/main >tmp/server.log 2>&1 &
server=$!
url=http://127.0.0.1:8080
until curl -sf -o /dev/null $url/healthz; do sleep 1; done
api() { curl -sS -b tmp/cookies -c tmp/cookies "$@"; }

api -o /dev/null $url/join --json '{"name": "ann", "password": "a long password"}'

pipeline=$url/pipelines/$(api $url/pipelines --json '{"name": "ingest", "scenario": {
  "steps": 600,
  "arrivals": {"rate": 4, "bursts": [{"start": 30, "length": 20, "extra_rate": 16, "period": 200}]},
  "stages": [
    {"name": "parse", "service_rate": 15, "capacity": 200, "high_watermark": 160, "low_watermark": 80},
    {"name": "store", "service_rate": 6.5, "capacity": 100, "high_watermark": 80, "low_watermark": 30}
  ]}}' | cut -d '"' -f 4)

run=$pipeline/runs/$(api $pipeline/runs --json '{"name": "faster",
  "stages": [{"stage": "store", "service_rate": 10}]}' | cut -d '"' -f 4)

while api $pipeline | grep -q '"status":"waiting"'; do sleep 1; done
api $pipeline | grep -o '"end_to_end":{[^}]*}'
api -o tmp/faster.csv $run/sheet.csv
```

That starts a server with empty data, signs up, adds the pipeline and tries a `store` that handles 10.
It waits for the results, and then prints how many steps the items took from end to end. The first line
is for the pipeline as you described it, whose run is named "baseline". The second is for "faster".

```text
"end_to_end":{"items":3344,"mean":19.53,"p50":18,"p95":43,"p99":45,"max":46,"pending":16,"oldest_pending":3}
"end_to_end":{"items":3344,"mean":8.79,"p50":4,"p95":22,"p99":24,"max":24,"pending":16,"oldest_pending":3}
```

Both runs finish 3,344 items, and the 16 that are left are at most 3 steps old. So the slower `store`
does catch up after each burst, and a faster one adds no throughput. What it buys is a shorter wait:
95% of the items are through within 22 steps, where they took up to 43.

The spreadsheet is now in tmp/faster.csv. It has a row for each step, which shows how full each queue
was and what was paused. To see both runs' charts, open http://127.0.0.1:8080 in a browser, sign in as
`ann` with `a long password`, and choose the pipeline. When you're done, run `kill $server`.

## Using the service

| Route | What it does |
|-|-|
| `POST /join`, `/login`, `/logout`, `DELETE /me` | Accounts |
| `POST`, `GET /pipelines` | Adds a pipeline, or lists yours |
| `GET`, `DELETE /pipelines/:id` | A pipeline with its runs |
| `POST /pipelines/:id/runs` | Adds a run, with other `stages` or `watermarks` |
| `GET`, `DELETE /pipelines/:id/runs/:run_id` | A run, which is `waiting`, or `finished` with a `summary`, `delays` and `warnings` |
| `GET /pipelines/:id/runs/:run_id/sheet.csv` | Its spreadsheet |
| `GET /pipelines/:id/comparison` | The comparison page |
| `GET /pipelines/:id/events` | A server-sent `changed` event whenever its runs change |

### Trying other settings

A new run gives either `stages` or `watermarks`. An entry of `stages` may have any of `service_rate`,
`capacity`, `high_watermark` and `low_watermark`, and one of `watermarks` has just the last two.
Whatever is left out is the pipeline's. If a stage is unknown, is named twice or would become one that
a new pipeline couldn't have, the answer is 400, and its `field` begins with that entry. This
body tries other watermarks:

    {"name": "narrow", "watermarks": [{"stage": "store", "high_watermark": 60, "low_watermark": 50}]}

### The comparison page and the spreadsheet

On a pipeline's page, each run's row has the settings that it changed, its delays and its unfinished
items. Each chart has its own run's settings, and the items that ended queued and in service at that
stage. The page updates itself as runs finish. While its tab is hidden it holds no connection, and it
catches up when it's shown.

The spreadsheet has a row for the end of each step, with each queue's depth, the items in service and
the totals. The source and each stage have a state: `running`, `pauses`, `paused` or `resumes`.

### Names

A new name of a pipeline, a stage or a run gets 400, with that name's `field`, if it begins or ends
with white space or holds a control character. Both are as Unicode defines them, and nothing is
trimmed. Other names that look blank or alike are allowed, such as a zero-width space, or a Latin "a"
beside a Cyrillic one.

### Repeating a request safely

A request that adds or deletes a pipeline or a run may have an `Idempotency-Key` header, and for a day
a repeat of it gets the first reply. A member may have 5,000 keys in a day. A request with one more gets
429 and changes nothing, but repeats and requests without a key still work.

## How it's simulated

    source → [queue] stage → [queue] stage → finished

Time passes in steps, numbered from 1, and rates are items per step, with up to three decimals. A
stage's capacity and watermarks belong to the queue that it takes from, so they pause and resume
whatever comes *before* it. A burst adds its `extra_rate` for `length` steps from `start`, and again
every `period` steps if it has one. In each step:

1. From the last stage to the first, each one that isn't paused hands on the items that it finished,
   as far as the next queue has room. The rest stay in service. It then takes from its own queue the
   items that it will work on in the next step.
2. Unless it's paused, the source moves the items that are due into the first queue, as far as that
   has room. The rest are its *backlog*, and haven't arrived yet.
3. A queue at or above its high watermark pauses whatever feeds it, and one below its low watermark
   resumes that.

### Choosing the length of a step

An item spends at least one step in each queue, so a queue holds a step's worth of items even when
nothing is behind. Choose a step short enough for that to be small beside the watermarks: for 2,000
items a second and queues of 100, make a step a millisecond and the rate 2.

A run whose step may be too long keeps its figures, and says so. A stage gets a warning exactly when
twice its service rate is above its low watermark in that run, and its queue paused whatever feeds it
at least once. A finished run's `warnings` lists them in the stages' order, or is `[]`:

    "warnings": [{"kind": "step_too_long", "stage": "parse"}]

The comparison page marks that run's row, and explains the warning beside that stage's chart. A
warning is a reason to try shorter steps with smaller rates. It doesn't prove that the result is off.

A run without warnings may still need shorter steps. A stage can hold about a step's work in service,
which counts toward neither its capacity nor its watermarks, so a fast one can hide backpressure. Take
600 steps, arrivals of 2, and these stages:

| Stage | Service rate | Capacity | High watermark | Low watermark |
|-|-|-|-|-|
| parse | 1,000 | 200 | 160 | 80 |
| store | 1 | 100 | 80 | 30 |

The source never pauses, and `warnings` is `[]`. But parse ends with 468 items in service, more than
both capacities together. In steps a hundredth as long, the source pauses 3 times. So compare the items
in service in each chart's caption with that queue's watermarks.

### Starting with items in the queues

To see how long a pipeline takes to catch up after an outage, give a stage an `initial_depth`. That's
the number of items in its queue before step 1, from 0 to its capacity:

    {"name": "store", "service_rate": 6.5, "capacity": 100,
     "high_watermark": 80, "low_watermark": 30, "initial_depth": 50}

- It's 0 if left out, and replies leave out a 0. The comparison page gives any other under the stage's
  heading.
- Nothing starts in service. The stage takes these items from step 1 on, like any others.
- They come on top of the arrival pattern. For the totals and the delays, they fall due and arrive in
  step 1.
- Every run starts with its pipeline's items. A new run gets 400 if it gives `initial_depth`, or a
  capacity that's below it.
- The spreadsheet's first row is still the end of step 1. The summary and the charts go by the rows, so
  a peak can be below the initial depth.
- If a queue starts at or above that run's high watermark, whatever feeds it starts paused. Its first
  row then says `paused` or `resumes`, and that counts as one pause. It has no `pauses` row, and that
  queue's caption on the comparison page says so.

### Delays

Items keep their order. So item k falls due in the first step that ends with backlog plus arrived at k
or more, and it arrives, and finishes, in the first step that ends with that total at k or more. A
finished run's `delays` has two parts. `at_source` counts the steps from falling due to arriving, and
`end_to_end` those from falling due to finishing. Each has the figures in the example above.

- `items` got that far during the run. The next five figures are of their delays, and are left out if
  there are none. `p95` is the least delay that at least 95% of them don't exceed, and the mean's
  halves are rounded to even.
- `pending` items fell due and didn't get that far. `oldest_pending` is the last step minus the one in
  which the first of them fell due, and is left out if none is pending.

## Operating a server

    stet build
    tmp/main

It listens on http://127.0.0.1:8080 and keeps its data in data/. `HOST`, `PORT` and `DATA` change
those. Sessions are cookies, so to serve other machines, put it behind a proxy that does HTTPS, and
tell it so, with the name that it's reached by:

    STET_BEHIND_PROXY=https HOSTS=simulator.example.com tmp/main

The service is for a team's trusted network, so don't let strangers reach it. Anyone who can may sign
up, and the quotas don't stop them from filling its memory, since they're for each account.

### Memory

The server keeps its data in memory, and refuses to start with a limit below 512 MB. The limit is
`STET_MEMORY`, as in `STET_MEMORY=2G`, or else the container's or the machine's memory.

Allow 360 MB for each member who may use all of their quotas, or 170 MB if they send no idempotency
keys. At the largest sizes, 1,000 runs take about 120 MB, and the replies for 5,000 keys about 130 MB.

A new pipeline or run gets 507, and saves nothing, if the data and the results of all waiting runs might
take more than 70% of the limit. So a run that got 201 finishes without anyone deleting anything. When
memory is nearly full, a long run can take twice as long.

No result can be saved while the data takes 75% of the limit. That can happen if you lower the limit,
or if an earlier version accepted more runs than fit. The server still starts, and the waiting
runs finish once you raise the limit or something is deleted.

### Upgrading

Take a backup of the data before you upgrade, since an earlier version may refuse data that this one has
written to. This version opens whatever an earlier one stored, and no run's figures or spreadsheet change.

- A run from before there were warnings has them at once.
- A run from before there were delays gets them in the background once the server has started. Until
  then it's `finished` without `delays`, and its row on the page says that they're being worked out.
- A name from before names were checked stays as it is, and keeps working. The home page shows one that
  has only white space or control characters as "(no name)".

## What's proved and what's tested

*Proved* means that `stet prove` shows it for every input. The proofs about stored data assume that the
library's sign-in and store work. *Checked* means that the server tests it each time, and refuses what
fails. *Tested* means that `stet test --scripts` tries examples, or generated inputs and failures.

**No queue overflows, and no item is lost.**
- It's proved that no queue holds more than its capacity, and that each item that has arrived is in a
  queue, in service or finished.
- It's proved that items fall due exactly as the initial depths, the rate and the bursts say, and that
  each is in the backlog or has arrived.
- It's proved that each queue starts with exactly its initial depth, and that nothing starts in service.
- It's only tested that no number overflows at the limits, which would panic.

**The watermarks decide every pause.**
- It's proved that a stage or the source pauses exactly when the queue after it reaches the high
  watermark, and resumes exactly when that falls below the low one. It starts paused exactly if that
  queue starts at or above the high watermark. While it's paused, it takes and hands on nothing.
- It's proved that whatever feeds a full queue is paused, and that whatever feeds an empty one isn't.
- It's proved that a stage that has items and isn't down moves in every step, if it's the last or the
  next queue is empty. So no choice of watermarks brings a pipeline to a standstill. That a burst drains
  completely if no stage is down is only tested.

**Each stage works at its rate.**
- It's proved that a stage that isn't paused works at exactly its rate, unless it runs out of items in
  service or fills the next queue. A full queue can delay whole items, but never costs it the work on a
  part of one. Over any stretch of steps, what it hands on never gets a whole item ahead of its rate.
- It's proved that such a stage takes just the items that it needs for the next step, or all that are
  queued if that's fewer. A source that isn't paused only keeps items back if the first queue is full.
- It's only tested that the simulator agrees with a model that moves one item at a time, with rates in
  thousandths and up to 20 stages.

**A run has the settings that you asked for, or is refused.**
- It's proved that trying other settings gives each named stage those, and changes nothing else. They're
  refused exactly if a stage is unknown or named twice, or wouldn't have 1 ≤ low watermark < high
  watermark ≤ capacity and room for its initial depth.
- It's proved that a new run differs from its pipeline only in its stages' rates, capacities and
  watermarks, so it has the same initial depths.
- A new pipeline's stages are checked against the same conditions as they're read. Each new name is
  checked as it's saved.
- It's only tested that the routes pass on what was sent, and give the right reason for a refusal.

**A run's figures are right.**
- It's proved that a run's report has a summary and a chart for each stage, with the summaries in the
  stages' order. Its totals account for every item that fell due, and no peak is above its queue's
  capacity. That each figure and chart is the right one is only tested.
- It's proved that each part of the delays counts every item that fell due once, and that `items` is the
  summary's number that arrived or finished.
- It's proved that the mean, the percentiles, the longest delay and the oldest pending age follow exactly
  from each step's totals, as "Delays" describes. That those totals are the spreadsheet's is only tested.
  So is that simulating a run twice is always enough to find its percentiles when memory is short.
- It's proved that the warnings are for just the stages that the rule names, in their order, going by the
  pauses that the summary counts. It's only tested that a lone stage has a warning whenever its queue
  makes it finish fewer items.
- Those proofs stop at the calculation. It's only tested that each run gets the report of its own
  scenario, and that the replies and the page show it. That a saved report has each of its run's stages
  is checked.

**The spreadsheet and the page show the same run.** This is only tested.
- Tests check the capacities, the order of pauses and resumes and the count of items in the spreadsheet
  itself, and compare it with the summary, the delays, the charts and their captions. A long one is
  checked where its batches meet.
- test/live.sh checks that an open page updates itself, and holds no connection while it's hidden. It
  has stand-ins for the browser's document and event stream, and is skipped if there's no `nodejs`. No
  test uses a real browser.

**An accepted run finishes, and members take turns.** This is only tested.
- Tests crash the server and fill its disk. test/full_memory.sh fills a real server's memory at 512 MB,
  and another test simulates the longest runs in 2 MB.
- Tests check that the largest pipeline works, and that one member's long runs don't hold up another's,
  even after a restart, a full disk or a save that fails partway through a backlog. Nor do their downloads.

**What was stored stays as it was.**
- It's proved that a stored scenario never changes. Nor does a stored report, except to get delays if it
  has none.
- It's only tested that old runs' spreadsheets stay the same. Four are pinned, from the smallest rates to
  the largest.
- It's only tested that an upgrade does what "Upgrading" says, and that the delays which it adds agree
  with the summary. The scripts test/upgrade_*.sh open four earlier versions' data. They also check that
  a crash doesn't stop the delays, that no new run waits for all of them, and that a run whose queues
  start empty is as it was before there were initial depths.
- It's only tested that deleting a pipeline or a run deletes nothing else of its owner's, and that lists
  are in order. That no run is left without its pipeline is checked.

**Members are kept apart.**
- It's proved that whatever is saved or deleted for one member leaves the others' pipelines and runs alone.
- It's proved that looking up a pipeline or a run by its id gives the same row, or the same refusal,
  whatever other members have stored. That proof doesn't cover lists, or the rest of a reply.
- It's checked that a stored row is read only for its owner, and that each change is within the quotas.
- It's only tested that no reply shows or depends on another member's data, and that deleting an account
  deletes its rows. So is that a member's 5,001st idempotency key in a day is refused, even after a
  restart, and that a browser whose sign-in is refused gets the form again and is told why.

## Working on the code

NOTES.md lists the rules that must always hold, and the top of src/main.stet says what enforces each. A
module's own tests are beside it. Those that run the whole server in a simulation are in src/scenes/,
with a file for each topic. The scripts in test/ run the built server, and one runs the example above.
