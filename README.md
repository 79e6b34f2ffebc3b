# Pipeline Backpressure Simulator

An HTTP service that shows how a slow stage pushes back on the stages before it. Describe a
pipeline's stages and arrivals, try other rates, capacities and watermarks, compare the runs on a
page, and download each one as a spreadsheet.

## Running it

    stet build
    tmp/main

It listens on http://127.0.0.1:8080 and keeps its data in data/. `HOST`, `PORT` and `DATA` change
those. Sessions are cookies, so to serve other machines, put it behind a proxy that does HTTPS, and
tell it so, with the name that it's reached by:

    STET_BEHIND_PROXY=https HOSTS=simulator.example.com tmp/main

The service is for a team's trusted network, so don't let strangers reach it. Anyone who can may sign
up, and the quotas don't stop them from filling its memory, since they're for each account.

A request that adds or deletes a pipeline or a run may have an `Idempotency-Key` header, and for a day
a repeat of it gets the first reply. A member may have 5,000 keys in a day. A request with one more gets
429 and changes nothing, but repeats and requests without a key still work.

Sign up, and describe a pipeline. Its first run, named "baseline", starts in the background.

    curl -c cookies 127.0.0.1:8080/join --json '{"name": "ann", "password": "a long password"}'

    curl -b cookies 127.0.0.1:8080/pipelines --json '{"name": "ingest", "scenario": {
      "steps": 600,
      "arrivals": {"rate": 4, "bursts": [{"start": 30, "length": 20, "extra_rate": 16, "period": 200}]},
      "stages": [
        {"name": "parse", "service_rate": 15, "capacity": 200, "high_watermark": 160, "low_watermark": 80},
        {"name": "store", "service_rate": 6.5, "capacity": 100, "high_watermark": 80, "low_watermark": 30}
      ]}}'

With the `id` in that reply as `$PIPELINE`, try other settings. With the `id` in the next as `$RUN`,
read the run's summary and download its spreadsheet.

    curl -b cookies 127.0.0.1:8080/pipelines/$PIPELINE/runs --json '{"name": "faster",
      "stages": [{"stage": "store", "service_rate": 10}]}'

    curl -b cookies 127.0.0.1:8080/pipelines/$PIPELINE/runs --json '{"name": "narrow",
      "watermarks": [{"stage": "store", "high_watermark": 60, "low_watermark": 50}]}'

    curl -b cookies 127.0.0.1:8080/pipelines/$PIPELINE/runs/$RUN
    curl -b cookies -OJ 127.0.0.1:8080/pipelines/$PIPELINE/runs/$RUN/sheet.csv

A new run gives either `stages` or `watermarks`. An entry of `stages` may have any of `service_rate`,
`capacity`, `high_watermark` and `low_watermark`, and one of `watermarks` has just the last two.
Whatever is left out is the pipeline's. If a stage is unknown, is named twice or would become one that
a new pipeline couldn't have, the answer is 400, and its `field` begins with that entry.

A new name of a pipeline, a stage or a run gets 400, with that name's `field`, if it begins or ends
with white space or holds a control character. Both are as Unicode defines them, and nothing is
trimmed. Other names that look blank or alike are allowed, such as a zero-width space, or a Latin "a"
beside a Cyrillic one. Names that were stored before this rule stay as they are and keep working. The
home page shows one that has only white space or control characters as "(no name)".

To compare the runs, open http://127.0.0.1:8080 in a browser, sign in and choose the pipeline. Each
run's row has the settings that it changed, its delays and its unfinished items, and each chart has
its own run's settings, and the items that ended queued and in service at that stage. The page updates
itself as runs finish. While its tab is hidden it holds no connection, and it catches up when it's
shown.

| Route | What it does |
|-|-|
| `POST /join`, `/login`, `/logout`, `DELETE /me` | Accounts |
| `POST`, `GET /pipelines` | Adds a pipeline, or lists yours |
| `GET`, `DELETE /pipelines/:id` | A pipeline with its runs |
| `POST /pipelines/:id/runs` | Adds a run, with other `stages` or `watermarks` |
| `GET`, `DELETE /pipelines/:id/runs/:run_id` | A run, which is `waiting`, or `finished` with a `summary`, `delays` and `warnings` |
| `GET /pipelines/:id/runs/:run_id/sheet.csv` | Its spreadsheet |
| `GET /pipelines/:id/comparison` | The comparison page |
| `GET /pipelines/:id/events` | A server-sent `changed` event whenever its runs change |

## Memory

The server keeps its data in memory, and refuses to start with a limit below 512 MB. The limit is
`STET_MEMORY`, as in `STET_MEMORY=2G`, or else the container's or the machine's memory.

Allow 360 MB for each member who may use all of their quotas, or 170 MB if they send no idempotency
keys. At the largest sizes, 1,000 runs take about 120 MB, and the replies for 5,000 keys about 130 MB.

A new pipeline or run gets 507, and saves nothing, if the data and the results of all waiting runs might
take more than 70% of the limit. So a run that got 201 finishes without anyone deleting anything. When
memory is nearly full, a long run can take twice as long.

No result can be saved while the data takes 75% of the limit. That can happen if you lower the limit,
or if an earlier version accepted more runs than fit. Raise the limit, and the waiting runs finish.

## How it's simulated

    source → [queue] stage → [queue] stage → finished

Time passes in steps, numbered from 1, and rates are items per step, with up to three decimals. A
stage's capacity and watermarks belong to the queue that it takes from, so they pause and resume
whatever comes *before* it. A burst adds its `extra_rate` for `length` steps from `start`, and again
every `period` steps if it has one. In each step:

1. From the last stage to the first, each one that isn't paused hands on the items that it finished,
   as far as the next queue has room. The rest stay in service. It then takes from its own queue the
   items that it will work on in the next step.
2. Unless it's paused, the source moves the items that are due into the first queue, as far as that
   has room. The rest are its *backlog*, and haven't arrived yet.
3. A queue at or above its high watermark pauses whatever feeds it, and one below its low watermark
   resumes that.

An item spends at least one step in each queue, so a queue holds a step's worth of items even when
nothing is behind. Choose a step short enough for that to be small beside the watermarks: for 2,000
items a second and queues of 100, make a step a millisecond and the rate 2.

A run whose step may be too long keeps its figures, and says so. A stage gets a warning exactly when
twice its service rate is above its low watermark in that run, and its queue paused whatever feeds it
at least once. A finished run's `warnings` lists them in the stages' order, or is `[]`:

    "warnings": [{"kind": "step_too_long", "stage": "parse"}]

The comparison page marks that run's row, and explains the warning beside that stage's chart. A
warning is a reason to try shorter steps with smaller rates. It doesn't prove that the result is off.

A run without warnings may still need shorter steps. A stage can hold about a step's work in service,
which counts toward neither its capacity nor its watermarks, so a fast one can hide backpressure. Take
600 steps, arrivals of 2, and these stages:

| Stage | Service rate | Capacity | High watermark | Low watermark |
|-|-|-|-|-|
| parse | 1,000 | 200 | 160 | 80 |
| store | 1 | 100 | 80 | 30 |

The source never pauses, and `warnings` is `[]`. But parse ends with 468 items in service, more than
both capacities together. In steps a hundredth as long, the source pauses 3 times. So compare the items
in service in each chart's caption with that queue's watermarks.

The spreadsheet has a row for the end of each step, with each queue's depth, the items in service and
the totals. The source and each stage have a state: `running`, `pauses`, `paused` or `resumes`.

## Starting with items in the queues

To see how long a pipeline takes to catch up after an outage, give a stage an `initial_depth`. That's
the number of items in its queue before step 1, from 0 to its capacity:

    {"name": "store", "service_rate": 6.5, "capacity": 100,
     "high_watermark": 80, "low_watermark": 30, "initial_depth": 50}

- It's 0 if left out, and replies leave out a 0. The comparison page gives any other under the stage's
  heading.
- Nothing starts in service. The stage takes these items from step 1 on, like any others.
- They come on top of the arrival pattern. For the totals and the delays, they fall due and arrive in
  step 1.
- Every run starts with its pipeline's items. A new run gets 400 if it gives `initial_depth`, or a
  capacity that's below it.
- The spreadsheet's first row is still the end of step 1. The summary and the charts go by the rows, so
  a peak can be below the initial depth.
- If a queue starts at or above that run's high watermark, whatever feeds it starts paused. Its first
  row then says `paused` or `resumes`, and that counts as one pause. It has no `pauses` row, and that
  queue's caption on the comparison page says so.

Once this version has saved a pipeline or a run, an earlier one may refuse the data, so take a backup
before upgrading.

## Delays

Items keep their order. So item k falls due in the first step that ends with backlog plus arrived at k
or more, and it arrives, and finishes, in the first step that ends with that total at k or more. A
finished run's `delays` has two parts. `at_source` counts the steps from falling due to arriving, and
`end_to_end` those from falling due to finishing:

    "end_to_end": {"items": 3344, "mean": 19.53, "p50": 18, "p95": 43, "p99": 45, "max": 46,
      "pending": 16, "oldest_pending": 3}

- `items` got that far during the run. The next five figures are of their delays, and are left out if
  there are none. `p95` is the least delay that at least 95% of them don't exceed, and the mean's
  halves are rounded to even.
- `pending` items fell due and didn't get that far. `oldest_pending` is the last step minus the one in
  which the first of them fell due, and is left out if none is pending.

A run that was stored before there were delays gets them in the background once the server has
started. Until then it's `finished` without `delays`, and its row says that they're being worked out.
Once any run has delays, an earlier version refuses the data, so take a backup before upgrading.

## What's proved and what's tested

Proved of the simulator, for every scenario and step:
- Each queue starts with exactly its initial depth, and nothing starts in service. Whatever feeds it
  starts paused exactly if that depth is at or above the high watermark.
- No queue holds more than its capacity.
- A stage or the source pauses exactly when the queue after it reaches the high watermark, and resumes
  exactly when that falls below the low one. While it's paused, it takes and hands on nothing.
- Whatever feeds a full queue is paused, and whatever feeds an empty one isn't.
- Each item that has arrived is in a queue, in service or finished.
- Items fall due exactly as the initial depths, the rate and the bursts say, and each is in the backlog
  or has arrived. A source that isn't paused only keeps items back if the first queue is full.
- A stage that isn't paused works at exactly its rate, unless it runs out of items in service or fills
  the next queue. A full queue can delay whole items, but never costs it the work on a part of one.
- A stage that isn't paused takes just the items that it needs for the next step, or all that are
  queued if that's fewer.
- Over any stretch of steps, what a stage hands on never gets a whole item ahead of its rate.
- A stage that has items and isn't down moves in every step, if it's the last or the next queue is
  empty. So no choice of watermarks brings a pipeline to a standstill.

Proved of a run's report (its summary, charts, warnings and delays), as it's worked out:
- It has a summary and a chart for each stage, and the summaries are in the stages' order.
- Its totals account for every item that fell due, and no peak is above its queue's capacity. That
  each figure and chart is the right one is only tested.
- Its warnings are for just the stages that the rule names, in their order, going by the pauses that
  its summary counts.
- In each part of its delays, every item that fell due is counted once, and `items` is the summary's
  number that arrived or finished.
- The mean, the percentiles, the longest delay and the oldest pending age follow exactly from each
  step's totals, as "Delays" describes. That those totals are the spreadsheet's is only tested. So is
  that simulating a run twice is always enough to find its percentiles when memory is short.

The proofs above stop at the calculation. It's only tested that a pipeline is stored as it was sent,
that each run gets the report of its own scenario, and that the replies and the page show that report.
It's also only tested that delays which were added to an old run agree with its summary, and that no
number overflows at the limits, which would panic.

Proved of the service, assuming that the library's sign-in and store work:
- Trying other settings gives each named stage the ones that were asked for, and changes nothing else.
  They're refused exactly if a stage is unknown or named twice, or wouldn't have 1 ≤ low watermark <
  high watermark ≤ capacity and room for its initial depth. That the route passes on what was sent is
  only tested.
- A new run differs from its pipeline only in its stages' rates, capacities and watermarks, so it has
  the same initial depths.
- A stored scenario never changes. Nor does a stored report, except to get delays if it has none.
- Whatever is saved or deleted for one member leaves the others' pipelines and runs alone.
- Looking up a pipeline or a run by its id gives the same row, or the same refusal, whatever other
  members have stored. The proof doesn't cover lists, or the rest of a reply.

Checked at run time: a low watermark that isn't below its high one, or an initial depth above the
capacity, is refused as it's read, and a stored row is read only for its owner. Each change is checked
against the quotas, for a run without a pipeline, for a report that lacks one of its run's stages, and
for a new name that isn't allowed.

Only tested:
- That the simulator agrees with a model that moves one item at a time, with rates in thousandths and
  up to 20 stages, and that a burst drains completely if no stage is down.
- That a lone stage has a warning whenever its queue makes it finish fewer items.
- That old runs' spreadsheets stay the same. Four are pinned, from the smallest rates to the largest.
- That a run which was stored before there were warnings gets its own, with the same summary and
  spreadsheet. test/upgrade_adds_warnings.sh opens that version's data.
- That runs which were stored before there were delays get them, even after a crash, and that no new
  run waits for all of that. test/upgrade_adds_delays.sh opens that version's data.
- That a run whose queues start empty is as it was before there were initial depths, whether it's
  stored or new. test/upgrade_keeps_empty_queues.sh opens that version's data.
- That names which were stored before they were checked keep working. test/upgrade_keeps_names.sh opens that
  version's data.
- The spreadsheets and pages. Tests check the capacities, the order of pauses and resumes and the count
  of items in the spreadsheet itself, and compare it with the summary, the delays, the charts and their
  captions. A long one is checked where its batches meet.
- That an accepted run finishes after a crash or a full disk, that no reply shows or depends on another
  member's data, and that deleting an account deletes its rows.
- That every accepted run finishes when memory is full, and that simulating one can be done in 2 MB.
  test/full_memory.sh fills a real server at 512 MB.
- That a member's 5,001st idempotency key in a day is refused, even after a restart.
- That deleting a pipeline or a run deletes nothing else of its owner's, and that lists are in order.
- That the largest pipeline works, and that one member's long runs don't hold up another's, even after
  a restart, a full disk or a save that fails partway through a backlog. Nor do their downloads.
- That a browser whose sign-in is refused gets the form again, and is told why.
- That an open comparison page updates itself, and holds no connection while it's hidden. test/live.sh
  runs its script against the built server, with stand-ins for the browser's document and event
  stream, and is skipped if there's no `nodejs`. No test uses a real browser.
