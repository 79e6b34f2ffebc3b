# Notes

## Rules that must always hold

1. **Capacity.** No queue ever holds more than its capacity, even before step 1.
2. **Pauses.** A stage pauses only when the queue after it reaches the high watermark, and resumes only
   when that queue falls below the low watermark. While it's paused, it moves nothing. A queue that
   starts at or above its high watermark has already paused its feeder, and that counts as one pause.
3. **Valid stages.** In a pipeline or a run, a stage is refused with 400 unless 1 ≤ low watermark < high
   watermark ≤ capacity, and its initial depth is at most its capacity. Nothing is adjusted to fit.
4. **No lost items.** At every step, each item that has fallen due is in the source's backlog or has
   arrived, and each that has arrived is in a queue, in service or finished. The backlog has no limit.
5. **Rates.** A stage that isn't paused works at its rate, unless it runs out of items or the next queue
   fills. It never works faster.
6. **A run's settings.** A run is its pipeline's scenario with just the service rates, capacities and
   watermarks that were asked for. So it starts with exactly its pipeline's items, each in the queue
   that it was given for. They come on top of the arrival pattern, and fall due and arrive in step 1.
7. **Results.** A run that was accepted gets its result, with a summary and a chart for each stage, even
   after a crash and however full memory is with others' data. One that there's no room for gets 507,
   and nothing is saved. A server whose data already takes 75% of its memory limit still starts, and
   its waiting runs finish once there's room.
8. **Stored runs.** Whatever any version stored still opens and works, under the name that it was given.
   A run's summary, warnings, delays and spreadsheet never change once they've been shown. A run from
   before there were warnings has them too. One from before there were delays stays `finished`, and
   gets them without anyone asking, even after a crash, and without holding up the server's start.
9. **Agreement.** A run's summary, its delays and what the page says of it all agree with its
   spreadsheet. In each part of the delays, every item that fell due is counted once, in `items` or
   `pending`. The captions have every item that ended in a queue or in service, and one says that its
   count includes a pause with no `pauses` row exactly when its queue starts at or above that run's
   high watermark. Nothing on the page gives one run's setting as if it were every run's.
10. **Warnings.** A finished run warns of a stage exactly when twice its service rate is above its low
    watermark in that run, and its queue paused whatever feeds it at least once. The page and the
    replies agree.
11. **Turns.** Members take turns at the workers, even after a restart or a failed save. Nobody's run
    waits for all of another member's, and no new run waits for all the old ones to get their delays.
12. **Privacy.** Nobody else can see or change a member's pipelines and runs. A member shares a run by
    sending its spreadsheet.
13. **Names.** A new name of a pipeline, a stage or a run doesn't begin or end with white space, or hold
    a control character. Nothing is trimmed.
14. **Idempotency keys.** A member has at most 5,000 in a day. A request with one more gets 429 and
    changes nothing. The limit never refuses a repeat, a request without a key or another member.

## Other rules

- A scenario has up to 1,000,000 steps, 20 stages and 100 bursts. A rate is from 0 to 1,000,000, a
  capacity is at most 1,000,000,000, and a name has 1 to 80 characters.
- Runs may share a name, and a pipeline may be left with no runs.
- Each stage needs a name of its own, and a burst can't be longer than its period. Bursts that
  overlap add up.
- A service rate of 0 is allowed, and models a stage that's down.
- A stage can't save up idle time, or the time that it lost to a full queue, beyond a fraction of one
  item.
- In a new run, a list or a setting that's `null` counts as left out. An entry of `stages` may give no
  settings, or the pipeline's own, and the run's row then shows no difference for them.
- An `initial_depth` of `null` gets 400, and so does a new run that gives the pipeline's own.
- A run stops after its steps, even if items are still on their way.
- A summary's `pauses.steps` counts the steps that ended with that stage paused. A stage's `pauses`
  are its own, and were caused by the next stage's queue. A pause that began before step 1 and ended
  in it adds one to `pauses.count`, and nothing to `pauses.steps`.
- The unfinished items in a run's row are `end_to_end`'s pending ones, so they include the source's
  backlog.
- Runs that were stored without delays get them one at a time, with members taking turns.
- A member may keep 200 pipelines and 1,000 runs, with 50 in one pipeline. Past that, they get 409.
  Replies that are kept for idempotency keys don't count toward these quotas.
- Signing up, in or out keeps no idempotency key, so rule 14 doesn't refuse those.
- Each waiting run is taken to need room for the largest report. So when memory is nearly full, a run
  that got 507 may be accepted once the others have finished.
- Pipelines and runs are listed in the order that they were added.
- Deleting a pipeline deletes its runs, and deleting an account deletes its pipelines.
- A spreadsheet is made by simulating the stored scenario again, so it can be downloaded while the run
  is still waiting. A member downloads one of over 5,000 steps at a time, and a second gets 429.
  Shorter ones can overlap, but a member who asks for hundreds at once gets 503 for some.
- A chart of more than 200 steps shows the least and greatest depth in each 200th of the run.
- Whenever the sign-in form is refused, a caller that asks for HTML gets the form again, with a plain
  sentence on what's wrong. Other callers get JSON, with the same status. A request to a host name
  that the server doesn't answer to always gets its 421 as JSON.
- A comparison page says that it has stopped updating while it's cut off from the server's events, or
  if its latest refresh failed. Having been hidden doesn't make it say so.
- A comparison page that's opened in a hidden tab makes no connection until it's shown.
