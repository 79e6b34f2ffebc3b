# Notes

## Open questions

- Rule 5 is kept by refusing runs in time, so it can't cover data that already fills 75% of the memory
  limit when the server starts. That takes a lowered limit, or a backlog that an earlier version
  accepted. Those runs wait until the limit is raised or something is deleted. Should the server refuse
  to start then? It starts, since whatever was stored has to open.

## Rules that must always hold

1. No queue ever holds more than its capacity, even before step 1. So an initial depth above the
   capacity gets 400, as does a run that sets a capacity below it.
2. A stage pauses only when the queue after it reaches the high watermark, and resumes only when
   that queue falls below the low watermark. While it's paused, it moves nothing. A queue that starts
   at or above its high watermark has already paused its feeder, and that counts as one pause.
3. A configuration whose low watermark isn't below its high one is refused. So is a low watermark of
   0, or a high one above the capacity, which makes the smallest capacity 2.
4. At every step, each item that has arrived is in a queue, in service or finished.
5. A run that was accepted gets its result, even after a crash, and however full memory is with others'
   data. One that there's no room for gets 507, and nothing is saved. Its summary and warnings never
   change, and nor do its delays once they've been shown.
6. A run's spreadsheet shows the same run as its summary does, and neither changes, however long ago
   the run was stored.
7. Nobody else can see or change my pipelines and runs. I share a run by sending its spreadsheet.
8. A stage that isn't paused works at its rate, unless it runs out of items or the next queue fills.
   It never works faster.
9. Each item that has fallen due is in the source's backlog or has arrived. So a burst that doesn't
   fit in the first queue waits at the source, without limit, and nothing is dropped.
10. A run is its pipeline's scenario with just the service rates, capacities and watermarks that were
    asked for. Each of its stages is one that a new pipeline could have, and nothing is adjusted to
    fit. Its report has a summary and a chart for each stage.
11. Members take turns at the workers, even after a restart or a failed save. Nobody's run waits for
    all of another member's.
12. A finished run warns of a stage exactly when twice its service rate is above its low watermark in
    that run, and its queue paused whatever feeds it at least once. The page and the replies agree,
    and runs that were stored earlier have their warnings too.
13. A run's delays are exactly those that its spreadsheet shows, and in each part every item that fell
    due is counted once, in `items` or `pending`.
14. A run that was stored without delays stays `finished`, and gets them without anyone asking, even
    after a crash. That doesn't hold up the server's start, and no new run waits for all of it.
15. Nothing on the comparison page gives one run's setting as if it were every run's.
16. Every run starts with exactly the items that its pipeline gives, each in the queue that it was
    given for. They come on top of the arrival pattern, and fall due and arrive in step 1.
17. Stored runs, and new ones whose queues start empty, have the same summary, delays, warnings and
    spreadsheet as they had before there were initial depths.
18. What the page says of a run agrees with that run's spreadsheet. Its captions have every item that
    ended in a queue or in service. One says that its count includes a pause with no `pauses` row
    exactly when its queue starts at or above that run's high watermark.
19. A new name of a pipeline, a stage or a run doesn't begin or end with white space, or hold a
    control character. Nothing is trimmed. Whatever was stored still opens and works, under the name
    that it was given.
20. A member has at most 5,000 idempotency keys in a day. A request with one more gets 429 and changes
    nothing. Repeats of kept keys, requests without a key and other members are unaffected.

## Other rules

- A scenario has up to 1,000,000 steps, 20 stages and 100 bursts. A rate is from 0 to 1,000,000, a
  capacity is at most 1,000,000,000, and a name has 1 to 80 characters.
- Each stage needs a name of its own, and a burst can't be longer than its period. Bursts that
  overlap add up.
- A service rate of 0 is allowed, and models a stage that's down.
- A stage can't save up idle time, or the time that it lost to a full queue, beyond a fraction of one
  item.
- In a new run, a list or a setting that's `null` counts as left out. An entry of `stages` may give no
  settings, or the pipeline's own, and the run's row then shows no difference for them.
- An `initial_depth` of `null` gets 400, and so does a new run that gives the pipeline's own.
- A run stops after its steps, even if items are still on their way.
- A summary's `pauses.steps` counts the steps that ended with that stage paused. A stage's `pauses`
  are its own, and were caused by the next stage's queue. A pause that began before step 1 and ended
  in it adds one to `pauses.count`, and nothing to `pauses.steps`.
- The unfinished items in a run's row are `end_to_end`'s pending ones, so they include the source's
  backlog.
- Runs that were stored without delays get them one at a time, with members taking turns.
- Anyone who can reach the service may sign up, since it's for a team's trusted network.
- A member may keep 200 pipelines and 1,000 runs, with 50 in one pipeline. Past that, they get 409.
  Replies that are kept for idempotency keys don't count toward these quotas.
- Signing up, in or out keeps no idempotency key, so rule 20 doesn't refuse those.
- Each waiting run is taken to need room for the largest report. So when memory is nearly full, a run
  that got 507 may be accepted once the others have finished.
- Pipelines and runs are listed in the order that they were added.
- Deleting a pipeline deletes its runs, and deleting an account deletes its pipelines.
- A spreadsheet is made by simulating the stored scenario again, so it can be downloaded while the run
  is still waiting. A member downloads one of over 5,000 steps at a time, and a second gets 429.
  Shorter ones can overlap, but a member who asks for hundreds at once gets 503 for some.
- A chart of more than 200 steps shows the least and greatest depth in each 200th of the run.
- Whenever the sign-in form is refused, a caller that asks for HTML gets the form again, with a plain
  sentence on what's wrong. Other callers get JSON, with the same status. A request to a host name
  that the server doesn't answer to always gets its 421 as JSON.
- A comparison page says that it has stopped updating while it's cut off from the server's events, or
  if its latest refresh failed. Having been hidden doesn't make it say so.
- A comparison page holds no connection while its tab is hidden, even if it was opened that way. Once
  it's shown, it catches up and goes on updating.
