# Notes

## Open questions

- **What happens to a burst that doesn't fit in the first queue?** The spec lets no queue overflow
  and no arrived item go missing. So the first queue pushes back on the source, as each other queue
  does on the stage before it. Items that are due wait at the source, without limit, and count as
  arrived once they enter the first queue. Nothing is dropped, and the backlog is reported.
- **May a low watermark be 0, or a high watermark be above the capacity?** The spec only refuses a
  low watermark that isn't below the high one. These two are refused as well. No queue falls below
  0, so the stage would never resume. And a queue that filled up below its high watermark would stop
  a stage that the spec doesn't let pause. So the smallest capacity is 2.
- **Do engineers share their runs?** The spec doesn't say. Anyone may sign up, and each sees only
  their own. They share a run by sending its spreadsheet.
- **Should strangers be able to sign up?** They can, and the quotas are for each account. One account
  can fill about 100 MB of memory in two seconds, and one address can open 600 accounts at once. When
  memory is full, others can't add runs, and large pages get 503. Until this is settled, let only
  trusted people reach the service. The alternatives are invitations, or keeping reports on disk.
- **Should a step that's too long for its queues be refused?** It's accepted, with no warning. At most
  a queue's capacity passes through it in a step, so with 1,000 arrivals a step, a service rate of
  2,000 and a queue of 100, only 5% finish, though the stage is never behind. README.md says how to
  choose a step. The alternatives are to refuse such a scenario, or to flag it in the summary.

## Rules that must always hold

1. No queue ever holds more than its capacity.
2. A stage pauses only when the queue after it reaches the high watermark, and resumes only when
   that queue falls below the low watermark. While it's paused, it moves nothing.
3. A configuration whose low watermark isn't below its high one is refused.
4. At every step, each item that has arrived is in a queue, in service or finished.
5. A run that was accepted gets its result, even after a crash, and that result never changes.
6. A run's spreadsheet shows the same run as its summary does, however long ago that was stored.
7. Nobody else can see or change my pipelines and runs.
8. A stage that isn't paused works at its rate, unless it runs out of items or the next queue fills.
   It never works faster.
9. Each item that has fallen due is in the source's backlog or has arrived.
10. A run is its pipeline's scenario with the watermarks that were asked for, and its report has a
    summary and a chart for each stage.
11. Members take turns at the workers, even after a restart or a failed save. Nobody's run waits for
    all of another member's.

## Other rules

- A scenario has up to 1,000,000 steps, 20 stages and 100 bursts. A rate is from 0 to 1,000,000, a
  capacity is at most 1,000,000,000, and a name has 1 to 80 characters.
- Each stage needs a name of its own, and a burst can't be longer than its period. Bursts that
  overlap add up.
- A service rate of 0 is allowed, and models a stage that's down.
- A stage can't save up idle time, or the time that it lost to a full queue, beyond a fraction of one
  item.
- A run stops after its steps, even if items are still on their way.
- A summary's `pauses.steps` counts the steps that ended with that stage paused. A stage's `pauses`
  are its own, and were caused by the next stage's queue.
- A member may keep 200 pipelines and 1,000 runs, with 50 in one pipeline. Past that, they get 409.
- Pipelines and runs are listed in the order that they were added.
- Deleting a pipeline deletes its runs, and deleting an account deletes its pipelines.
- A spreadsheet is made by simulating the stored scenario again, so it can be downloaded while the run
  is still waiting. A member downloads one of over 5,000 steps at a time, and a second gets 429.
  Shorter ones can overlap, but a member who asks for hundreds at once gets 503 for some.
- A chart of more than 200 steps shows the least and greatest depth in each 200th of the run.
- A comparison page says that it has stopped updating while it's cut off from the server's events, or
  if its latest refresh failed.
