# Notes

## Open questions

- **What happens to a burst that doesn't fit in the first queue?** The spec lets no queue overflow
  and no arrived item go missing. So the first queue pushes back on the source, as each other queue
  does on the stage before it. Items that are due wait at the source, without limit, and count as
  arrived once they enter the first queue. Nothing is dropped, and the backlog is reported.
- **May a low watermark be 0, or a high watermark be above the capacity?** The spec only refuses a
  low watermark that isn't below the high one. These two are refused as well. No queue falls below
  0, so the stage would never resume. And a queue that filled up below its high watermark would stop
  a stage that the spec doesn't let pause. So the smallest capacity is 2.
- **Do engineers share their runs?** The spec doesn't say. Anyone may sign up, and each sees only
  their own. They share a run by sending its spreadsheet.

## Rules that must always hold

1. No queue ever holds more than its capacity.
2. A stage pauses only when the queue after it reaches the high watermark, and resumes only when
   that queue falls below the low watermark. While it's paused, it moves nothing.
3. A configuration whose low watermark isn't below its high one is refused.
4. At every step, each item that has arrived is in a queue, in service or finished.
5. A run that was accepted gets its result, even after a crash, and that result never changes.
6. A run's spreadsheet shows the same run as its summary does.
7. Nobody else can see or change my pipelines and runs.
