# Reviews

## 2027-01-07, at 8e1714a

**No bug found.** All of this was tried on the built server:

- 700 random pipelines, each with a second run, against a model written for this review that follows
  each item. They had up to 20 stages, rates from 0 and in thousandths, overlapping bursts, and initial
  depths at each watermark and at the capacity. Every summary, delay, warning and spreadsheet row
  agreed, as did the page's figures and charts.
- Odd numbers, repeated and unknown fields, and names with markup, formulas, line breaks and emoji.
- The largest runs (0.6 s each), a 513 MB spreadsheet (4 s), and slow, stalled and abandoned downloads.
- Another member, a stranger, another site's requests, and a deleted account's name taken again.
- One idempotency key sent 30 times at once, 70 runs racing for a pipeline's 50 places, and each quota.
- A kill with a pipeline's runs still waiting, a shutdown during a download, a write that fails, a second
  server on the same data, data behind a link, and a journal cut short, which is refused at the start.

There was no browser, so the page's markup and events were read, but it wasn't seen, and its script
wasn't run.

### For the owner to decide

README.md or NOTES.md already names each of these.

1. **One member can fill the server's memory while keeping nothing.** Adding and deleting a pipeline of
   20 stages and 100 bursts 10,000 times, each with a new `Idempotency-Key`, took 31 s. Memory went from
   13 MB to 226 MB, and was as high after a restart. The library allows a member 100,000 keys a day,
   which would be about 2 GB, and anyone may sign up again. Should the limit be lower?
2. **A pause from before step 1 has no `pauses` row in the spreadsheet.** Take 4 steps, a rate of 0, and
   parse with a rate of 8, a capacity of 10, watermarks of 8 and 4, and an initial depth of 8. Every row
   has an empty queue and no backlog, and the source goes `resumes`, `running`, `running`, `running`.
   Yet the page says "Paused the source 1 time, for 0 steps" and "Step may be too long", though nothing
   was held back. Someone who counts a sheet's `pauses` rows gets one fewer than the summary does.
   This follows from the second open question in NOTES.md.
3. **A run can't try a capacity below the initial depth.** With a queue that starts at 9, a run with a
   capacity of 8 gets 400. So a smaller queue can't be compared on the same outage. This is the first
   open question in NOTES.md.
