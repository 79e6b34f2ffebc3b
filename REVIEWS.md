# Reviews

## 2027-01-07, at 8e1714a

**No bug found.** All of this was tried on the built server:

- 700 random pipelines, each with a second run, against a model written for this review that follows
  each item. They had up to 20 stages, rates from 0 and in thousandths, overlapping bursts, and initial
  depths at each watermark and at the capacity. Every summary, delay, warning and spreadsheet row
  agreed, as did the page's figures and charts.
- Odd numbers, repeated and unknown fields, and names with markup, formulas, line breaks and emoji.
- The largest runs (0.6 s each), a 513 MB spreadsheet (4 s), and slow, stalled and abandoned downloads.
- Another member, a stranger, another site's requests, and a deleted account's name taken again.
- One idempotency key sent 30 times at once, 70 runs racing for a pipeline's 50 places, and each quota.
- A kill with a pipeline's runs still waiting, a shutdown during a download, a write that fails, a second
  server on the same data, data behind a link, and a journal cut short, which is refused at the start.

There was no browser, so the page's markup and events were read, but it wasn't seen, and its script
wasn't run.

### For the owner to decide

README.md or NOTES.md already names each of these.

1. **One member can fill the server's memory while keeping nothing.** Adding and deleting a pipeline of
   20 stages and 100 bursts 10,000 times, each with a new `Idempotency-Key`, took 31 s. Memory went from
   13 MB to 226 MB, and was as high after a restart. The library allows a member 100,000 keys a day,
   which would be about 2 GB, and anyone may sign up again. Should the limit be lower?
2. **A pause from before step 1 has no `pauses` row in the spreadsheet.** Take 4 steps, a rate of 0, and
   parse with a rate of 8, a capacity of 10, watermarks of 8 and 4, and an initial depth of 8. Every row
   has an empty queue and no backlog, and the source goes `resumes`, `running`, `running`, `running`.
   Yet the page says "Paused the source 1 time, for 0 steps" and "Step may be too long", though nothing
   was held back. Someone who counts a sheet's `pauses` rows gets one fewer than the summary does.
   This follows from the second open question in NOTES.md.
3. **A run can't try a capacity below the initial depth.** With a queue that starts at 9, a run with a
   capacity of 8 gets 400. So a smaller queue can't be compared on the same outage. This is the first
   open question in NOTES.md.

## 2027-01-07, at 76d5e3d

**No bug found.** This review looked where the one above didn't. All of it was tried on built servers:

- Upgrades from four earlier versions (af307f9, 0718cd2, ab1b39f and 4ab0cf2), from each directly and
  through all in turn, with a kill while runs were waiting. 480 random runs kept their summaries and
  spreadsheets, and got the delays and warnings that a new run gets. Idempotency keys still replayed,
  and starting the earlier version again did the data no harm.
- 1,112 random pipelines that had no warning, against the same ones in steps a hundredth as long.
  `finished` agreed to within 1.3%, but in three the source's pauses went missing (see 1 below).
- A member at the quota of 1,000 runs, each with 20 stages: 200 requests for the largest page at once, a
  restart, and deleting the account. Also filling the server's memory, at limits of 128 and 512 MB.
- Downloads by `HEAD`, with a range, over HTTP/1.0 with a stop or a kill partway, straight after one
  another, and with odd file names. Eight members' largest sheets at once were all the same.
- Another member's waits during those, during a flood of short downloads, and while 14,000 long runs were
  added and deleted. The longest was 0.6 s.
- 100 event streams at once, and deleting the pipeline or the account under an open stream or download.
- README.md's settings for a proxy, the sign-in form with accents and symbols, a sibling site's form, and
  one idempotency key with another member, body or path.

There was no browser this time either, so the page still hasn't been seen.

### For the owner to decide

Each follows the rules as they're written, so none is counted as a bug.

1. **A fast stage can hide a slow one's backpressure, with no warning.** Take 600 steps, a rate of 2,
   parse 1000/200/160/80 and store 1/100/80/30 (service rate, capacity, high and low watermark).

   | | Source's pauses | Peak backlog | In service at parse, at the end | Finished | Warnings |
   |-|-|-|-|-|-|
   | As given | 0 | 0 | 468 | 596 | none |
   | In steps a hundredth as long | 3 | 471 | 10 | 599 | none |
   | As given, but parse's rate is 10 | 3 | 470 | 10 | 596 | none |

   For the first, the page says "Never paused the source", and that no item was delayed there. So an
   engineer could conclude that these queues are large enough, or that a faster parse ends the backlog.
   In fact parse is holding 468 items in service, more than both queues' capacities together, and the
   page doesn't show items in service. README.md advises shorter steps here, but rule 12 warns only of
   a queue that paused its feeder, and parse's never does. Should a stage also get a warning when it
   holds many items in service beside its watermarks?
2. **When memory is nearly full, a long run can be accepted and then stay `waiting`.** With
   `STET_MEMORY=128M`, one member kept 1,000 runs of 20 stages and 100 bursts, which is within the quota.
   Another's run of 1,000,000 steps then got 201, but didn't finish, even after a restart, and only the
   log said why. A large pipeline and its page got 503. The run finished once the first member's
   pipelines were deleted. At 512 MB, new runs got 507 first, and none was seen stuck. Should README.md
   say how much memory to allow, which is about 100 MB for each member at the quota?
3. **A pipeline's name may be blank.** The name `" "` gets 201, and its link on the home page is just
   that space, so there's nothing to click. Stages named `"store"` and `"store "` are accepted together,
   and get headings that read the same. Should such names be refused?
