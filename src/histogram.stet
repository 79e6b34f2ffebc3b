// Counts a run's items by their delays, to find exact percentiles of those.
//
// A delay can be as long as the run, so a count for each one can take 8 MB. But a server whose
// memory is full stops any task that takes more than a few. So a histogram counts in two ways:
// - Roughly, for every delay: how many items are in each *span* of `width` delays.
// - Exactly, for some: how many items have each delay in a *window*, which is as wide as a span.
//
// A percentile can only be read from a window, and the `Focus` says where the windows are. A wide
// focus has one window that's as long as the run, so one pass over the run finds every percentile.
// A narrow one makes `width` the square root of the run's length, so that the spans and the window
// each take about 1,000 counts at most. Its window has the shortest delays, which is often enough.
// If it isn't, the spans still tell where each percentile is. So `better_focus` puts a window on
// each of those spans, and a second pass over the same run finds them all.
import ./scenario { max_steps, Steps }

// `aimed` is as narrow as `narrow`, and has the shortest delay of each of its windows.
pub type Focus = wide | narrow | aimed(List<Int>)

// The most memory that a histogram with a wide focus takes.
pub const wide_focus_bytes = max_steps * 8

pub type Histogram {
  width: Int,
  spans: List<Int>,
  windows: List<Window>,
  pub readonly delays: ProofOnly<List<Int>> = proof_only([]),  // Each counted item's delay.
}
  claim every window in @windows { window.describes(@delays) }

pub fn Histogram.new(steps: Steps, focus: Focus) -> Histogram {
  claim result.delays == []

  width = if focus is :wide { Int(steps) } else { steps.isqrt() + 1 }
  starts: List<Int> = if focus is :aimed(chosen) { chosen } else { [0] }

  // No delay outlasts its run. Only a narrow focus can miss a percentile, so no other needs spans.
  span_count = if focus is :narrow { steps.ceil_div(width) } else { 0 }
  Histogram {
    width,
    spans: List.filled(span_count, 0),
    windows: starts.map(start => Window(start, width)),
  }
}

// These delays, and then `batch` more of `shared`.
pub spec fn with_batch(delays: [Int], shared: Int, batch: Int) -> [Int] {
  claim result.sum() == delays.sum() + shared * max(batch, 0)
  claim every limit: Int {
    result.count(delay => delay < limit)
      == delays.count(delay => delay < limit) + if shared < limit { max(batch, 0) } else { 0 }
  }

  if batch <= 0 { delays } else { with_batch(delays, shared, batch - 1) + [shared] }
}

// Counts a batch of items that share a delay.
pub fn Histogram.add(edit self, delay: Int, batch: Int) {
  proved require batch >= 0
  claim @delays == with_batch(old @delays, delay, batch)

  if not @spans.is_empty() { @spans[delay / @width] += batch }
  for next in 0..@windows.size { @windows[next].add(delay, batch) }
  @delays = proof_only(with_batch(@delays, delay, batch))
}

// Whether at least `percent` of the items don't exceed the figure, and fewer than that are below
// it.
pub spec fn is_percentile(figure: Int?, percent: Int, delays: [Int], items: Int) -> Bool {
  limit = figure else return false
  100 * delays.count(delay => delay < limit + 1) >= percent * items
    and 100 * delays.count(delay => delay < limit) < percent * items
}

// The least delay that at least `percent` of the `items` don't exceed, if that's in a window.
pub fn Histogram.percentile(self, items: Int, percent: Int) -> Int? {
  require items >= 1 and percent >= 1
  claim if result is not none { is_percentile(result, percent, @delays, items) }

  for window in @windows {
    if window.percentile(items, percent) is some(found) { return found }
  }

  none
}

// After a pass with a narrow focus, one that has each of these percentiles of the `items`.
pub fn Histogram.better_focus(self, items: Int, percents: [Int]) -> Focus {
  if items == 0 { return :narrow }
  :aimed(percents.map(percent => covering(@spans, items, percent) * @width))
}

// `counts` has how many items took fewer steps than `start`, then a count for each delay in the
// window, and last how many took longer than all of those.
data Window { start: Int, counts: List<Int> }

fn Window.new(start: Int, width: Int) -> Window {
  (for_shorter, for_longer) = (1, 1)
  Window { start, counts: List.filled(for_shorter + width + for_longer, 0) }
}

// Whether it can tell how many items took fewer steps than `limit`. That number is `below`.
spec fn Window.knows(self, limit: Int) -> Bool { @start <= limit < @start + @counts.size - 1 }

spec fn Window.below(self, limit: Int) -> Int {
  opaque
  if @knows(limit) { @counts[..limit - @start + 1].sum() } else { 0 }
}

spec fn Window.describes(self, delays: [Int]) -> Bool {
  every limit: Int {
    if @knows(limit) { @below(limit) == delays.count(delay => delay < limit) }
  }
}

fn Window.add(edit self, delay: Int, batch: Int) {
  claim @start == old @start and @counts.size == old @counts.size
  claim every limit: Int {
    if @knows(limit) {
      @below(limit) == (old self).below(limit) + if delay < limit { batch } else { 0 }
    }
  }

  @counts[(delay - @start + 1).clamp(0, @counts.size - 1)] += batch
}

fn Window.percentile(self, items: Int, percent: Int) -> Int? {
  require items >= 1 and percent >= 1
  claim if result is some(found) {
    @knows(found)
      and @knows(found + 1)
      and 100 * @below(found) < percent * items <= 100 * @below(found + 1)
  }

  at = covering(@counts, items, percent)
  if 1 <= at < @counts.size - 1 { @start + at - 1 } else { none }
}

// The position of the count that brings the total to at least `percent` of the items.
fn covering(counts: [Int], items: Int, percent: Int) -> Int {
  require items >= 1 and percent >= 1
  claim 0 <= result < counts.size
  claim 100 * counts[..result].sum() < percent * items <= 100 * counts[..result + 1].sum()

  var within = 0
  for at, count in counts {
    within += count
    if 100 * within >= percent * items { return at }
  }

  panic("the counts add up to the items")
}
