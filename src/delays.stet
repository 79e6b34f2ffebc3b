// How many steps a run's items take. Items keep their order, so that follows from running totals,
// which have a number for the end of each step. A run can have a trillion items, so they're counted
// in batches that share a delay, and never one by one.
import json { Json }

pub type MeanDelay = Decimal(2)

// The steps from falling due to getting some way along. `items` got that far, and `pending` didn't.
pub data Part {
  items: Int,
  mean: MeanDelay? = none,
  p50: Int? = none,
  p95: Int? = none,
  p99: Int? = none,
  max: Int? = none,
  pending: Int,
  oldest_pending: Int? = none,
}

pub data Delays { at_source: Part, end_to_end: Part }
pub Delays is Json

// The position of the first step that ends with a total of `item` or more.
spec fn step_of(totals: [Int], item: Int) -> Int {
  totals.find_where(total => total >= item) else totals.size
}

spec fn delay_of(due: [Int], reached: [Int], item: Int) -> Int {
  step_of(reached, item) - step_of(due, item)
}

// The delay of each item from 1 to `last`.
spec fn delays_through(due: [Int], reached: [Int], last: Int) -> [Int] {
  if last <= 0 { return [] }
  delays_through(due, reached, last - 1) + [delay_of(due, reached, last)]
}

// Whether at least `percent` of the items don't exceed the figure, and fewer than that are below
// it.
spec fn is_percentile(figure: Int?, percent: Int, delays: [Int], items: Int) -> Bool {
  limit = figure else return false
  100 * delays.count(delay => delay < limit + 1) >= percent * items
    and 100 * delays.count(delay => delay < limit) < percent * items
}

// Whether the figure is the hundredth that's nearest to the mean, or the even one of two.
spec fn is_mean(figure: MeanDelay?, total: Int, items: Int) -> Bool {
  mean = figure else return false
  twice_the_error = 2 * (mean.units * items - 100 * total)
  -items < twice_the_error < items
    or (twice_the_error == items or twice_the_error == -items) and mean.units % 2 == 0
}

// `due` has the totals of the items that fell due, and `reached` of those that got far enough.
pub fn measure(due: [Int], reached: [Int]) -> Part {
  require due.size == reached.size >= 1 and 0 <= reached[due.size - 1] <= due[due.size - 1]

  // Each item that fell due is counted once.
  claim result.items == reached[due.size - 1] and result.items + result.pending == due[due.size - 1]
  claim if result.pending == 0 {
    result.oldest_pending is none
  } else {
    result.oldest_pending is some(age) and age == due.size - 1 - step_of(due, result.items + 1)
  }

  // The other figures are those that following each item would give.
  claim if result.items == 0 {
    result == Part { items: 0, pending: result.pending, oldest_pending: result.oldest_pending }
  } else {
    delays = delays_through(due, reached, result.items)
    is_mean(result.mean, delays.sum(), result.items)
      and is_percentile(result.p50, 50, delays, result.items)
      and is_percentile(result.p95, 95, delays, result.items)
      and is_percentile(result.p99, 99, delays, result.items)
      and is_percentile(result.max, 100, delays, result.items)
  }

  last = due.size - 1
  items = reached[last]
  pending = due[last] - items
  first_pending: Int? = if pending > 0 { due.find_where(total => total >= items + 1) } else { none }
  oldest_pending = first_pending.map(fell_due => last - fell_due)
  if items == 0 { return Part { items, pending, oldest_pending } }

  Tally { counts, total } = tally(due, reached, items)
  prove every limit in 0..=counts.size {
    counts[..limit].sum() == delays_through(due, reached, items).count(delay => delay < limit)
  } by {
    counts_add_up(counts, delays_through(due, reached, items), limit)
  }

  // At the limits, the total fits in an Int, but its hundredths don't. `from_ratio` allows for
  // that.
  mean = MeanDelay.from_ratio(total, items, :half_even) else panic("no delay outlasts its run")
  Part {
    items,
    mean,
    p50: percentile(counts, items, 50),
    p95: percentile(counts, items, 95),
    p99: percentile(counts, items, 99),
    max: percentile(counts, items, 100),
    pending,
    oldest_pending,
  }
}

// `counts` has how many items took no steps, how many took one, and so on. `total` is all the steps
// that they took.
data Tally { counts: List<Int>, total: Int }

spec fn are_counts_of(counts: [Int], delays: [Int]) -> Bool {
  delays.count(delay => delay < 0) == 0
    and every steps, count in counts { count == delays.count(delay => delay == steps) }
}

fn tally(due: [Int], reached: [Int], items: Int) -> Tally {
  require items >= 0
  claim are_counts_of(result.counts, delays_through(due, reached, items))
  claim result.total == delays_through(due, reached, items).sum()

  var counts = List.filled(due.size, 0), total = 0, counted = 0

  // These move on to the steps in which the next item fell due and got far enough.
  var start = 0, end = 0
  while counted < items {
    invariant 0 <= start <= due.size and every step in 0..start { due[step] <= counted }
    invariant 0 <= end <= reached.size and every step in 0..end { reached[step] <= counted }

    // The tally is right for the items that have been counted.
    invariant are_counts_of(counts, delays_through(due, reached, counted))
    invariant total == delays_through(due, reached, counted).sum()

    if due[start] <= counted {
      start += 1
    } else if reached[end] <= counted {
      end += 1
    } else {
      batch = min(min(due[start], reached[end]), items) - counted
      counts[end - start] += batch
      total += (end - start) * batch
      proof batch_adds(due, reached, counted, batch, end - start)
      counted += batch
    }
  }

  Tally { counts, total }
}

// The least delay that at least `percent` of the items don't exceed.
fn percentile(counts: [Int], items: Int, percent: Int) -> Int {
  require items >= 1 and percent >= 1
  claim 0 <= result < counts.size
  claim 100 * counts[..result].sum() < percent * items <= 100 * counts[..result + 1].sum()

  var within = 0
  for delay, count in counts {
    within += count
    if 100 * within >= percent * items { return delay }
  }

  panic("the counts add up to the items")
}

// Counting a batch of items that share a delay is the same as counting each of them.
proof fn batch_adds(due: [Int], reached: [Int], counted: Int, batch: Int, shared: Int) {
  require counted >= 0 and batch >= 0 and shared >= 0
  require every item in counted + 1..=counted + batch { delay_of(due, reached, item) == shared }
  decreases batch

  spec before = delays_through(due, reached, counted)
  spec after = delays_through(due, reached, counted + batch)
  claim after.sum() == before.sum() + shared * batch
  claim after.count(delay => delay < 0) == before.count(delay => delay < 0)
  claim every steps: Int {
    after.count(delay => delay == steps)
      == before.count(delay => delay == steps) + if steps == shared { batch } else { 0 }
  }

  if batch > 0 { batch_adds(due, reached, counted, batch - 1, shared) }
}

proof fn counts_add_up(counts: [Int], delays: [Int], limit: Int) {
  require are_counts_of(counts, delays) and 0 <= limit <= counts.size
  decreases limit
  claim counts[..limit].sum() == delays.count(delay => delay < limit)

  if limit > 0 {
    counts_add_up(counts, delays, limit - 1)
    count_splits(delays, limit - 1)
  }
}

proof fn count_splits(delays: [Int], steps: Int) {
  claim delays.count(delay => delay < steps + 1)
    == delays.count(delay => delay < steps) + delays.count(delay => delay == steps)

  if delays.size > 0 { count_splits(delays[..delays.size - 1], steps) }
}
