// How many steps a run's items take. Items keep their order, so that follows from running totals,
// which have a number for the end of each step. A run can have a trillion items, so they're counted
// in batches that share a delay, and never one by one.
import json { Json }

pub type MeanDelay = Decimal(2)

// The steps from falling due to getting some way along. `items` got that far, and `pending` didn't.
pub data Part {
  items: Int,
  mean: MeanDelay? = none,
  p50: Int? = none,
  p95: Int? = none,
  p99: Int? = none,
  max: Int? = none,
  pending: Int,
  oldest_pending: Int? = none,
}

pub data Delays { at_source: Part, end_to_end: Part }
pub Delays is Json

// `due` has the totals of the items that fell due, and `reached` of those that got far enough.
pub fn measure(due: [Int], reached: [Int]) -> Part {
  last = due.size - 1
  items = reached[last]
  pending = due[last] - items
  oldest_pending = due.find_where(total => total > items).map(fell_due => last - fell_due)
  if items == 0 { return Part { items, pending, oldest_pending } }

  counts = count_by_delay(due, reached)
  var total = 0
  for delay, count in counts { total += delay * count }

  // At the limits, the total fits in an Int, but its hundredths don't. `from_ratio` allows for
  // that.
  mean = MeanDelay.from_ratio(total, items, :half_even) else panic("no delay outlasts its run")
  Part {
    items,
    mean,
    p50: percentile(counts, items, 50),
    p95: percentile(counts, items, 95),
    p99: percentile(counts, items, 99),
    max: percentile(counts, items, 100),
    pending,
    oldest_pending,
  }
}

// How many items took no steps, how many took one, and so on.
fn count_by_delay(due: [Int], reached: [Int]) -> List<Int> {
  var counts = List.filled(due.size, 0), counted = 0

  // These move on to the steps in which the next item fell due and got far enough.
  var start = 0, end = 0
  while counted < reached[reached.size - 1] {
    if due[start] <= counted {
      start += 1
    } else if reached[end] <= counted {
      end += 1
    } else {
      batch = min(due[start], reached[end]) - counted
      counts[end - start] += batch
      counted += batch
    }
  }

  counts
}

// The least delay that at least `percent` of the items don't exceed.
fn percentile(counts: [Int], items: Int, percent: Int) -> Int {
  var within = 0
  for delay, count in counts {
    within += count
    if within * 100 >= items * percent { return delay }
  }

  panic("the counts add up to the items")
}
