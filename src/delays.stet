// How many steps a run's items take. Items keep their order, so that follows from running totals,
// which have a number for the end of each step. A run can have a trillion items, so they're counted
// in batches that share a delay, and never one by one.
//
// A server whose memory is full stops any task that takes more than a few MB. So nothing here keeps
// a number for each step, and only a wide focus keeps one for each delay that there could be.
import json { Json }
import ./scenario { max_steps, Arrivals, Steps }
import ./source { due_through, Source }

pub type MeanDelay = Decimal(2)

// The steps from falling due to getting some way along. `items` got that far, and `pending` didn't.
pub data Part {
  items: Int,
  mean: MeanDelay? = none,
  p50: Int? = none,
  p95: Int? = none,
  p99: Int? = none,
  max: Int? = none,
  pending: Int,
  oldest_pending: Int? = none,
}

pub data Delays { at_source: Part, end_to_end: Part }
pub Delays is Json

// The position of the first step that ends with a total of `item` or more.
spec fn step_of(totals: [Int], item: Int) -> Int {
  totals.find_where(total => total >= item) else totals.size
}

spec fn delay_of(due: [Int], reached: [Int], item: Int) -> Int {
  step_of(reached, item) - step_of(due, item)
}

// The delay of each item from 1 to `last`.
spec fn delays_through(due: [Int], reached: [Int], last: Int) -> [Int] {
  if last <= 0 { return [] }
  delays_through(due, reached, last - 1) + [delay_of(due, reached, last)]
}

// Whether at least `percent` of the items don't exceed the figure, and fewer than that are below
// it.
spec fn is_percentile(figure: Int?, percent: Int, delays: [Int], items: Int) -> Bool {
  limit = figure else return false
  100 * delays.count(delay => delay < limit + 1) >= percent * items
    and 100 * delays.count(delay => delay < limit) < percent * items
}

// Whether the figure is the hundredth that's nearest to the mean, or the even one of two.
spec fn is_mean(figure: MeanDelay?, total: Int, items: Int) -> Bool {
  mean = figure else return false
  twice_the_error = 2 * (mean.units * items - 100 * total)
  -items < twice_the_error < items
    or (twice_the_error == items or twice_the_error == -items) and mean.units % 2 == 0
}

// How many items have fallen due by the end of each step.
spec fn due_totals(arrivals: Arrivals, initial_items: Int, steps: Int) -> [Int] {
  range_list(0, steps).map(at => initial_items + due_through(arrivals, at + 1) / 1000)
}

// Where a meter counts delays exactly, which is in a window that begins at each of `starts`. A wide
// window is as long as the run, and a narrow one has at most about 1,000 steps.
pub data Focus { starts: List<Int> = [0], is_wide: Bool = false }

// The most memory that a meter with one wide window takes.
pub const wide_focus_bytes = max_steps * 8

// Measures one part of the delays as a run goes on. A percentile may turn out to be outside its
// focus, and the run then has to be measured once more, with the `better_focus`.
pub type Meter {
  initial_items: Int,
  steps: Steps,
  source: Source,  // It trails the run's own, to find when the next item fell due.
  source_step: Int,
  step: Int = 0,  // How many steps have been recorded.
  items: Int = 0,
  total_delay: Int = 0,
  width: Int,
  spans: List<Int>,  // How many items have a delay in each span of `width` steps.
  windows: List<Window>,
  reached: ProofOnly<List<Int>> = proof_only([]),  // The totals that have been recorded.
}
  claim @source.due_units == @initial_items * 1000 + due_through(@source.arrivals, @source_step)
  claim 1 <= @source_step <= @steps and 0 <= @step <= @steps and @items >= 0
  claim @reached.size == @step and every total in @reached { total <= @items }
  claim @items == (@reached.last() else 0)
  claim every at in 0..@source_step - 1 { @due()[at] <= @items }

  // The counts are right for the items that have got far enough.
  claim @total_delay == @delays().sum() and every window in @windows { window.describes(@delays()) }

pub spec fn Meter.due(self) -> [Int] { due_totals(@source.arrivals, @initial_items, @steps) }
spec fn Meter.delays(self) -> [Int] { delays_through(@due(), @reached, @items) }

pub fn Meter.new(arrivals: Arrivals, initial_items: Int, steps: Steps, focus: Focus) -> Meter {
  claim result.step == 0 and result.steps == steps
  claim result.due() == due_totals(arrivals, initial_items, steps)

  var source = Source(arrivals, initial_items)
  source.produce(1)

  width = if focus.is_wide { Int(steps) } else { steps.isqrt() + 1 }
  Meter {
    initial_items,
    steps,
    source,
    source_step: 1,
    width,
    spans: List.filled(steps.ceil_div(width), 0),  // No delay outlasts its run.
    windows: focus.starts.map(start => Window { start, counts: List.filled(width + 2, 0) }),
  }
}

// Records how many items had got far enough by the end of the next step.
pub fn Meter.record(edit self, total: Int) {
  require @step < @steps and total >= @items
  claim @step == old @step + 1 and @steps == old @steps and @due() == (old self).due()
  claim @reached == old @reached + [total] and @items == total

  @step += 1
  proof later_steps_change_no_delay((old self).due(), @reached, total, @items)
  @reached = proof_only(@reached + [total])
  spec due = (old self).due()
  while @items < total {
    invariant @source.due_units
      == @initial_items * 1000 + due_through(@source.arrivals, @source_step)
    invariant @source.arrivals == old @source.arrivals
    invariant 1 <= @source_step <= @steps and old @items <= @items <= total
    invariant every at in 0..@source_step - 1 { due[at] <= @items }
    invariant @total_delay == delays_through(due, @reached, @items).sum()
    invariant every window in @windows { window.describes(delays_through(due, @reached, @items)) }

    if @source.due() <= @items {
      if @source_step >= @step { panic("no item gets anywhere before it falls due") }
      @source_step += 1
      @source.produce(@source_step)
      continue
    }

    (batch, delay) = (min(@source.due(), total) - @items, @step - @source_step)
    prove due[@source_step - 1] == @source.due()
    prove every item in @items + 1..=@items + batch {
      step_of(due, item) == @source_step - 1 and step_of(@reached, item) == @step - 1
    }

    proof batch_adds(due, @reached, @items, batch, delay)
    @spans[delay / @width] += batch
    spec before = delays_through(due, @reached, @items)
    spec after = delays_through(due, @reached, @items + batch)
    for next in 0..@windows.size {
      invariant every at in 0..next { @windows[at].describes(after) }
      invariant every at in next..@windows.size { @windows[at].describes(before) }

      @windows[next].add(delay, batch)
    }

    @total_delay += delay * batch
    @items += batch
  }
}

// Returns none if a percentile is outside the focus. `all_due` is how many items fell due.
pub fn Meter.part(self, all_due: Int) -> Part? {
  require @step == @steps and @items <= all_due
  proved require all_due == @due()[@steps - 1]
  claim if result is some(part) { is_exact(part, @due(), @reached) }
  claim if result is some(part) {
    part.items == @items and part.items + part.pending == all_due
  }

  pending = all_due - @items
  oldest_pending: Int? = if pending > 0 { @steps - @next_due_step() } else { none }
  if @items == 0 { return Part { items: 0, pending, oldest_pending } }

  // At the limits, the total fits in an Int, but its hundredths don't. `from_ratio` allows for
  // that.
  mean =
    MeanDelay.from_ratio(@total_delay, @items, :half_even) else panic("no delay outlasts its run")
  Part {
    items: @items,
    mean,
    p50: try @percentile(50),
    p95: try @percentile(95),
    p99: try @percentile(99),
    max: try @percentile(100),
    pending,
    oldest_pending,
  }
}

// Whether a part has the figures that following each item would give. `due` has the totals of the
// items that fell due, and `reached` of those that got far enough.
spec fn is_exact(part: Part, due: [Int], reached: [Int]) -> Bool {
  last = due.size - 1
  delays = delays_through(due, reached, part.items)
  counts_each_item_once =
    reached.last() == some(part.items) and due.last() == some(part.items + part.pending)
  has_oldest = if part.pending == 0 {
    part.oldest_pending is none
  } else {
    part.oldest_pending is some(age) and age == last - step_of(due, part.items + 1)
  }

  has_figures = if part.items == 0 {
    part == Part { items: 0, pending: part.pending, oldest_pending: part.oldest_pending }
  } else {
    is_mean(part.mean, delays.sum(), part.items)
      and is_percentile(part.p50, 50, delays, part.items)
      and is_percentile(part.p95, 95, delays, part.items)
      and is_percentile(part.p99, 99, delays, part.items)
      and is_percentile(part.max, 100, delays, part.items)
  }

  counts_each_item_once and has_oldest and has_figures
}

// A focus that has each of this run's percentiles.
pub fn Meter.better_focus(self) -> Focus {
  if @items == 0 { return Focus {} }
  Focus { starts: [50, 95, 99, 100].map(percent => covering(@spans, @items, percent) * @width) }
}

// The step in which the first item that hasn't got far enough fell due.
fn Meter.next_due_step(self) -> Int {
  proved require @items < @due()[@steps - 1]
  claim result == step_of(@due(), @items + 1) + 1

  var source = copy @source, step = @source_step
  while source.due() <= @items {
    invariant source.arrivals == @source.arrivals and 1 <= step <= @steps
    invariant source.due_units == @initial_items * 1000 + due_through(source.arrivals, step)
    invariant every at in 0..step - 1 { @due()[at] <= @items }

    step += 1
    source.produce(step)
  }

  step
}

// The least delay that at least `percent` of the items don't exceed, if that's in a window.
fn Meter.percentile(self, percent: Int) -> Int? {
  require @items >= 1 and percent >= 1
  claim if result is not none { is_percentile(result, percent, @delays(), @items) }

  for window in @windows {
    if window.percentile(@items, percent) is some(found) { return found }
  }

  none
}

// `counts` has how many items took fewer steps than `start`, how many took just that many, how many
// took one more, and so on. Its last has all the rest.
data Window { start: Int, counts: List<Int> }

// Whether it can tell how many items took fewer steps than `limit`. That number is `below`.
spec fn Window.knows(self, limit: Int) -> Bool { @start <= limit < @start + @counts.size - 1 }

spec fn Window.below(self, limit: Int) -> Int {
  opaque
  if @knows(limit) { @counts[..limit - @start + 1].sum() } else { 0 }
}

spec fn Window.describes(self, delays: [Int]) -> Bool {
  every limit: Int {
    if @knows(limit) { @below(limit) == delays.count(delay => delay < limit) }
  }
}

fn Window.add(edit self, delay: Int, batch: Int) {
  claim @start == old @start and @counts.size == old @counts.size
  claim every limit: Int {
    if @knows(limit) {
      @below(limit) == (old self).below(limit) + if delay < limit { batch } else { 0 }
    }
  }

  @counts[(delay - @start + 1).clamp(0, @counts.size - 1)] += batch
}

fn Window.percentile(self, items: Int, percent: Int) -> Int? {
  require items >= 1 and percent >= 1
  claim if result is some(found) {
    @knows(found)
      and @knows(found + 1)
      and 100 * @below(found) < percent * items <= 100 * @below(found + 1)
  }

  at = covering(@counts, items, percent)
  if 1 <= at < @counts.size - 1 { @start + at - 1 } else { none }
}

// The position of the count that brings the total to at least `percent` of the items.
fn covering(counts: [Int], items: Int, percent: Int) -> Int {
  require items >= 1 and percent >= 1
  claim 0 <= result < counts.size
  claim 100 * counts[..result].sum() < percent * items <= 100 * counts[..result + 1].sum()

  var within = 0
  for at, count in counts {
    within += count
    if 100 * within >= percent * items { return at }
  }

  panic("the counts add up to the items")
}

// Counting a batch of items that share a delay is the same as counting each of them.
proof fn batch_adds(due: [Int], reached: [Int], counted: Int, batch: Int, shared: Int) {
  require counted >= 0 and batch >= 0
  require every item in counted + 1..=counted + batch { delay_of(due, reached, item) == shared }
  decreases batch

  spec before = delays_through(due, reached, counted)
  spec after = delays_through(due, reached, counted + batch)
  claim after.sum() == before.sum() + shared * batch
  claim every limit: Int {
    after.count(delay => delay < limit)
      == before.count(delay => delay < limit) + if shared < limit { batch } else { 0 }
  }

  if batch > 0 { batch_adds(due, reached, counted, batch - 1, shared) }
}

proof fn later_steps_change_no_delay(due: [Int], reached: [Int], next: Int, items: Int) {
  require items <= (reached.last() else 0)
  decreases items
  claim delays_through(due, reached + [next], items) == delays_through(due, reached, items)

  if items > 0 { later_steps_change_no_delay(due, reached, next, items - 1) }
}
