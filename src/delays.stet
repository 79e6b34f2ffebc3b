// How many steps a run's items take. Items keep their order, so that follows from running totals,
// which have a number for the end of each step. A run can have a trillion items, so they're counted
// in batches that share a delay, and never one by one.
// Nothing here keeps a number for each step, so that a long run needs little memory.
import json { Json }
import ./due_totals { DueTotals }
import ./histogram { is_percentile, with_batch, Focus, Histogram }
import ./scenario { Steps }

pub type MeanDelay = Decimal(2)

// The steps from falling due to getting some way along. `items` got that far, and `pending` didn't.
pub data Part {
  items: Int,
  mean: MeanDelay? = none,
  p50: Int? = none,
  p95: Int? = none,
  p99: Int? = none,
  max: Int? = none,
  pending: Int,
  oldest_pending: Int? = none,
}

pub data Delays { at_source: Part, end_to_end: Part }
pub Delays is Json

// The position of the first step that ends with a total of `item` or more.
spec fn step_of(totals: [Int], item: Int) -> Int {
  totals.find_where(total => total >= item) else totals.size
}

spec fn delay_of(due: [Int], reached: [Int], item: Int) -> Int {
  step_of(reached, item) - step_of(due, item)
}

// The delay of each item from 1 to `last`.
spec fn delays_through(due: [Int], reached: [Int], last: Int) -> [Int] {
  if last <= 0 { return [] }
  delays_through(due, reached, last - 1) + [delay_of(due, reached, last)]
}

// Whether the figure is the hundredth that's nearest to the mean, or the even one of two.
spec fn is_mean(figure: MeanDelay?, total: Int, items: Int) -> Bool {
  mean = figure else return false
  twice_the_error = 2 * (mean.units * items - 100 * total)
  -items < twice_the_error < items
    or (twice_the_error == items or twice_the_error == -items) and mean.units % 2 == 0
}

// Measures one part of the delays as a run goes on.
pub type Meter<Due: DueTotals> {
  steps: Steps,
  trailing: Due,   // It trails the run, to find when the next item fell due.
  due_step: Int,   // The step that `trailing` has got to.
  due_total: Int,  // How many items had fallen due by the end of that step.
  step: Int = 0,   // How many steps have been recorded.
  items: Int = 0,
  total_delay: Int = 0,
  histogram: Histogram,
  reached: ProofOnly<List<Int>> = proof_only([]),  // The totals that have been recorded.
}
  claim @due().size == @steps and @trailing.steps_read() == @due_step
  claim 1 <= @due_step <= @steps and 0 <= @step <= @steps and @items >= 0
  claim @due_total == @due()[@due_step - 1]
  claim @reached.size == @step and every total in @reached { total <= @items }
  claim @items == (@reached.last() else 0)
  claim every at in 0..@due_step - 1 { @due()[at] <= @items }

  // The counts are right for the items that have got far enough.
  claim @total_delay == @delays().sum() and @histogram.delays == @delays()

pub spec fn Meter.due(self) -> [Int] { @trailing.totals() }
spec fn Meter.delays(self) -> [Int] { delays_through(@due(), @reached, @items) }

pub fn Meter.new(take due: Due, steps: Steps, focus: Focus) -> Meter<Due> {
  proved require due.totals().size == steps and due.steps_read() == 0
  claim result.step == 0 and result.steps == steps
  claim result.due() == (old due).totals()

  var trailing = take due
  due_total = trailing.next_total()
  Meter { steps, trailing, due_step: 1, due_total, histogram: Histogram(steps, focus) }
}

// Records how many items had got far enough by the end of the next step.
pub fn Meter.record(edit self, total: Int) {
  require @step < @steps and total >= @items
  claim @step == old @step + 1 and @steps == old @steps and @due() == (old self).due()
  claim @reached == old @reached + [total] and @items == total

  @step += 1
  proof later_steps_change_no_delay((old self).due(), @reached, total, @items)
  @reached = proof_only(@reached + [total])
  spec due = (old self).due()
  while @items < total {
    invariant @trailing.totals() == due and @trailing.steps_read() == @due_step
    invariant 1 <= @due_step <= @steps and old @items <= @items <= total
    invariant @due_total == due[@due_step - 1]
    invariant @histogram.delays == delays_through(due, @reached, @items)

    if @due_total <= @items {
      if @due_step >= @step { panic("no item gets anywhere before it falls due") }
      @due_step += 1
      @due_total = @trailing.next_total()
      continue
    }

    (batch, delay) = (min(@due_total, total) - @items, @step - @due_step)

    // The whole batch fell due in one step and got far enough in this one, so it shares a delay.
    prove every item in @items + 1..=@items + batch {
      step_of(due, item) == @due_step - 1 and step_of(@reached, item) == @step - 1
    }

    proof batch_adds(due, @reached, @items, batch, delay)
    @histogram.add(delay, batch)
    @total_delay += delay * batch
    @items += batch
  }
}

// Whether it goes by these due totals, and has recorded `step` steps, in which `items` got far
// enough.
pub spec fn Meter.is_at(self, due: [Int], step: Int, items: Int) -> Bool {
  @due() == due and @step == step and @items == items
}

// Whether it has recorded a whole run, in which `all_due` items fell due and `items` got far
// enough.
pub spec fn Meter.has_ended(self, all_due: Int, items: Int) -> Bool {
  @step == @steps and @due()[@steps - 1] == all_due and @items == items
}

// Returns none if a percentile is outside the focus. `all_due` is how many items fell due.
pub fn Meter.part(self, all_due: Int) -> Part? {
  require @step == @steps and @items <= all_due
  proved require all_due == @due()[@steps - 1]
  claim if result is some(part) { is_exact(part, @due(), @reached) }
  claim if result is some(part) {
    part.items == @items and part.items + part.pending == all_due
  }

  pending = all_due - @items
  oldest_pending: Int? = if pending > 0 { @steps - @next_due_step() } else { none }
  if @items == 0 { return Part { items: 0, pending, oldest_pending } }

  // At the limits, the total fits in an Int, but its hundredths don't. `from_ratio` allows for
  // that.
  mean =
    MeanDelay.from_ratio(@total_delay, @items, :half_even) else panic("no delay outlasts its run")
  Part {
    items: @items,
    mean,
    p50: try @histogram.percentile(@items, 50),
    p95: try @histogram.percentile(@items, 95),
    p99: try @histogram.percentile(@items, 99),
    max: try @histogram.percentile(@items, 100),
    pending,
    oldest_pending,
  }
}

// A focus with which measuring the same run again gives its `part`.
pub fn Meter.better_focus(self) -> Focus { @histogram.better_focus(@items, [50, 95, 99, 100]) }

// Whether a part has the figures that following each item would give. `due` has the totals of the
// items that fell due, and `reached` of those that got far enough.
spec fn is_exact(part: Part, due: [Int], reached: [Int]) -> Bool {
  last = due.size - 1
  delays = delays_through(due, reached, part.items)
  counts_each_item_once =
    reached.last() == some(part.items) and due.last() == some(part.items + part.pending)
  has_oldest = if part.pending == 0 {
    part.oldest_pending is none
  } else {
    part.oldest_pending is some(age) and age == last - step_of(due, part.items + 1)
  }

  has_figures = if part.items == 0 {
    part == Part { items: 0, pending: part.pending, oldest_pending: part.oldest_pending }
  } else {
    is_mean(part.mean, delays.sum(), part.items)
      and is_percentile(part.p50, 50, delays, part.items)
      and is_percentile(part.p95, 95, delays, part.items)
      and is_percentile(part.p99, 99, delays, part.items)
      and is_percentile(part.max, 100, delays, part.items)
  }

  counts_each_item_once and has_oldest and has_figures
}

// The step in which the first item that hasn't got far enough fell due.
fn Meter.next_due_step(self) -> Int {
  proved require @items < @due()[@steps - 1]
  claim result == step_of(@due(), @items + 1) + 1

  var trailing = copy @trailing, step = @due_step, total = @due_total
  while total <= @items {
    invariant trailing.totals() == @due() and trailing.steps_read() == step
    invariant 1 <= step <= @steps and total == @due()[step - 1]

    step += 1
    total = trailing.next_total()
  }

  step
}

// Counting a batch of items that share a delay is the same as counting each of them.
proof fn batch_adds(due: [Int], reached: [Int], counted: Int, batch: Int, shared: Int) {
  require counted >= 0 and batch >= 0
  require every item in counted + 1..=counted + batch { delay_of(due, reached, item) == shared }
  decreases batch
  claim delays_through(due, reached, counted + batch)
    == with_batch(delays_through(due, reached, counted), shared, batch)

  if batch > 0 { batch_adds(due, reached, counted, batch - 1, shared) }
}

proof fn later_steps_change_no_delay(due: [Int], reached: [Int], next: Int, items: Int) {
  require items <= (reached.last() else 0)
  decreases items
  claim delays_through(due, reached + [next], items) == delays_through(due, reached, items)

  if items > 0 { later_steps_change_no_delay(due, reached, next, items - 1) }
}
