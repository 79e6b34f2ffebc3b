// The source of a pipeline's items. They fall due by the arrival pattern, whatever the pipeline is
// doing, and wait here until the first queue accepts them.
import ./scenario { units_per_item, Arrivals, Burst }

pub type Source {
  pub readonly arrivals: Arrivals,
  pub readonly due_units: Int,  // All that has fallen due, with any fraction of the next item.
  pub readonly arrived: Int,
}
  claim 0 <= @arrived * units_per_item <= @due_units

// Whether `step` is within the burst, or within one of its repeats.
spec fn covers(burst: Burst, step: Int) -> Bool {
  any repeat: Int { is_in_repeat(burst, repeat, step) }
}

// Repeat 0 is the burst itself.
spec fn is_in_repeat(burst: Burst, repeat: Int, step: Int) -> Bool {
  start = burst.start + repeat * (burst.period else 0)
  repeat >= 0 and start <= step < start + burst.length
}

// How many thousandths of an item fall due in one step.
spec fn due_in(arrivals: Arrivals, step: Int) -> Int {
  arrivals.rate.units
    + arrivals.bursts.sum(burst => if covers(burst, step) { burst.extra_rate.units } else { 0 })
}

// How many thousandths of an item fall due in steps 1 to `last`.
pub spec fn due_through(arrivals: Arrivals, last: Int) -> Int {
  if last <= 0 { 0 } else { due_through(arrivals, last - 1) + due_in(arrivals, last) }
}

// The items that the queues start with count as having fallen due and arrived. No total is read
// before the end of step 1, so that's when they seem to have.
pub fn Source.new(arrivals: Arrivals, initial_items: Int = 0) -> Source {
  require initial_items >= 0
  claim result.arrivals == arrivals and result.arrived == initial_items
  claim result.due_units == initial_items * 1000

  Source { arrivals, due_units: initial_items * units_per_item, arrived: initial_items }
}

// The items that are due, but that the first queue hasn't accepted.
pub fn Source.backlog(self) -> Int {
  claim result >= 0

  @due_units / units_per_item - @arrived
}

// Adds what falls due in `step` to the backlog.
pub fn Source.produce(edit self, step: Int) {
  claim @arrivals == old @arrivals and @arrived == old @arrived
  claim @due_units == old @due_units + due_in(@arrivals, step)

  bursts =
    @arrivals.bursts.sum(burst => if is_active(burst, step) { burst.extra_rate.units } else { 0 })
  @due_units += @arrivals.rate.units + bursts
}

// Records that the first queue accepted `count` items.
pub fn Source.release(edit self, count: Int) {
  proved require 0 <= count <= @backlog()
  claim @arrivals == old @arrivals and @due_units == old @due_units
  claim @arrived == old @arrived + count

  @arrived += count
}

fn is_active(burst: Burst, step: Int) -> Bool {
  claim result == covers(burst, step)

  if step < burst.start { return false }
  elapsed = step - burst.start
  if burst.period is some(period) {
    prove if elapsed % period < burst.length { is_in_repeat(burst, elapsed / period, step) }
    elapsed % period < burst.length
  } else {
    elapsed < burst.length
  }
}
