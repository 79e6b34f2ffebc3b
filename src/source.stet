// The source of a pipeline's items. They fall due by the arrival pattern, whatever the pipeline is
// doing, and wait here until the first queue accepts them.
import ./scenario { units_per_item, Arrivals, Burst }

pub type Source {
  arrivals: Arrivals,
  due_units: Int = 0,  // All that has fallen due, including any fraction of the next item.
  pub readonly arrived: Int = 0,
}
  claim 0 <= @arrived * units_per_item <= @due_units

pub fn Source.new(arrivals: Arrivals) -> Source {
  claim result.arrived == 0

  Source { arrivals }
}

// The items that are due, but that the first queue hasn't accepted.
pub fn Source.backlog(self) -> Int {
  claim result >= 0

  @due_units / units_per_item - @arrived
}

// Adds what falls due in `step` to the backlog.
pub fn Source.produce(edit self, step: Int) {
  claim @arrived == old @arrived

  bursts =
    @arrivals.bursts.sum(burst => if is_active(burst, step) { burst.extra_rate.units } else { 0 })
  @due_units += @arrivals.rate.units + bursts
}

// Records that the first queue accepted `count` items.
pub fn Source.release(edit self, count: Int) {
  proved require 0 <= count <= @backlog()
  claim @arrived == old @arrived + count

  @arrived += count
}

fn is_active(burst: Burst, step: Int) -> Bool {
  if step < burst.start { return false }
  elapsed = step - burst.start
  if burst.period is some(period) {
    elapsed % period < burst.length
  } else {
    elapsed < burst.length
  }
}
