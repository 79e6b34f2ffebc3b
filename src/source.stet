// The source of a pipeline's items. They fall due by the arrival pattern, whatever the pipeline is
// doing, and wait here until the first queue accepts them.
import ./scenario { units_per_item, Arrivals, Burst }

pub type Source {
  pub readonly arrivals: Arrivals,
  pub readonly due_units: Int,  // All that has fallen due, with any fraction of the next item.
  pub readonly arrived: Int,
  planned_from: Int = 0,
  planned: List<Int> = [],  // What falls due in each step from `planned_from` on.
}
  claim 0 <= @arrived * units_per_item <= @due_units
  claim every at, units in @planned {
    units >= 0 and units == due_in(@arrivals, @planned_from + at)
  }

// Whether `step` is within the burst, or within one of its repeats.
spec fn covers(burst: Burst, step: Int) -> Bool {
  any repeat: Int { is_in_repeat(burst, repeat, step) }
}

// Repeat 0 is the burst itself.
spec fn is_in_repeat(burst: Burst, repeat: Int, step: Int) -> Bool {
  start = burst.start + repeat * (burst.period else 0)
  repeat >= 0 and start <= step < start + burst.length
}

spec fn extra_in(burst: Burst, step: Int) -> Int {
  if covers(burst, step) { burst.extra_rate.units } else { 0 }
}

// How many thousandths of an item fall due in one step.
spec fn due_in(arrivals: Arrivals, step: Int) -> Int {
  arrivals.rate.units + arrivals.bursts.sum(burst => extra_in(burst, step))
}

// How many thousandths of an item fall due in steps 1 to `last`.
pub spec fn due_through(arrivals: Arrivals, last: Int) -> Int {
  if last <= 0 { 0 } else { due_through(arrivals, last - 1) + due_in(arrivals, last) }
}

// The items that the queues start with count as having fallen due and arrived. No total is read
// before the end of step 1, so that's when they seem to have.
pub fn Source.new(arrivals: Arrivals, initial_items: Int = 0) -> Source {
  require initial_items >= 0
  claim result.arrivals == arrivals and result.arrived == initial_items
  claim result.due_units == initial_items * 1000

  Source { arrivals, due_units: initial_items * units_per_item, arrived: initial_items }
}

// How many whole items have fallen due.
pub fn Source.due(self) -> Int { @due_units / units_per_item }

// The items that are due, but that the first queue hasn't accepted.
pub fn Source.backlog(self) -> Int {
  claim result >= 0

  @due() - @arrived
}

// Adds what falls due in `step` to the backlog.
pub fn Source.produce(edit self, step: Int) {
  claim @arrivals == old @arrivals and @arrived == old @arrived
  claim @due_units == old @due_units + due_in(@arrivals, step)

  if not (@planned_from <= step < @planned_from + @planned.size) {
    (@planned_from, @planned) = (step, plan(@arrivals, first: step))
  }

  @due_units += @planned[step - @planned_from]
}

// Records that the first queue accepted `count` items.
pub fn Source.release(edit self, count: Int) {
  proved require 0 <= count <= @backlog()
  claim @arrivals == old @arrivals and @due_units == old @due_units
  claim @arrived == old @arrived + count

  @arrived += count
}

const planned_steps = 512

// What falls due in each of the steps from `first` on. Going through a burst's repeats is many
// times faster than asking of each step whether it's in one.
fn plan(arrivals: Arrivals, first: Int) -> List<Int> {
  claim result.size == planned_steps
  claim every at, units in result { units >= 0 and units == due_in(arrivals, first + at) }

  var planned = List.filled(planned_steps, Int(arrivals.rate.units))
  for done, burst in arrivals.bursts {
    invariant every at, units in planned {
      extra = arrivals.bursts[..done].sum(added => extra_in(added, first + at))
      units >= 0 and units == arrivals.rate.units + extra
    }

    add_burst(edit planned, first, burst)
  }

  planned
}

fn add_burst(edit planned: [Int], first: Int, burst: Burst) {
  claim every at, units in planned { units == (old planned)[at] + extra_in(burst, first + at) }

  // It begins with the latest repeat to have begun, or else the burst itself.
  var repeat = if burst.period is some(period) { max(first - burst.start, 0) / period } else { 0 }
  var start = burst.start + repeat * (burst.period else 0) - first
  while start < planned.size {
    invariant repeat >= 0 and first + start == burst.start + repeat * (burst.period else 0)
    invariant every at, units in planned {
      units == (old planned)[at] + if at < start { extra_in(burst, first + at) } else { 0 }
    }

    spec before = planned
    (from, to) = (max(start, 0), min(start + burst.length, planned.size))
    for next in from..to {
      invariant every at, units in planned {
        units == before[at] + if from <= at < next { burst.extra_rate.units } else { 0 }
      }

      planned[next] += burst.extra_rate.units
    }

    prove every at in from..planned.size {
      if burst.period is none or at < start + (burst.period else 0) {
        covers(burst, first + at) == (at < start + burst.length)
      }
    } by {
      repeats_stay_apart(burst, repeat, first + at)
    }

    start += burst.period else break
    repeat += 1
  }
}

// From the start of one repeat to the start of the next, no other covers a step.
proof fn repeats_stay_apart(burst: Burst, repeat: Int, step: Int) {
  spec start = burst.start + repeat * (burst.period else 0)

  require repeat >= 0 and start <= step
  require burst.period is none or step < start + (burst.period else 0)

  claim covers(burst, step) == is_in_repeat(burst, repeat, step)
}
