// How many items have fallen due by the end of each step, read one step at a time.
import ./scenario { Arrivals, Steps }
import ./source { due_through, Source }

// A run gets these from a `Replay`. It's a trait so that tests can give any totals at all, and not
// just those that an arrival pattern can make.
pub trait DueTotals: Copy {
  spec totals(self) -> [Int]
  spec steps_read(self) -> Int

  next_total(edit self) -> Int
    proved require 0 <= @steps_read() < @totals().size
    claim @totals() == (old self).totals() and @steps_read() == (old self).steps_read() + 1
    claim result == @totals()[@steps_read() - 1]
}

// Works the totals out from the arrival pattern again, so that they needn't be kept.
pub type Replay { initial_items: Int, steps: Steps, source: Source, step: Int = 0 }
  claim @step >= 0
  claim @source.due_units == @initial_items * 1000 + due_through(@source.arrivals, @step)

spec fn due_totals(arrivals: Arrivals, initial_items: Int, steps: Int) -> [Int] {
  range_list(0, steps).map(at => initial_items + due_through(arrivals, at + 1) / 1000)
}

pub fn Replay.new(arrivals: Arrivals, initial_items: Int, steps: Steps) -> Replay {
  claim result.steps_read() == 0 and result.totals() == due_totals(arrivals, initial_items, steps)

  Replay { initial_items, steps, source: Source(arrivals, initial_items) }
}

pub Replay is DueTotals {
  spec fn totals(self) -> [Int] { due_totals(@source.arrivals, @initial_items, @steps) }
  spec fn steps_read(self) -> Int { @step }

  fn next_total(edit self) -> Int {
    @step += 1
    @source.produce(@step)
    @source.due()
  }
}
