// Returns how many items fall due in each step, from step 1.
fn due_by_step(arrivals: Arrivals, steps: Int) -> List<Int> {
  var source = Source(arrivals), due = List<Int>()
  for step in 1..=steps {
    source.produce(step)
    due.push(source.backlog())
    source.release(source.backlog())
  }

  due
}

test "fractions of an item add up" {
  expect due_by_step(Arrivals { rate: 0.4 }, 10) == [0, 0, 1, 0, 1, 0, 0, 1, 0, 1]
}

test "a burst adds to the base rate for exactly its length" {
  burst = Burst { start: 3, length: 2, extra_rate: 10 }
  expect due_by_step(Arrivals { rate: 1, bursts: [burst] }, 6) == [1, 1, 11, 11, 1, 1]
}

test "a burst repeats from its start, and bursts that overlap add up" {
  bursts: List<Burst> = [
    Burst { start: 6, length: 2, extra_rate: 100 },
    Burst { start: 4, length: 1, extra_rate: 5, period: 3 },
  ]
  expect due_by_step(Arrivals { rate: 0, bursts }, 10) == [0, 0, 0, 5, 0, 100, 105, 0, 0, 5]
}

test "bursts carry on from one planned stretch to the next" {
  (start, length, period) = (each(1, 512, 513, 700), each(1, 3, 600), each(0, 1, 2, 512))
  burst = Burst {
    start,
    length,
    extra_rate: 1,
    period: if period == 0 { none } else { length + period - 1 },
  }

  for at, due in due_by_step(Arrivals { rate: 0, bursts: [burst] }, 3 * planned_steps + 1) {
    elapsed = at + 1 - start
    is_active = elapsed >= 0 and elapsed % (burst.period else Int.max_value()) < length
    expect due == if is_active { 1 } else { 0 }
  }
}

test "items that aren't accepted wait" {
  var source = Source(Arrivals { rate: 4 })
  source.produce(1)
  source.release(1)
  source.produce(2)
  expect source.arrived == 1 and source.backlog() == 7
}
