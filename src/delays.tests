data Listed { all: List<Int>, read_count: Int = 0 }

Listed is DueTotals {
  spec fn totals(self) -> [Int] { @all }
  spec fn steps_read(self) -> Int { @read_count }

  fn next_total(edit self) -> Int {
    @read_count += 1
    @all[@read_count - 1]
  }
}

// Measures as a run does. `due` has the totals of the items that fell due, and `reached` of those
// that got far enough.
fn measure(due: [Int], reached: [Int]) -> Part {
  var focus = Focus.narrow
  for _ in 0..2 {
    var meter = Meter(Listed { all: copy due }, steps: due.size, focus)
    for total in reached { meter.record(total) }
    if meter.part(all_due: due[due.size - 1]) is some(part) { return part }
    focus = meter.better_focus()
  }

  panic("the second try has every percentile")
}

// A part's figures in one line: items, mean, p50, p95, p99, max, pending and oldest_pending. One
// that's left out is a dash.
fn figures(part: Part) -> Text {
  mean = part.mean.map(found => found.text()) else "-"
  rest = [part.p50, part.p95, part.p99, part.max, some(part.pending), part.oldest_pending]
  "{part.items} {mean} {rest.map(figure => figure.map(found => "{found}") else "-").join(" ")}"
}

// The figures at the source, and from end to end.
pub fn both_figures(delays: Delays) -> (Text, Text) {
  (figures(delays.at_source), figures(delays.end_to_end))
}

// The first step that ends with a total of `item` or more.
fn first_step(totals: [Int], item: Int) -> Int? {
  totals.find_where(total => total >= item).map(row => row + 1)
}

// Follows one item at a time, as the rule is worded.
pub fn model(due: [Int], reached: [Int]) -> Part {
  var delays = List<Int>(), ages = List<Int>()
  for item in 1..=due[due.size - 1] {
    fell_due = first_step(due, item) else panic("it's within the last total")
    match first_step(reached, item) {
      some(step) => delays.push(step - fell_due)
      none => ages.push(due.size - fell_due)
    }
  }

  Part {
    items: delays.size,
    mean: if delays.is_empty() {
      none
    } else {
      MeanDelay.units(100 * delays.sum()).div(delays.size, :half_even)
    },
    p50: least_covering(delays, 50),
    p95: least_covering(delays, 95),
    p99: least_covering(delays, 99),
    max: delays.max(),
    pending: ages.size,
    oldest_pending: ages.first(),
  }
}

fn least_covering(delays: [Int], percent: Int) -> Int? {
  Set.of(delays)
    .filter(limit => 100 * delays.count(delay => delay <= limit) >= percent * delays.size)
    .keys()
    .min()
}

type Batch = Int where 0 <= it <= 40
data Step { falling_due: Batch, room: Batch }

fn expect_as_modeled(steps: [Step]) {
  var due = List<Int>(), reached = List<Int>(), due_so_far = 0, reached_so_far = 0
  for step in steps {
    due_so_far += step.falling_due
    reached_so_far = min(reached_so_far + step.room, due_so_far)
    due.push(due_so_far)
    reached.push(reached_so_far)
  }

  expect measure(due, reached) == model(due, reached)
}

test "any totals give the figures that following each item does" (first: Step, rest: List<Step>) {
  expect_as_modeled([first] + rest)
}

// A drawn list is seldom this long.
test "so do the totals of hundreds of steps, whose delays outgrow a narrow focus" {
  expect_as_modeled(List.filled_by(400, at => Step { falling_due: at % 7, room: at % 5 }))
}

test "a figure is left out if no item has one" {
  expect figures(measure([0, 0], [0, 0])) == "0 - - - - - 0 -"
  expect figures(measure([0, 3, 4], [0, 0, 0])) == "0 - - - - - 4 1"
  expect figures(measure([2, 3], [2, 2])) == "2 0.00 0 0 0 0 1 0"
}

test "a mean's halves go to the even hundredth" {
  expect figures(measure([8, 8], [7, 8])) == "8 0.12 0 1 1 1 0 -"
  expect figures(measure([8, 8], [5, 8])) == "8 0.38 0 1 1 1 0 -"
}

test "a percentile takes exactly its share of the items, however many there are" {
  n = each(1, 10_000_000_000)
  due = List.filled(4, 100 * n)
  just_enough = measure(due, [50 * n, 95 * n, 99 * n, 100 * n])
  expect [just_enough.p50, just_enough.p95, just_enough.p99] == [some(0), some(1), some(2)]
  expect just_enough.max == some(3)

  one_short = measure(due, [50 * n - 1, 95 * n - 1, 99 * n - 1, 100 * n])
  expect [one_short.p50, one_short.p95, one_short.p99] == [some(1), some(2), some(3)]
}
