import ./examples { stage_of }
import ./scenario { Arrivals, Burst, Rate, Stage }

fn after(scenario: Scenario, steps: Int) -> Simulation {
  var simulation = Simulation(scenario)
  for _ in 0..steps { simulation.advance() }
  simulation
}

// The backlog, each stage's queue and service, and the finished items. A ! marks what's paused.
fn Simulation.picture(self) -> Text {
  var text = "{@source.backlog()}"
  for station in @stations {
    if station.queue.is_feeder_paused { text.add("!") }
    text.add(" [{station.queue.depth}] {station.in_service}")
  }

  "{text} done {@finished}"
}

test "a slow stage pushes back on the stage before it, and that one on the source" {
  var simulation = Simulation(examples.slow_sink())
  for expected in [
    "0 [4] 0 [0] 0 done 0",
    "0! [5] 3 [0] 0 done 0",
    "4 [2] 3 [3] 0 done 0",
    "2! [6] 3! [4] 1 done 0",
    "2! [6] 3! [3] 1 done 1",
    "2! [6] 3! [2] 1 done 2",
    "2! [6] 3 [1] 1 done 3",
    "2! [3] 3 [3] 1 done 4",
    "2 [1] 3! [4] 1 done 5",
    "0 [3] 3! [3] 1 done 6",
  ] {
    simulation.advance()
    expect simulation.picture() == expected
  }
}

fn one_stage(service_rate: Rate, arrivals: Arrivals) -> Scenario {
  stage = stage_of("a", service_rate, capacity: 100, high: 90, low: 50)
  Scenario { steps: 1, arrivals, stages: [stage] }
}

// The first item is queued in step 1 and taken in step 2, so the work begins in step 3.
test "a busy stage works at exactly its rate" {
  rate: Rate = each(0, 0.001, 0.25, 0.4, 1, 2.5, 7.777)
  expect after(one_stage(rate, Arrivals { rate: 50 }), 1002).finished == rate.units
}

test "an idle stage saves up no work" {
  late =
    one_stage(0.3, Arrivals { rate: 0, bursts: [Burst { start: 50, length: 1, extra_rate: 9 }] })
  expect after(late, 54).finished == 0 and after(late, 55).finished == 1
}

test "the largest rates and queues don't overflow" {
  stage = stage_of("a", 1_000_000, capacity: 1_000_000_000, high: 1_000_000_000, low: 1)

  bursts = List.filled(100, Burst { start: 1, length: 1_000_000, extra_rate: 1_000_000 })
  scenario = Scenario { steps: 1, arrivals: Arrivals { rate: 1_000_000, bursts }, stages: [stage] }
  expect after(scenario, 2000).finished > 1_990_000_000
}
