import tasks
import ./delays { both_figures }
import ./examples { largest_scale, stage_of, Sketch }
import ./scenario { max_bursts, max_capacity, max_steps, Arrivals, Burst, Stage }
import ./warnings

// simulation.tests shows these ten steps one by one.
test "a summary has the peaks, means and pauses" {
  report = simulate_to_end(Scenario { ..examples.slow_sink(), steps: 10 })
  expect report.summary == Summary {
    arrived: 16,
    finished: 6,
    source: SourceSummary {
      final_backlog: 0,
      peak_backlog: 4,
      pauses: Pauses { count: 2, steps: 6 },
    },
    stages: [
      StageSummary {
        name: "parse",
        peak_depth: 6,
        mean_depth: 4.2,
        final_depth: 3,
        final_in_service: 3,
        pauses: Pauses { count: 2, steps: 5 },
      },
      StageSummary {
        name: "store",
        peak_depth: 4,
        mean_depth: 2.3,
        final_depth: 3,
        final_in_service: 1,
        pauses: Pauses {},
      },
    ],
  }

  expect report.charts[1].map(range => range.most) == [0, 0, 3, 4, 3, 2, 1, 3, 4, 3]
}

// The first queue's depths begin 4, 5, 2, 6, 6, 6.
test "a mean is rounded to the nearest hundredth" {
  (steps, mean) = each((3, "3.67"), (6, "4.83"))
  summary = simulate_to_end(Scenario { ..examples.slow_sink(), steps }).summary
  expect summary.stages[0].mean_depth.text() == mean
}

test "a long run's chart keeps both extremes of each span" {
  chart = simulate_to_end(Scenario { ..examples.slow_sink(), steps: 1000 }).charts[1]
  expect chart[0] == DepthRange { least: 0, most: 4 }
    and chart[1] == DepthRange { least: 1, most: 4 }
}

test "a report accounts for every item, and its charts show each peak" (sketch: Sketch) {
  scenario = sketch.scenario(steps: each(1, 199, 200, 201, 399), scale: each(1, largest_scale))
  Report { summary, charts, delays: _ } = simulate_to_end(scenario)
  held = summary.stages.sum(stage => stage.final_depth + stage.final_in_service)
  expect summary.arrived == held + summary.finished
  for at, stage in summary.stages {
    expect stage.peak_depth <= scenario.stages[at].capacity
    expect charts[at].size == min(scenario.steps, 200)
    expect charts[at].map(range => range.most).max() == some(stage.peak_depth)
  }
}

// Every total is as large as it gets: the most items fall due, and the largest queue stays full.
test "the longest run of the largest arrivals doesn't overflow" {
  stage = stage_of("down", 0, capacity: max_capacity, high: max_capacity, low: 1)

  bursts = List.filled(max_bursts, Burst { start: 1, length: max_steps, extra_rate: 1_000_000 })
  arrivals = Arrivals { rate: 1_000_000, bursts }
  found = simulate_to_end(Scenario { steps: max_steps, arrivals, stages: [stage] })
  summary = found.summary
  expect summary.source.final_backlog == 100_999_000_000_000
  expect summary.stages[0].mean_depth == 999_995_545
  expect found.delays?.end_to_end.pending == some(101_000_000_000_000)
}

pub fn simulated_delays(scenario: Scenario) -> Delays {
  simulate_to_end(scenario).delays else panic("a new report has its delays")
}

// Four items arrive in step 1 and two in step 4, and they finish in steps 3 to 8.
test "delays count from the step in which an item fell due" {
  expect both_figures(simulated_delays(examples.one_burst()))
    == ("6 1.00 0 3 3 3 0 -", "6 4.50 4 7 7 7 0 -")
  expect both_figures(simulated_delays(Scenario { ..examples.one_burst(), steps: 6 })).1
    == "4 3.50 3 5 5 5 2 5"
}

test "a stage that's down leaves items pending, and a run with no items has no figures" {
  var down = examples.one_burst(), idle = examples.one_burst()
  down.stages[0] = Stage { ..down.stages[0], service_rate: 0 }
  idle.arrivals.bursts = []
  expect both_figures(simulated_delays(down)) == ("4 0.00 0 0 0 0 2 9", "0 - - - - - 6 9")
  expect both_figures(simulated_delays(idle)) == ("0 - - - - - 0 -", "0 - - - - - 0 -")
}

test "a faster stage halves the delay, where a larger queue only moves the wait" {
  var faster = examples.ingest(), larger = examples.ingest()
  faster.stages[1] = Stage { ..faster.stages[1], service_rate: 10 }
  larger.stages[0] = Stage { ..larger.stages[0], capacity: 400, high_watermark: 320 }
  end_to_end = "3344 19.53 18 43 45 46 16 3"
  expect both_figures(simulated_delays(examples.ingest()))
    == ("3360 1.34 0 10 13 15 0 -", end_to_end)
  expect both_figures(simulated_delays(faster)).1 == "3344 8.79 4 22 24 24 16 3"
  expect both_figures(simulated_delays(larger)) == ("3360 0.00 0 0 0 0 0 -", end_to_end)
}

fn longest(extra_bursts: Size) -> Scenario {
  burst = Burst { start: 1, length: max_steps, extra_rate: 1_000_000 }
  parse = stage_of("parse", 1_000_000, capacity: max_capacity, high: max_capacity, low: 100_000_000)

  arrivals = Arrivals { rate: 1_000_000, bursts: List.filled(extra_bursts, burst) }
  Scenario { steps: max_steps, arrivals, stages: [parse] }
}

test "a trillion items have exact delays" {
  expect both_figures(simulated_delays(longest(extra_bursts: 1))).1
    == "999998000000 250001.50 250001 475001 495001 500001 1000002000000 500000"
}

// The most items finish, each as late as it can. Those that finish in step s fell due in step
// (s - 3) / 101 + 1, and these figures were worked out from that.
test "the largest total of delays doesn't overflow" {
  expect both_figures(simulated_delays(longest(extra_bursts: max_bursts))).1
    == "999998000000 495050.51 495050 940595 980199 990099 100000002000000 990099"
}

// The queue starts full and is below its low watermark after one step, in which the source waited.
test "a pause that began before step 1 counts, even if no step ends with it" {
  var scenario = examples.starting_with(examples.one_burst(), [4])
  scenario.steps = 1
  expect simulate_to_end(scenario).summary.source.pauses == Pauses { count: 1, steps: 1 }

  scenario.stages[0] = Stage { ..scenario.stages[0], service_rate: 2 }
  source = simulate_to_end(scenario).summary.source
  expect source.pauses == Pauses { count: 1, steps: 0 } and source.final_backlog == 6
}

test "twenty queues that start with 900 million items each have exact totals and delays" {
  stage = Stage { ..longest(extra_bursts: 0).stages[0], initial_depth: 900_000_000 }
  stages = List.filled_by(20, at => Stage { ..stage, name: "s{at}" })
  scenario = Scenario { steps: 20_000, arrivals: Arrivals { rate: 0 }, stages }
  summary = simulate_to_end(scenario).summary
  expect summary.arrived == 18_000_000_000 and summary.finished == 18_000_000_000
  expect both_figures(simulated_delays(scenario)).1
    == "18000000000 9000.50 9000 17100 17820 18000 0 -"
}

// The runtime stops a task that takes much more than this when the server's memory is full.
test "however long a run is, it's simulated in 2 MB" (sketch: Sketch) {
  set_time_limit(2m)
  drawn = sketch.scenario(steps: max_steps, scale: largest_scale)
  scenario = Scenario { ..drawn, stages: [drawn.stages[0]] }
  found = tasks.isolated(tasks.Limits { memory: 2 << 20 }, f: () => simulate_to_end(scenario))
  expect found.delays is not none
}

test "a report is the same however much memory there is to make it in" (sketch: Sketch) {
  scenario = sketch.scenario(steps: each(1, 3, 4, 99, 1100), scale: each(1, largest_scale))
  expect simulate_to_end(scenario, :wide) == simulate_to_end(scenario, :narrow)
}

test "delays of thousands of steps are exact, whether memory is plentiful or short" {
  burst = Burst { start: 6000, length: 3000, extra_rate: 80 }
  stages: List<Stage> = [
    stage_of("parse", 200, capacity: 10_000, high: 8000, low: 2000),
    stage_of("enrich", 90, capacity: 5000, high: 4000, low: 1000),
    stage_of("store", 60, capacity: 2000, high: 1600, low: 400),
  ]
  scenario = Scenario { steps: 36_000, arrivals: Arrivals { rate: 40, bursts: [burst] }, stages }
  focus = each(Focus.wide, Focus.narrow)
  found = simulate_to_end(scenario, focus)
  expect warnings.for_run(scenario, found.summary).is_empty()
  expect found.delays.map(both_figures)
    == some(("1680000 575.56 0 2488 2768 2881 0 -", "1679760 648.95 6 2656 2936 3006 240 5"))
}
