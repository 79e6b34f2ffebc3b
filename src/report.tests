import ./examples { largest_scale, Sketch }
import ./scenario { max_bursts, max_capacity, max_steps, Arrivals, Burst, Stage }

// simulation.tests shows these ten steps one by one.
test "a summary has the peaks, means and pauses" {
  report = simulate_to_end(Scenario { ..examples.slow_sink(), steps: 10 })
  expect report.summary == Summary {
    arrived: 16,
    finished: 6,
    source: SourceSummary {
      final_backlog: 0,
      peak_backlog: 4,
      pauses: Pauses { count: 2, steps: 6 },
    },
    stages: [
      StageSummary {
        name: "parse",
        peak_depth: 6,
        mean_depth: 4.2,
        final_depth: 3,
        final_in_service: 3,
        pauses: Pauses { count: 2, steps: 5 },
      },
      StageSummary {
        name: "store",
        peak_depth: 4,
        mean_depth: 2.3,
        final_depth: 3,
        final_in_service: 1,
        pauses: Pauses {},
      },
    ],
  }

  expect report.charts[1].map(range => range.most) == [0, 0, 3, 4, 3, 2, 1, 3, 4, 3]
}

// The first queue's depths begin 4, 5, 2, 6, 6, 6.
test "a mean is rounded to the nearest hundredth" {
  (steps, mean) = each((3, "3.67"), (6, "4.83"))
  summary = simulate_to_end(Scenario { ..examples.slow_sink(), steps }).summary
  expect summary.stages[0].mean_depth.text() == mean
}

test "a long run's chart keeps both extremes of each span" {
  chart = simulate_to_end(Scenario { ..examples.slow_sink(), steps: 1000 }).charts[1]
  expect chart[0] == DepthRange { least: 0, most: 4 }
    and chart[1] == DepthRange { least: 1, most: 4 }
}

test "a report accounts for every item, and its charts show each peak" (sketch: Sketch) {
  scenario = sketch.scenario(steps: each(1, 199, 200, 201, 399), scale: each(1, largest_scale))
  Report { summary, charts } = simulate_to_end(scenario)
  held = summary.stages.sum(stage => stage.final_depth + stage.final_in_service)
  expect summary.arrived == held + summary.finished
  for at, stage in summary.stages {
    expect stage.peak_depth <= scenario.stages[at].capacity
    expect charts[at].size == min(scenario.steps, 200)
    expect charts[at].map(range => range.most).max() == some(stage.peak_depth)
  }
}

// Every total is as large as it gets: the most items fall due, and the largest queue stays full.
test "the longest run of the largest arrivals doesn't overflow" {
  stage = Stage {
    name: "down",
    service_rate: 0,
    capacity: max_capacity,
    high_watermark: max_capacity,
    low_watermark: 1,
  }

  bursts = List.filled(max_bursts, Burst { start: 1, length: max_steps, extra_rate: 1_000_000 })
  arrivals = Arrivals { rate: 1_000_000, bursts }
  summary = simulate_to_end(Scenario { steps: max_steps, arrivals, stages: [stage] }).summary
  expect summary.source.final_backlog == 100_999_000_000_000
  expect summary.stages[0].mean_depth == 999_995_545
}
