import ./examples
import ./report { Report }
import ./scenario { Stage }

// The first four steps end with a backlog of 2, which was 4 a step before.
test "a run's row has both the peak backlog and the final one" {
  scenario = Scenario { ..examples.slow_sink(), steps: 4 }
  run = Run { name: "short", scenario, report: report.simulate_to_end(scenario) }
  expect run_row("p", scenario, "r", run)
    .into_text()
    .contains("<td>14</td><td>0</td><td>4</td><td>2</td>")
}

test "a run's row has just the settings that differ, whether or not it has finished" {
  var described = examples.ingest()
  described.stages[0] = Stage { ..described.stages[0], name: "<i>parse" }
  var tried = copy described
  tried.stages[1] = Stage { ..tried.stages[1], service_rate: 10 }
  store = "<div>store: service rate from 6.5 to 10</div>"
  expect describe_changes(described, tried).into_text() == store

  tried.stages[0] = Stage {
    ..tried.stages[0],
    capacity: 4000,
    high_watermark: 320,
    low_watermark: 9,
  }

  parse = "<div>&lt;i&gt;parse: capacity from 200 to 4,000, high watermark from 160 to 320, low watermark from 80 to 9</div>"
  found: Report? = if each(true, false) { report.simulate_to_end(tried) } else { none }
  row = run_row("p", described, "r", Run { name: "tried", scenario: tried, report: found })
  expect row.into_text().contains("<td>tried</td><td class='changes'>{parse}{store}</td>")
}

test "a report without delays keeps its figures, and says that they're being worked out" {
  scenario = Scenario { ..examples.slow_sink(), steps: 4 }
  run = Run {
    name: "old",
    scenario,
    report: Report { ..report.simulate_to_end(scenario), delays: none },
  }

  row = run_row("p", scenario, "r", run).into_text()
  expect row.contains("<td>14</td><td>0</td>") and row.contains("Delays are being worked out")
  expect not row.contains("Simulating") and row.contains("sheet.csv")
}

test "each group's title is over its own columns" {
  (groups, some(titles)) =
    heading().into_text().replace("\n", "").cut_text("<tr>") else panic("there are two rows")
  expect groups.contains(`<td colspan="7"></td><th colspan="2">Delay at the source</th>`)
  expect groups.ends_with(
    `<th colspan="2">Delay end to end</th><th colspan="2">Unfinished</th><td></td></tr>`
  )
  expect titles.ends_with(
    "<th>p95</th><th>Max</th><th>p95</th><th>Max</th><th>Items</th><th>Oldest</th><th></th></tr>"
  )
}
