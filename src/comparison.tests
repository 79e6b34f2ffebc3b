import ./examples
import ./scenario { Scenario }

fn rendered() -> Text {
  scenario = Scenario { ..examples.slow_sink(), steps: 10 }
  runs: List<(Text, Run)> = [
    ("r1", Run { name: "<b>first", scenario, report: report.simulate_to_end(scenario) }),
    ("r2", Run { name: "second", scenario }),
  ]

  render("p", Pipeline { name: "ingest", scenario }, runs).into_text()
}

test "a finished run has its figures, a link to its sheet and a chart of each queue" {
  text = rendered()
  expect text.contains("<td>&lt;b&gt;first</td><td>16</td><td>6</td><td>4</td><td>0</td><td>4</td>")
  expect text.contains("/pipelines/p/runs/r1/sheet.csv") and text.count("<svg") == 2
}

test "a waiting run is only listed" {
  expect rendered().contains("Simulating") and rendered().count("second") == 1
}

test "a queue is shown with the pauses that it caused" {
  (first, some(second)) =
    rendered().cut_text("Queue of store") else panic("there's no such heading")
  expect first.contains("Peak 6, mean 4.20.")
    and first.contains("Paused the source 2 times, for 6 steps.")
  expect second.contains("Peak 4, mean 2.30.")
    and second.contains("Paused parse 2 times, for 5 steps.")
}
