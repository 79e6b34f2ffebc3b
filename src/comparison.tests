import ./examples { largest_scale, Sketch }
import ./scenario { Scenario }
import ./sheet { columns_of }

fn rendered() -> Text {
  scenario = Scenario { ..examples.slow_sink(), steps: 10 }
  runs: List<(Text, Run)> = [
    ("r1", Run { name: "<b>first", scenario, report: report.simulate_to_end(scenario) }),
    ("r2", Run { name: "second", scenario }),
  ]

  render("p", Pipeline { name: "ingest", scenario }, runs).into_text()
}

test "a finished run has its figures, a link to its sheet and a chart of each queue" {
  text = rendered()
  heading = "<td>&lt;b&gt;first</td><td class='changes'>Nothing</td>"
  expect text.contains("{heading}<td>16</td><td>6</td><td>4</td><td>0</td><td>4</td>")
  expect text.contains("/pipelines/p/runs/r1/sheet.csv") and text.count("<svg") == 2
}

test "a waiting run is only listed" {
  expect rendered().contains("Simulating") and rendered().count("second") == 1
}

test "a queue is shown with the pauses that it caused" {
  (first, some(second)) =
    rendered().cut_text("Queue of store") else panic("there's no such heading")
  expect first.contains("Peak 6, mean 4.20.")
    and first.contains("Paused the source 2 times, for 6 steps.")
  expect second.contains("Peak 4, mean 2.30.")
    and second.contains("Paused parse 2 times, for 5 steps.")
}

// The values of one attribute, each time that it comes after `prefix`.
fn values_after(text: Str, prefix: Str) -> List<Text> {
  text.split_text(prefix).list()[1..].map(rest => copy rest.cut('"').0)
}

const high_line = `class="high" x1="0" x2="400" y1="`
const low_line = `class="low" x1="0" x2="400" y1="`

// A chart is 120 high, with 0 at the bottom. These go up to each queue's peak, which is 6 or 4.
test "each chart shows its own queue's depths and watermarks" {
  text = rendered()
  [parse, store] = values_after(text, `points="`) else panic("there aren't two charts")
  expect parse.starts_with("40,40 80,20 120,80 160,0 200,0 240,0 280,0 320,60 360,100 400,60 ")
  expect store.starts_with("40,120 80,120 120,30 160,0 200,30 240,60 280,90 320,30 360,0 400,30 ")
  expect values_after(text, high_line) == ["20", "0"]
  expect values_after(text, low_line) == ["60", "60"]
}

test "the runs of one queue share a scale, and each has its own watermarks" {
  loose = Scenario { ..examples.slow_sink(), steps: 10 }
  var tight = copy loose
  tight.stages[1] = Stage { ..tight.stages[1], high_watermark: 2, low_watermark: 1 }
  runs: List<(Text, Run)> = [tight, loose].map(scenario => {
    ("id", Run { name: "run", scenario, report: report.simulate_to_end(scenario) })
  })

  text = queue_section(1, tight.stages[1], runs).into_text()
  expect values_after(text, high_line) == ["60", "0"]
  expect values_after(text, low_line) == ["90", "60"]
}

test "the scale has room for a run's high watermark, even if the queue never got there" {
  described = Scenario { ..examples.slow_sink(), steps: 1 }
  var raised = copy described
  raised.stages[0] = Stage { ..raised.stages[0], high_watermark: 6 }
  run = Run { name: "raised", scenario: raised, report: report.simulate_to_end(raised) }
  text = queue_section(0, described.stages[0], [("id", run)]).into_text()
  expect values_after(text, high_line) == ["0"]
}

test "each chart has its own run's capacity and rate, and the scale has room for every peak" {
  described = Scenario { ..examples.slow_sink(), steps: 10 }
  var larger = copy described
  larger.stages[1] = Stage { ..larger.stages[1], service_rate: 0.25, capacity: 4000 }
  runs: List<(Text, Run)> = [described, larger].map(scenario => {
    ("id", Run { name: "run", scenario, report: report.simulate_to_end(scenario) })
  })

  text = queue_section(1, described.stages[1], runs).into_text()
  [heading, first, second] =
    text.split_text("<figure>").list() else panic("there aren't two charts")
  expect first.contains("Capacity 4, served at 1 a step.") and first.contains("Peak 4,")
  expect second.contains("Capacity 4,000, served at 0.25 a step.") and second.contains("Peak 5,")
  expect heading.contains("from 0 to 5.") and values_after(text, high_line) == ["24", "24"]
  expect not heading.contains("Capacity") and not heading.contains("served")
}

test "every row of the table has as many columns as its heading" {
  scenario = examples.slow_sink()
  found = report.simulate_to_end(scenario)
  reports: List<Report?> = [found, Report { ..found, delays: none }, none]
  runs: List<(Text, Run)> = reports.map(it => ("id", Run { name: "run", scenario, report: it }))
  page = render("p", Pipeline { name: "ingest", scenario }, runs).into_text().replace("'", `"`)
  widths = page.split_text("<tr").list()[1..].map(row => {
    spans = values_after(row, `colspan="`).map(span => span.to_int() else panic("it's a number"))
    row.count("<td") + row.count("<th") + spans.sum() - spans.size
  })

  expect widths == List.filled(5, 14)
}

test "a queue's heading says how many items it starts with, unless that's none" {
  (initial_depth, sentence) = each(
    (0, ""),
    (1, "The queue starts with 1 item. "),
    (4000, "The queue starts with 4,000 items. "),
  )

  stage = Stage { ..examples.slow_sink().stages[1], capacity: 4000, initial_depth }
  expect queue_section(1, stage, [])
    .into_text()
    .starts_with("<h2>Queue of store</h2>\n<p>{sentence}The charts go")
}

// The page's caption for each stage of a run. Its pipeline has other watermarks, so that a caption
// can't go by those unnoticed.
fn captions_of(scenario: Scenario) -> List<Text> {
  stages = scenario.stages.map(stage => Stage { ..stage, high_watermark: 2, low_watermark: 1 })
  pipeline = Pipeline { name: "ingest", scenario: Scenario { ..scenario, stages } }
  run = Run { name: "run", scenario, report: report.simulate_to_end(scenario) }
  page = render("p", pipeline, [("r", run)]).into_text()
  page.split_text("<figcaption>").list()[1..].map(rest => copy rest.cut_text("</figcaption>").0)
}

// The number that comes just before these words, or 0 if the caption doesn't have them.
fn number_before(caption: Str, words: Str) -> Int {
  (before, some(_)) = caption.cut_text(words) else return 0
  before.words().last()?.replace(",", "").to_int() else panic("there's no number there")
}

test "a reader of the page finds every unfinished item, where the sheet has it" (sketch: Sketch) {
  scenario = sketch.scenario(steps: each(1, 60), scale: each(1, largest_scale))
  (columns, last) = (columns_of(scenario), scenario.steps - 1)
  var found = 0
  for at, caption in captions_of(scenario) {
    (queued, in_service) = (number_before(caption, "queued"), number_before(caption, "in service"))
    expect queued == columns.numbers("s{at}: queue")[last]
    expect in_service == columns.numbers("s{at}: in service")[last]
    found += queued + in_service
  }

  expect found == columns.numbers("arrived")[last] - columns.numbers("finished")[last]
}

test "a reader of the page can find each of its pauses in the sheet, or is told why not" (
  sketch: Sketch,
) {
  scenario = sketch.scenario(steps: each(1, 60), scale: each(1, largest_scale))
  columns = columns_of(scenario)
  for at, caption in captions_of(scenario) {
    states = columns.words(if at == 0 { "source state" } else { "s{at - 1}: state" })
    without_a_row = caption.count("before step 1")
    expect number_before(caption, " time") - without_a_row == states.count(it => it == "pauses")

    stage = scenario.stages[at]
    expect (without_a_row == 1) == (stage.initial_depth >= stage.high_watermark)
  }
}
