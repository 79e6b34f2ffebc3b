// The markup that sets a pipeline's runs side by side.
import markup
import ./chart
import ./delays { Delays }
import ./report { Pauses, Report }
import ./scenario { Rate, Scenario, Stage }
import ./state { Pipeline, Run }
import ./warnings

const table_heading: Html = """
  <tr class="groups"><td colspan="7"></td><th colspan="2">Delay at the source</th>
  <th colspan="2">Delay end to end</th><th colspan="2">Unfinished</th><td></td></tr>
  <tr><th>Run</th><th class="changes">Changed from the pipeline</th><th>Arrived</th><th>Finished</th>
  <th>Peak source backlog</th><th>Final source backlog</th><th>Pauses</th>
  <th>p95</th><th>Max</th><th>p95</th><th>Max</th><th>Items</th><th>Oldest</th><th></th></tr>
  """

// `runs` has each run with its id.
pub fn render(id: Str, pipeline: Pipeline, runs: [(Text, Run)]) -> Html {
  var queues = List<Html>()
  for at, stage in pipeline.scenario.stages { queues.push(queue_section(at, stage, runs)) }
  rows = runs.map(((run_id, run)) => run_row(id, pipeline.scenario, run_id, run))
  """
    <h1>{pipeline.name}</h1>
    <p>Each run lasts {pipeline.scenario.steps.with_noun("step", "steps")}. Delays and ages are in
    steps since an item fell due, and delays leave out the items that didn't get that far. The dashed
    lines are the <span class="high">high</span> and <span class="low">low</span> watermarks.</p>
    <p>A stage can hold about a step's work in service,
    which counts toward neither its capacity nor its watermarks.</p>
    <table>
    {table_heading}
    {rows}
    </table>
    {queues}
    """
}

// `described` is the pipeline's scenario.
fn run_row(id: Str, described: Scenario, run_id: Str, run: Run) -> Html {
  changes = describe_changes(described, run.scenario)
  heading: Html = "<td>{run.name}</td><td class='changes'>{changes}</td>"
  summary = run.report?.summary else return "<tr>{heading}<td colspan='12'>Simulating…</td></tr>"

  pauses = summary.source.pauses.count + summary.stages.sum(stage => stage.pauses.count)
  figures = [
    summary.arrived,
    summary.finished,
    summary.source.peak_backlog,
    summary.source.final_backlog,
    pauses,
  ]
  var cells = List<Html>()
  for figure in figures { cells.push("<td>{figure.with_commas()}</td>") }
  link: Html = "<a href='/pipelines/{id}/runs/{run_id}/sheet.csv'>Spreadsheet</a>"
  mark: Html = if warnings.for_run(run.scenario, summary).is_empty() {
    ""
  } else {
    "<strong class='warning'>Step may be too long</strong> "
  }

  "<tr>{heading}{cells}{delay_cells(run.report?.delays)}<td>{mark}{link}</td></tr>"
}

// The unfinished items are beside the delays, so that an overloaded run can't pass for a quick one.
fn delay_cells(found: Delays?) -> Html {
  Delays { at_source, end_to_end } =
    found else return "<td colspan='6'>Delays are being worked out…</td>"

  figures = [
    at_source.p95,
    at_source.max,
    end_to_end.p95,
    end_to_end.max,
    some(end_to_end.pending),
    end_to_end.oldest_pending,
  ]
  var cells = List<Html>()
  for figure in figures {
    cells.push("<td>{figure.map(it => it.with_commas()) else "–"}</td>")
  }

  "{cells}"
}

// A line for each stage whose settings in a run aren't the pipeline's.
fn describe_changes(described: Scenario, tried: Scenario) -> Html {
  if tried == described { return "Nothing" }

  var lines = List<Html>()
  for at, was in described.stages {
    now = tried.stages[at]
    if now == was { continue }
    changes = [
      ("service rate", rate_text(was.service_rate), rate_text(now.service_rate)),
      ("capacity", was.capacity.with_commas(), now.capacity.with_commas()),
      ("high watermark", was.high_watermark.with_commas(), now.high_watermark.with_commas()),
      ("low watermark", was.low_watermark.with_commas(), now.low_watermark.with_commas()),
    ]
      .filter(((_, before, after)) => before != after)
      .map(((setting, before, after)) => "{setting} from {before} to {after}")
    lines.push("<div>{was.name}: {changes.join(", ")}</div>")
  }

  "{lines}"
}

// One stage's queue in each finished run, all on one scale.
fn queue_section(at: Size, stage: Stage, runs: [(Text, Run)]) -> Html {
  var top: Int = stage.high_watermark
  for (_, run) in runs {
    found = run.report else continue
    top = max(top, max(run.scenario.stages[at].high_watermark, found.summary.stages[at].peak_depth))
  }

  figures = runs.filter_map(((_, run)) => queue_figure(at, run, try run.report, top))

  // Every run has its pipeline's initial depth, so this is said once.
  start: Html = if stage.initial_depth == 0 {
    ""
  } else {
    "The queue starts with {stage.initial_depth.with_noun("item", "items")}. "
  }

  """
    <h2>Queue of {stage.name}</h2>
    <p>{start}The charts go from 0 to {top.with_commas()}.</p>
    <div class="charts">{figures}</div>
    """
}

fn queue_figure(at: Size, run: Run, found: Report, top: Int) -> Html {
  (stage, summary) = (run.scenario.stages[at], found.summary.stages[at])
  feeder: Str = if at == 0 { "the source" } else { run.scenario.stages[at - 1].name }
  caused = describe_pauses(feeder, found.summary.pauses_caused_by(at))
  early_pause: Html = if stage.initial_depth >= stage.high_watermark {
    " The count includes a pause that began before step 1, which has no “pauses” row in the spreadsheet."
  } else {
    ""
  }

  has_warning = warnings.for_run(run.scenario, found.summary).any(it => it.stage == stage.name)
  advice: Html = if has_warning {
    "<p class='warning'>The step may be too long for this queue. Try shorter steps with smaller rates.</p>"
  } else {
    ""
  }

  """
    <figure><b>{run.name}</b>: <span class="high">high {stage.high_watermark}</span>,
    <span class="low">low {stage.low_watermark}</span>
    {chart.draw(found.charts[at], stage, top)}
    <figcaption>Capacity {stage.capacity.with_commas()}, served at {rate_text(stage.service_rate)} a step.
    Peak {summary.peak_depth.with_commas()}, mean {summary.mean_depth.text().with_commas()}.
    Ended with {summary.final_depth.with_commas()} queued and {summary.final_in_service.with_commas()} in service.
    {caused}{early_pause}{advice}</figcaption></figure>
    """
}

fn describe_pauses(feeder: Str, pauses: Pauses) -> Text {
  if pauses.count == 0 { return "Never paused {feeder}." }
  "Paused {feeder} {pauses.count.with_noun("time", "times")}, for {pauses.steps.with_noun("step", "steps")}."
}

fn rate_text(rate: Rate) -> Text { rate.text().without_trailing_zeros().with_commas() }
