// The markup that sets a pipeline's runs side by side.
import markup
import ./chart
import ./report { Pauses, Report }
import ./run_table
import ./scenario { rate_text, Stage }
import ./state { Pipeline, Run }
import ./warnings

// `runs` has each run with its id.
pub fn render(id: Str, pipeline: Pipeline, runs: [(Text, Run)]) -> Html {
  var queues = List<Html>()
  for at, stage in pipeline.scenario.stages { queues.push(queue_section(at, stage, runs)) }
  """
    <h1>{pipeline.name}</h1>
    <p>Each run lasts {pipeline.scenario.steps.with_noun("step", "steps")}. Delays and ages are in
    steps since an item fell due, and delays leave out the items that didn't get that far. The dashed
    lines are the <span class="high">high</span> and <span class="low">low</span> watermarks.</p>
    <p>A stage can hold about a step's work in service,
    which counts toward neither its capacity nor its watermarks.</p>
    {run_table.render(id, pipeline.scenario, runs)}
    {queues}
    """
}

// One stage's queue in each finished run, all on one scale.
fn queue_section(at: Size, stage: Stage, runs: [(Text, Run)]) -> Html {
  var top: Int = stage.high_watermark
  for (_, run) in runs {
    found = run.report else continue
    top = max(top, max(run.scenario.stages[at].high_watermark, found.summary.stages[at].peak_depth))
  }

  figures = runs.filter_map(((_, run)) => queue_figure(at, run, try run.report, top))

  // Every run has its pipeline's initial depth, so this is said once.
  start: Html = if stage.initial_depth == 0 {
    ""
  } else {
    "The queue starts with {stage.initial_depth.with_noun("item", "items")}. "
  }

  """
    <h2>Queue of {stage.name}</h2>
    <p>{start}The charts go from 0 to {top.with_commas()}.</p>
    <div class="charts">{figures}</div>
    """
}

fn queue_figure(at: Size, run: Run, found: Report, top: Int) -> Html {
  (stage, summary) = (run.scenario.stages[at], found.summary.stages[at])
  feeder: Str = if at == 0 { "the source" } else { run.scenario.stages[at - 1].name }
  caused = describe_pauses(feeder, found.summary.pauses_caused_by(at))
  early_pause: Html = if stage.initial_depth >= stage.high_watermark {
    " The count includes a pause that began before step 1, which has no “pauses” row in the spreadsheet."
  } else {
    ""
  }

  has_warning = warnings.for_run(run.scenario, found.summary).any(it => it.stage == stage.name)
  advice: Html = if has_warning {
    "<p class='warning'>The step may be too long for this queue. Try shorter steps with smaller rates.</p>"
  } else {
    ""
  }

  """
    <figure><b>{run.name}</b>: <span class="high">high {stage.high_watermark}</span>,
    <span class="low">low {stage.low_watermark}</span>
    {chart.draw(found.charts[at], stage, top)}
    <figcaption>Capacity {stage.capacity.with_commas()}, served at {rate_text(stage.service_rate)} a step.
    Peak {summary.peak_depth.with_commas()}, mean {summary.mean_depth.text().with_commas()}.
    Ended with {summary.final_depth.with_commas()} queued and {summary.final_in_service.with_commas()} in service.
    {caused}{early_pause}{advice}</figcaption></figure>
    """
}

fn describe_pauses(feeder: Str, pauses: Pauses) -> Text {
  if pauses.count == 0 { return "Never paused {feeder}." }
  "Paused {feeder} {pauses.count.with_noun("time", "times")}, for {pauses.steps.with_noun("step", "steps")}."
}
