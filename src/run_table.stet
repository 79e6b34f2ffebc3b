// The comparison page's table, which has a row for each run.
import markup
import ./report { Summary }
import ./scenario { rate_text, Scenario }
import ./state { Run }
import ./warnings

// To add a column, give it a line here and an arm in `Row.cell`. Neighbors that have the same group
// share a title above their own.
//
// The unfinished items are beside the delays, so that an overloaded run can't pass for a quick one.
table Column        | group: Str            | title: Str {
  run_name          | ""                    | "Run"
  changes           | ""                    | "Changed from the pipeline"
  arrived           | ""                    | "Arrived"
  finished          | ""                    | "Finished"
  peak_backlog      | ""                    | "Peak source backlog"
  final_backlog     | ""                    | "Final source backlog"
  pauses            | ""                    | "Pauses"
  source_p95        | "Delay at the source" | "p95"
  source_max        | "Delay at the source" | "Max"
  end_to_end_p95    | "Delay end to end"    | "p95"
  end_to_end_max    | "Delay end to end"    | "Max"
  unfinished        | "Unfinished"          | "Items"
  oldest_unfinished | "Unfinished"          | "Oldest"
  sheet_link        | ""                    | ""
}

// `described` is the pipeline's scenario, and `runs` has each run with its id.
pub fn render(id: Str, described: Scenario, runs: [(Text, Run)]) -> Html {
  rows = runs.map(((run_id, run)) => run_row(id, described, run_id, run))
  """
    <table>
    {heading()}
    {rows}
    </table>
    """
}

fn heading() -> Html {
  groups = Column.all.chunks_by(column => column.group).map(group_cell)
  """
    <tr class="groups">{groups}</tr>
    <tr>{Column.all.map(title_cell)}</tr>
    """
}

fn group_cell(columns: [Column]) -> Html {
  first = columns[0]
  if first.group.is_empty() and columns.size == 1 { return "<td></td>" }
  if first.group.is_empty() { return "<td colspan=\"{columns.size}\"></td>" }
  "<th colspan=\"{columns.size}\">{first.group}</th>{line_break(first is :source_p95)}"
}

fn title_cell(column: Column) -> Html {
  if column is :changes { return "<th class=\"changes\">{column.title}</th>" }
  "<th>{column.title}</th>{line_break(column is :finished | :pauses)}"
}

// This only wraps the heading in the page's source, so a new column needn't have one.
fn line_break(is_wanted: Bool) -> Html {
  if is_wanted { "\n" } else { "" }
}

// Neighboring columns that the run has nothing for yet share one cell, which says why.
fn run_row(id: Str, described: Scenario, run_id: Str, run: Run) -> Html {
  row = Row { id, described, run_id, run }
  note: Str = if run.report is none { "Simulating…" } else { "Delays are being worked out…" }
  found = Column.all.map(column => row.cell(column))
  var cells = List<Html>()
  for stretch in found.chunks_by(cell => cell is none) {
    if stretch[0] is none { cells.push("<td colspan='{stretch.size}'>{note}</td>") }
    for cell in stretch { cells.push(cell else continue) }
  }

  "<tr>{cells}</tr>"
}

type Row { id: Str, described: read Scenario, run_id: Str, run: read Run }

// Returns none if the column needs a summary or delays that the run doesn't have yet.
fn Row.cell(self, column: Column) -> Html? {
  found = @run.report
  delays = found?.delays
  match column {
    :run_name => "<td>{@run.name}</td>"
    :changes => "<td class='changes'>{describe_changes(@described, @run.scenario)}</td>"
    :arrived => figure_cell((try found).summary.arrived)
    :finished => figure_cell((try found).summary.finished)
    :peak_backlog => figure_cell((try found).summary.source.peak_backlog)
    :final_backlog => figure_cell((try found).summary.source.final_backlog)
    :pauses => figure_cell(all_pauses((try found).summary))
    :source_p95 => figure_cell((try delays).at_source.p95)
    :source_max => figure_cell((try delays).at_source.max)
    :end_to_end_p95 => figure_cell((try delays).end_to_end.p95)
    :end_to_end_max => figure_cell((try delays).end_to_end.max)
    :unfinished => figure_cell((try delays).end_to_end.pending)
    :oldest_unfinished => figure_cell((try delays).end_to_end.oldest_pending)
    :sheet_link => @link_cell((try found).summary)
  }
}

fn figure_cell(figure: Int?) -> Html { "<td>{figure.map(it => it.with_commas()) else "–"}</td>" }

fn all_pauses(summary: Summary) -> Int {
  summary.source.pauses.count + summary.stages.sum(stage => stage.pauses.count)
}

fn Row.link_cell(self, summary: Summary) -> Html {
  mark: Html = if warnings.for_run(@run.scenario, summary).is_empty() {
    ""
  } else {
    "<strong class='warning'>Step may be too long</strong> "
  }

  "<td>{mark}<a href='/pipelines/{@id}/runs/{@run_id}/sheet.csv'>Spreadsheet</a></td>"
}

// A line for each stage whose settings in a run aren't the pipeline's.
fn describe_changes(described: Scenario, tried: Scenario) -> Html {
  if tried == described { return "Nothing" }

  var lines = List<Html>()
  for at, was in described.stages {
    now = tried.stages[at]
    if now == was { continue }
    changes = [
      ("service rate", rate_text(was.service_rate), rate_text(now.service_rate)),
      ("capacity", was.capacity.with_commas(), now.capacity.with_commas()),
      ("high watermark", was.high_watermark.with_commas(), now.high_watermark.with_commas()),
      ("low watermark", was.low_watermark.with_commas(), now.low_watermark.with_commas()),
    ]
      .filter(((_, before, after)) => before != after)
      .map(((setting, before, after)) => "{setting} from {before} to {after}")
    lines.push("<div>{was.name}: {changes.join(", ")}</div>")
  }

  "{lines}"
}
