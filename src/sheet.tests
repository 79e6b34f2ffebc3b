import ./delays { model, Delays }
import ./examples { largest_scale, Sketch }
import ./report { Pauses }

pub fn sheet_text(scenario: Scenario) -> Text {
  var sheet = Sheet(scenario), out = csv.Writer.for_programs(',', :lf)
  sheet.write_header(edit out)
  while not sheet.is_complete() { sheet.write_rows(edit out, limit: 7) }
  out.take_text()
}

// Stored runs' sheets are made again at each download, so these rows must stay as they are.
test "a sheet has each step's depths, pauses and resumes" {
  expect sheet_text(Scenario { ..examples.slow_sink(), steps: 10 }) == """
    step,source backlog,source state,arrived,parse: queue,parse: in service,parse: state,store: queue,store: in service,store: state,finished
    1,0,running,4,4,0,running,0,0,running,0
    2,0,pauses,8,5,3,running,0,0,running,0
    3,4,resumes,8,2,3,running,3,0,running,0
    4,2,pauses,14,6,3,pauses,4,1,running,0
    5,2,paused,14,6,3,paused,3,1,running,1
    6,2,paused,14,6,3,paused,2,1,running,2
    7,2,paused,14,6,3,resumes,1,1,running,3
    8,2,paused,14,3,3,running,3,1,running,4
    9,2,resumes,14,1,3,pauses,4,1,running,5
    10,0,running,16,3,3,paused,3,1,running,6

    """
}

// A sheet's columns, by their titles.
pub type Columns { cells: Map<Text, List<Text>> }

pub fn columns_of(scenario: Scenario) -> Columns { read_columns(sheet_text(scenario)) }

pub fn read_columns(text: Str) -> Columns {
  rows = text.lines().map(line => line.split(',').map(cell => "{cell}"))
  var cells = Map<Text, List<Text>>()
  for at, title in rows[0] { cells[title] = rows[1..].map(row => row[at]) }
  Columns { cells }
}

pub fn Columns.words(self, title: Str) -> List<Text> {
  @cells.get(title) else panic("no such column")
}

pub fn Columns.numbers(self, title: Str) -> List<Int> {
  @words(title).map(cell => cell.to_int() else panic("not a number"))
}

pub fn Columns.pauses(self, title: Str) -> Pauses {
  states = @words(title)
  begun = states.count(state => state == "pauses")
  earlier = if states[0] is "paused" | "resumes" { 1 } else { 0 }
  Pauses { count: earlier + begun, steps: begun + states.count(state => state == "paused") }
}

test "a reader of the sheet sees every rule kept" (sketch: Sketch) {
  scenario = sketch.scenario(steps: 60, scale: each(1, largest_scale))
  columns = columns_of(scenario)
  expect columns.numbers("step") == List.filled_by(60, row => row + 1)

  var accounted_for = columns.numbers("finished"), feeder = "source state"
  for stage in scenario.stages {
    in_service = columns.numbers("{stage.name}: in service")
    states = columns.words(feeder)
    for row, depth in columns.numbers("{stage.name}: queue") {
      accounted_for[row] += depth + in_service[row]
      expect 0 <= depth <= stage.capacity
      was_paused = if row == 0 {
        stage.initial_depth >= stage.high_watermark
      } else {
        states[row - 1] is "pauses" | "paused"
      }

      expect match states[row] {
        "running" => not was_paused and depth < stage.high_watermark
        "pauses" => not was_paused and depth >= stage.high_watermark
        "paused" => was_paused and depth >= stage.low_watermark
        "resumes" => was_paused and depth < stage.low_watermark
        else => false
      }
    }

    feeder = "{stage.name}: state"
  }

  expect columns.words(feeder).all(state => state == "running")
  expect accounted_for == columns.numbers("arrived")
}

test "a reader of the sheet sees that nothing gets past what's paused" (sketch: Sketch) {
  scenario = sketch.scenario(steps: 60, scale: each(1, largest_scale))
  columns = columns_of(scenario)

  // In each row, how many items have got past the feeder, and how many started past it.
  var passed = columns.numbers("arrived"), feeder = "source state"
  var started = scenario.stages.sum(stage => stage.initial_depth)
  for stage in scenario.stages {
    states = columns.words(feeder)
    expect passed[0] >= started
    if states[0] is "paused" | "resumes" { expect passed[0] == started }
    started -= stage.initial_depth
    for row in 1..passed.size {
      expect passed[row] >= passed[row - 1]
      if states[row - 1] is "pauses" | "paused" { expect passed[row] == passed[row - 1] }
    }

    in_service = columns.numbers("{stage.name}: in service")
    for row, depth in columns.numbers("{stage.name}: queue") {
      passed[row] -= depth + in_service[row]
    }

    feeder = "{stage.name}: state"
  }
}

test "the sheet and the summary show the same run" (sketch: Sketch) {
  scenario = sketch.scenario(steps: 50, scale: each(1, largest_scale))
  (columns, summary) = (columns_of(scenario), report.simulate_to_end(scenario).summary)
  expect columns.numbers("arrived").last() == some(summary.arrived)
  expect columns.numbers("finished").last() == some(summary.finished)
  expect columns.numbers("source backlog").last() == some(summary.source.final_backlog)
  expect columns.numbers("source backlog").max() == some(summary.source.peak_backlog)
  expect columns.pauses("source state") == summary.source.pauses
  for stage in summary.stages {
    depths = columns.numbers("{stage.name}: queue")
    expect depths.max() == some(stage.peak_depth) and depths.last() == some(stage.final_depth)
    expect depths.sum() * 100 == stage.mean_depth.units * 50
    expect columns.numbers("{stage.name}: in service").last() == some(stage.final_in_service)
    expect columns.pauses("{stage.name}: state") == stage.pauses
  }
}

test "the sheet and the charts show the same run" (sketch: Sketch) {
  steps_per_point = each(1, 3)
  scenario = sketch.scenario(steps: 200 * steps_per_point)
  (columns, charts) = (columns_of(scenario), report.simulate_to_end(scenario).charts)
  for at, stage in scenario.stages {
    depths = columns.numbers("{stage.name}: queue")
    spans = depths.chunks(steps_per_point).map(span => (span.min(), span.max()))
    expect charts[at].map(range => (some(range.least), some(range.most))) == spans
  }
}

test "a run's delays are those that its sheet shows" (sketch: Sketch) {
  scenario = sketch.scenario(steps: each(1, 7, 60), scale: each(1, 3))
  columns = columns_of(scenario)
  (backlog, arrived) = (columns.numbers("source backlog"), columns.numbers("arrived"))
  due = List.filled_by(scenario.steps, row => backlog[row] + arrived[row])
  shown = Delays {
    at_source: model(due, arrived),
    end_to_end: model(due, columns.numbers("finished")),
  }

  expect report.simulate_to_end(scenario).delays == some(shown)
}
