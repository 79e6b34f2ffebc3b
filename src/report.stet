// Simulates a scenario to its end, and keeps what a comparison needs. Every figure is about how
// things stand at the end of a step, as in the spreadsheet's rows.
import json { Json }
import ./delays { Delays, Meter }
import ./due_totals { Replay }
import ./histogram { Focus }
import ./scenario { Scenario }
import ./simulation { Simulation }
import ./source { due_through }
import ./tally { Tally }

// A chart has a point for each step, or in a longer run for each of this many spans of steps.
pub const max_chart_points = 200

pub type MeanDepth = Decimal(2)

// How many times something paused, and how many steps ended with it paused.
pub data Pauses { count: Int = 0, steps: Int = 0 }

pub data SourceSummary { final_backlog: Int, peak_backlog: Int, pauses: Pauses }

pub data StageSummary {
  name: Text,
  peak_depth: Int,
  mean_depth: MeanDepth,
  final_depth: Int,
  final_in_service: Int,
  pauses: Pauses,
}

pub data Summary { arrived: Int, finished: Int, source: SourceSummary, stages: List<StageSummary> }
pub Summary is Json

// The pauses that one stage's queue caused, which are those of whatever feeds it.
pub fn Summary.pauses_caused_by(self, stage: Size) -> Pauses {
  if stage == 0 { @source.pauses } else { @stages[stage - 1].pauses }
}

// A queue's depths over one span. It keeps both extremes, so that a chart can't hide a spike.
pub data DepthRange { least: Int, most: Int }

// `charts` has one for each stage's queue. Only a report from an earlier version lacks `delays`.
pub data Report { summary: Summary, charts: List<List<DepthRange>>, delays: Delays? = none }

// Whether it has a summary and a chart for each of the scenario's stages, in their order.
pub fn Report.fits(self, scenario: Scenario) -> Bool {
  @summary.stages.size == scenario.stages.size
    and @charts.size == scenario.stages.size
    and every at, stage in scenario.stages {
      @summary.stages[at].name == stage.name and not @charts[at].is_empty()
    }
}

// How many items fall due in a whole run.
spec fn all_due(scenario: Scenario) -> Int {
  scenario.stages.sum(stage => stage.initial_depth)
    + due_through(scenario.arrivals, scenario.steps) / 1000
}

// The report is the same whatever the focus, but a narrow one may take a second pass to find the
// delays' percentiles. histogram.stet explains that.
pub fn simulate_to_end(scenario: Scenario, focus: Focus = :narrow) -> Report {
  claim result.fits(scenario)

  // What the summary tells its reader keeps the simulator's rules.
  claim every at, stage in scenario.stages {
    result.summary.stages[at].peak_depth <= stage.capacity
  }

  claim result.summary.arrived
    == result.summary.stages.sum(stage => stage.final_depth + stage.final_in_service)
      + result.summary.finished
  claim result.summary.source.final_backlog + result.summary.arrived == all_due(scenario)

  // Each part of the delays counts every item that fell due once, as the summary does.
  claim result.delays is some(found)
    and found.at_source.items == result.summary.arrived
    and found.at_source.pending == result.summary.source.final_backlog
    and found.end_to_end.items == result.summary.finished
    and found.end_to_end.items + found.end_to_end.pending == all_due(scenario)

  first = run_pass(scenario, source_focus: focus, end_focus: focus)
  if first.report() is some(found) { return found }

  second = run_pass(scenario, first.to_arrive.better_focus(), first.to_finish.better_focus())
  second.report() else panic("a better focus has every percentile")
}

// What's known after simulating every step of a run once.
type Pass {
  simulation: Simulation,
  tally: Tally,
  to_arrive: Meter<Replay>,
  to_finish: Meter<Replay>,
}
  claim @tally.follows(@simulation)
  claim @to_arrive.has_ended(@simulation.source.due(), @simulation.source.arrived)
  claim @to_finish.has_ended(@simulation.source.due(), @simulation.finished)

// Inlining this makes a long run a few percent faster.
inline fn run_pass(scenario: Scenario, source_focus: Focus, end_focus: Focus) -> Pass {
  claim result.simulation.step == scenario.steps
    and result.simulation.source.due() == all_due(scenario)
  claim result.simulation.stations.size == scenario.stages.size
  claim every at, stage in scenario.stages { result.simulation.stations[at].queue.stage == stage }

  var simulation = Simulation(scenario)
  var tally = Tally(simulation, scenario.steps)
  replay = Replay(scenario.arrivals, simulation.initial_items, scenario.steps)
  spec due = replay.totals()
  var to_arrive = Meter(replay, scenario.steps, source_focus)
  var to_finish = Meter(replay, scenario.steps, end_focus)
  for done in 0..scenario.steps {
    invariant simulation.step == done and tally.follows(simulation)
    invariant simulation.source.arrivals == scenario.arrivals
    invariant to_arrive.is_at(due, done, if done == 0 { 0 } else { simulation.source.arrived })
    invariant to_finish.is_at(due, done, simulation.finished)

    simulation.advance()
    tally.record(simulation)
    to_arrive.record(simulation.source.arrived)
    to_finish.record(simulation.finished)
  }

  Pass { simulation, tally, to_arrive, to_finish }
}

// Returns none if a percentile of the delays was outside the pass's focus.
fn Pass.report(self) -> Report? {
  due = @simulation.source.due()
  delays = Delays { at_source: try @to_arrive.part(due), end_to_end: try @to_finish.part(due) }
  Report { summary: @tally.summary(@simulation), charts: @tally.charts(), delays }
}
