// Simulates a scenario to its end, and keeps what a comparison needs. Every figure is about how
// things stand at the end of a step, as in the spreadsheet's rows.
import json { Json }
import ./delays { Delays, Meter }
import ./due_totals { Replay }
import ./histogram { Focus }
import ./scenario { Scenario }
import ./simulation { Simulation }
import ./source { due_through }

// A chart has a point for each step, or in a longer run for each of this many spans of steps.
pub const max_chart_points = 200

pub type MeanDepth = Decimal(2)

// How many times something paused, and how many steps ended with it paused.
pub data Pauses { count: Int = 0, steps: Int = 0 }

pub data SourceSummary { final_backlog: Int, peak_backlog: Int, pauses: Pauses }

pub data StageSummary {
  name: Text,
  peak_depth: Int,
  mean_depth: MeanDepth,
  final_depth: Int,
  final_in_service: Int,
  pauses: Pauses,
}

pub data Summary { arrived: Int, finished: Int, source: SourceSummary, stages: List<StageSummary> }
pub Summary is Json

// The pauses that one stage's queue caused, which are those of whatever feeds it.
pub fn Summary.pauses_caused_by(self, stage: Size) -> Pauses {
  if stage == 0 { @source.pauses } else { @stages[stage - 1].pauses }
}

// A queue's depths over one span. It keeps both extremes, so that a chart can't hide a spike.
pub data DepthRange { least: Int, most: Int }

// `charts` has one for each stage's queue. Only a report from an earlier version lacks `delays`.
pub data Report { summary: Summary, charts: List<List<DepthRange>>, delays: Delays? = none }

// Whether it has a summary and a chart for each of the scenario's stages, in their order.
pub fn Report.fits(self, scenario: Scenario) -> Bool {
  @summary.stages.size == scenario.stages.size
    and @charts.size == scenario.stages.size
    and every at, stage in scenario.stages {
      @summary.stages[at].name == stage.name and not @charts[at].is_empty()
    }
}

// How many items fall due in a whole run.
spec fn all_due(scenario: Scenario) -> Int {
  scenario.stages.sum(stage => stage.initial_depth)
    + due_through(scenario.arrivals, scenario.steps) / 1000
}

// If a percentile of the delays is outside its focus, this simulates the run again with a better
// one.
pub fn simulate_to_end(
  scenario: Scenario,
  source_focus: Focus = :narrow,
  end_focus: Focus = :narrow,
) -> Report {
  claim result.fits(scenario)

  // What the summary tells its reader keeps the simulator's rules.
  claim every at, stage in scenario.stages {
    result.summary.stages[at].peak_depth <= stage.capacity
  }

  claim result.summary.arrived
    == result.summary.stages.sum(stage => stage.final_depth + stage.final_in_service)
      + result.summary.finished
  claim result.summary.source.final_backlog + result.summary.arrived == all_due(scenario)

  // Each part of the delays counts every item that fell due once, as the summary does.
  claim result.delays is some(found)
    and found.at_source.items == result.summary.arrived
    and found.at_source.pending == result.summary.source.final_backlog
    and found.end_to_end.items == result.summary.finished
    and found.end_to_end.items + found.end_to_end.pending == all_due(scenario)

  var simulation = Simulation(scenario)
  var source = PauseCounter(simulation.is_source_paused()), peak_backlog = 0
  var tallies = List.filled_by(scenario.stages.size, at => StageTally {
    counter: PauseCounter(simulation.is_paused(at)),
  })

  replay = Replay(scenario.arrivals, simulation.initial_items, scenario.steps)
  var to_arrive = Meter(replay, scenario.steps, source_focus)
  var to_finish = Meter(replay, scenario.steps, end_focus)
  points = min(scenario.steps, max_chart_points)
  for steps_done in 0..scenario.steps {
    invariant every at, stage in scenario.stages {
      tallies[at].peak_depth <= stage.capacity
        and (steps_done == 0 or not tallies[at].chart.is_empty())
    }

    simulation.advance()
    source.record(simulation.is_source_paused())
    peak_backlog = max(peak_backlog, simulation.source.backlog())
    to_arrive.record(simulation.source.arrived)
    to_finish.record(simulation.finished)
    point = steps_done * points / scenario.steps
    for at, station in simulation.stations {
      invariant every other, stage in scenario.stages {
        tallies[other].peak_depth <= stage.capacity
      }

      invariant every done in 0..at { not tallies[done].chart.is_empty() }

      tallies[at].record(point, station.queue.depth, simulation.is_paused(at))
    }
  }

  due = simulation.source.due()

  // allow(may-not-terminate): a better focus has every percentile, so this happens at most once.
  (some(at_source), some(end_to_end)) = (to_arrive.part(due), to_finish.part(due))
    else return simulate_to_end(scenario, to_arrive.better_focus(), to_finish.better_focus())

  var stages = List<StageSummary>()
  for at, station in simulation.stations {
    invariant stages.size == at
    invariant every done in 0..at {
      stages[done].name == scenario.stages[done].name
        and stages[done].peak_depth == tallies[done].peak_depth
    }

    invariant stages.sum(stage => stage.final_depth + stage.final_in_service)
      == simulation.stations[..at].sum(done => done.held())

    tally = tallies[at]
    stages.push(StageSummary {
      name: station.queue.stage.name,
      peak_depth: tally.peak_depth,
      mean_depth: MeanDepth.units(tally.total_depth * 100).div(scenario.steps, :half_even),
      final_depth: station.queue.depth,
      final_in_service: station.in_service,
      pauses: tally.counter.pauses,
    })
  }

  summary = Summary {
    arrived: simulation.source.arrived,
    finished: simulation.finished,
    source: SourceSummary {
      final_backlog: simulation.source.backlog(),
      peak_backlog,
      pauses: source.pauses,
    },
    stages,
  }

  Report {
    summary,
    charts: tallies.map(tally => tally.chart),
    delays: Delays { at_source, end_to_end },
  }
}

type PauseCounter { pauses: Pauses, was_paused: Bool }

// A pause that began before step 1 counts even if it ends in that step, since it held items back.
fn PauseCounter.new(starts_paused: Bool) -> PauseCounter {
  PauseCounter {
    pauses: Pauses { count: if starts_paused { 1 } else { 0 } },
    was_paused: starts_paused,
  }
}

fn PauseCounter.record(edit self, is_paused: Bool) {
  if is_paused { @pauses.steps += 1 }
  if is_paused and not @was_paused { @pauses.count += 1 }
  @was_paused = is_paused
}

type StageTally {
  counter: PauseCounter,
  peak_depth: Int = 0,
  total_depth: Int = 0,
  chart: List<DepthRange> = [],
}

// `point` is the chart's last point, or the one after it.
fn StageTally.record(edit self, point: Int, depth: Int, is_paused: Bool) {
  @counter.record(is_paused)
  @peak_depth = max(@peak_depth, depth)
  @total_depth += depth

  if point == @chart.size { @chart.push(DepthRange { least: depth, most: depth }) }
  edit range = @chart[point]
  range.least = min(range.least, depth)
  range.most = max(range.most, depth)
}
