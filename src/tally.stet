// Keeps what a run's summary and charts need from each step.
import ./report {
  max_chart_points, DepthRange, MeanDepth, Pauses, SourceSummary, StageSummary, Summary,
}
import ./scenario { Steps }
import ./simulation { Simulation }

pub type Tally {
  steps: Steps,
  source: PauseCounter,
  peak_backlog: Int = 0,
  stages: List<StageTally>,
}

// Whether it has kept up with the simulation: each stage has a peak within its queue's capacity,
// and a chart once a step has run.
pub spec fn Tally.follows(self, simulation: Simulation) -> Bool {
  @stages.size == simulation.stations.size and every at, station in simulation.stations {
    @stages[at].peak_depth <= station.queue.stage.capacity
      and (simulation.step == 0 or not @stages[at].chart.is_empty())
  }
}

// `start` is the simulation before its first step.
pub fn Tally.new(start: Simulation, steps: Steps) -> Tally {
  Tally {
    steps,
    source: PauseCounter(start.is_source_paused()),
    stages: List.filled_by(start.stations.size, at => StageTally {
      counter: PauseCounter(start.is_paused(at)),
    }),
  }
}

// Call this after each of the simulation's steps.
pub fn Tally.record(edit self, simulation: Simulation) {
  proved require @stages.size == simulation.stations.size
  proved require every at, station in simulation.stations {
    @stages[at].peak_depth <= station.queue.stage.capacity
  }

  claim @follows(simulation)

  @source.record(simulation.is_source_paused())
  @peak_backlog = max(@peak_backlog, simulation.source.backlog())
  point = (simulation.step - 1) * min(@steps, max_chart_points) / @steps
  for at, station in simulation.stations {
    invariant every other, each_station in simulation.stations {
      @stages[other].peak_depth <= each_station.queue.stage.capacity
    }

    invariant every done in 0..at { not @stages[done].chart.is_empty() }

    @stages[at].record(point, station.queue.depth, simulation.is_paused(at))
  }
}

// `end` is the simulation after its last step.
pub fn Tally.summary(self, end: Simulation) -> Summary {
  var stages = List<StageSummary>()
  for at, station in end.stations {
    invariant stages.size == at
    invariant every done in 0..at {
      stages[done].name == end.stations[done].queue.stage.name
        and stages[done].peak_depth == @stages[done].peak_depth
    }

    invariant stages.sum(stage => stage.final_depth + stage.final_in_service)
      == end.stations[..at].sum(done => done.held())

    tally = @stages[at]
    stages.push(StageSummary {
      name: station.queue.stage.name,
      peak_depth: tally.peak_depth,
      mean_depth: MeanDepth.units(tally.total_depth * 100).div(@steps, :half_even),
      final_depth: station.queue.depth,
      final_in_service: station.in_service,
      pauses: tally.counter.pauses,
    })
  }

  Summary {
    arrived: end.source.arrived,
    finished: end.finished,
    source: SourceSummary {
      final_backlog: end.source.backlog(),
      peak_backlog: @peak_backlog,
      pauses: @source.pauses,
    },
    stages,
  }
}

pub fn Tally.charts(self) -> List<List<DepthRange>> { @stages.map(stage => stage.chart) }

type PauseCounter { pauses: Pauses, was_paused: Bool }

// A pause that began before step 1 counts even if it ends in that step, since it held items back.
fn PauseCounter.new(starts_paused: Bool) -> PauseCounter {
  PauseCounter {
    pauses: Pauses { count: if starts_paused { 1 } else { 0 } },
    was_paused: starts_paused,
  }
}

fn PauseCounter.record(edit self, is_paused: Bool) {
  if is_paused { @pauses.steps += 1 }
  if is_paused and not @was_paused { @pauses.count += 1 }
  @was_paused = is_paused
}

type StageTally {
  counter: PauseCounter,
  peak_depth: Int = 0,
  total_depth: Int = 0,
  chart: List<DepthRange> = [],
}

// `point` is the chart's last point, or the one after it.
fn StageTally.record(edit self, point: Int, depth: Int, is_paused: Bool) {
  @counter.record(is_paused)
  @peak_depth = max(@peak_depth, depth)
  @total_depth += depth

  if point == @chart.size { @chart.push(DepthRange { least: depth, most: depth }) }
  edit range = @chart[point]
  range.least = min(range.least, depth)
  range.most = max(range.most, depth)
}
