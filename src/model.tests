// A slow model of the rules in README.md, which moves numbered items one at a time. It calls
// nothing of the simulator's.
import ./examples { Sketch }
import ./scenario { Arrivals, Burst, Rate, Scenario }
import ./simulation { Simulation }

data ModelStage {
  queue: List<Int> = [],
  service: List<Int> = [],
  thousandths_done: Int = 0,
  is_paused: Bool = false,
}

data Model {
  stages: List<ModelStage>,
  thousandths_due: Int = 0,
  next_item: Int = 0,
  backlog: List<Int> = [],
  is_source_paused: Bool = false,
  finished: List<Int> = [],
}

fn covers(burst: Burst, step: Int) -> Bool {
  var start: Int = burst.start
  while start <= step {
    if step < start + burst.length { return true }
    start += burst.period else return false
  }

  false
}

// The items that are nearest to the end get the first numbers.
fn Model.new(scenario: Scenario) -> Model {
  var model = Model { stages: scenario.stages.map(_ => ModelStage {}) }
  for at, stage in reverse scenario.stages {
    for _ in 0..stage.initial_depth {
      model.stages[at].queue.push(model.next_item)
      model.next_item += 1
    }
  }

  model.test_watermarks(scenario)
  model
}

fn Model.run_stage(edit self, scenario: Scenario, at: Size) {
  rate = scenario.stages[at].service_rate.units
  var stage = copy @stages[at], work = stage.thousandths_done + rate
  while work >= 1000 {
    work -= 1000
    if stage.service.is_empty() { continue }
    if at == @stages.size - 1 {
      @finished.push(stage.service.remove(0))
    } else if @stages[at + 1].queue.size < scenario.stages[at + 1].capacity {
      @stages[at + 1].queue.push(stage.service.remove(0))
    }
  }

  stage.thousandths_done = if stage.service.is_empty() { 0 } else { work }
  while stage.service.size * 1000 < stage.thousandths_done + rate and not stage.queue.is_empty() {
    stage.service.push(stage.queue.remove(0))
  }

  @stages[at] = stage
}

fn Model.run_source(edit self, scenario: Scenario, step: Int) {
  @thousandths_due += scenario.arrivals.rate.units
  for burst in scenario.arrivals.bursts {
    if covers(burst, step) { @thousandths_due += burst.extra_rate.units }
  }

  while @thousandths_due >= 1000 {
    @thousandths_due -= 1000
    @backlog.push(@next_item)
    @next_item += 1
  }

  if @is_source_paused { return }
  while not @backlog.is_empty() and @stages[0].queue.size < scenario.stages[0].capacity {
    @stages[0].queue.push(@backlog.remove(0))
  }
}

fn Model.advance(edit self, scenario: Scenario, step: Int) {
  for at in reverse 0..@stages.size {
    if not @stages[at].is_paused { @run_stage(scenario, at) }
  }

  @run_source(scenario, step)
  @test_watermarks(scenario)
}

fn Model.test_watermarks(edit self, scenario: Scenario) {
  for at, stage in scenario.stages {
    depth = @stages[at].queue.size
    edit is_paused = if at == 0 { @is_source_paused } else { @stages[at - 1].is_paused }
    is_paused = if is_paused { depth >= stage.low_watermark } else { depth >= stage.high_watermark }
  }
}

test "the simulator agrees with the model at every step" (sketch: Sketch) {
  scenario = sketch.scenario(steps: 120, scale: each(1, 23))
  var simulation = Simulation(scenario)
  var model = Model(scenario)
  for step in 1..=scenario.steps {
    simulation.advance()
    model.advance(scenario, step)
    expect simulation.source.backlog() == model.backlog.size
    expect simulation.source.arrived == model.next_item - model.backlog.size
    expect simulation.is_source_paused() == model.is_source_paused
    expect simulation.finished == model.finished.size
    for at, stage in model.stages {
      expect simulation.stations[at].queue.depth == stage.queue.size
      expect simulation.stations[at].in_service == stage.service.size
      expect simulation.is_paused(at) == stage.is_paused
    }
  }
}

test "no watermarks can jam a pipeline whose stages all work" (sketch: Sketch) {
  scale = each(1, 23)
  var scenario = sketch.scenario(steps: 3000, scale)
  burst = Burst { start: 1, length: 2, extra_rate: Rate.units(20_000 * scale) }
  scenario.arrivals = Arrivals { rate: 0, bursts: [burst] }
  var simulation = Simulation(scenario)

  // If a stage is down, only the items that start beyond it can finish.
  last_down = scenario.stages.find_last_where(stage => stage.service_rate == 0)
  working = scenario.stages[(last_down.map(at => at + 1) else 0)..]
  items = working.sum(stage => stage.initial_depth) + if last_down is none { 40 * scale } else { 0 }

  // This is how long it would take if only one item were in the pipeline at a time.
  limit = items * working.sum(stage => 2 + Int(1000).ceil_div(stage.service_rate.units))
  while simulation.finished < items and simulation.step < limit { simulation.advance() }
  if last_down is not none {
    for _ in 0..scenario.steps { simulation.advance() }
  }

  expect simulation.finished == items
}
