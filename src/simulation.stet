// A whole pipeline, which advances one step at a time.
//
// A run's spreadsheet is made by simulating its scenario again. So a change to what this module or
// its parts compute would make stored runs' spreadsheets disagree with their summaries.
// pinned.tests is there to catch one.
import ./queue { follows_watermarks }
import ./scenario { Scenario }
import ./source { due_through, Source }
import ./station { keeps_rate, Station }

pub type Simulation {
  pub readonly source: Source,
  pub readonly stations: List<Station>,
  pub readonly initial_items: Int,  // How many items the queues started with.
  pub readonly finished: Int = 0,
  pub readonly step: Int = 0,  // How many steps have run.
}
  claim @stations.size >= 1 and @finished >= 0 and @step >= 0

  // No queue holds more than its capacity.
  claim every station in @stations { 0 <= station.queue.depth <= station.queue.stage.capacity }

  // Each item that has arrived is in a queue, in service or finished.
  claim @source.arrived == @stations.sum(station => station.held()) + @finished

  // Each item that has fallen due is in the backlog or has arrived, and no other item is.
  claim @source.due_units == @initial_items * 1000 + due_through(@source.arrivals, @step)
  claim @source.backlog() + @source.arrived
    == @initial_items + due_through(@source.arrivals, @step) / 1000

pub fn Simulation.new(scenario: Scenario) -> Simulation {
  claim result.step == 0 and result.finished == 0 and result.source.backlog() == 0
  claim result.source.arrivals == scenario.arrivals
  claim result.stations.size == scenario.stages.size
  claim every at, stage in scenario.stages { result.stations[at].queue.stage == stage }

  // Each queue has just the items that were given for it, and its feeder is paused if they reach
  // the high watermark. Nothing is in service.
  claim result.initial_items == scenario.stages.sum(stage => stage.initial_depth)
  claim every at, stage in scenario.stages {
    result.stations[at].queue.depth == stage.initial_depth
      and result.stations[at].queue.is_feeder_paused
        == (stage.initial_depth >= stage.high_watermark)
      and result.stations[at].in_service == 0
  }

  initial_items = scenario.initial_items()
  Simulation {
    source: Source(scenario.arrivals, initial_items),
    stations: scenario.stages.map(stage => Station(stage)),
    initial_items,
  }
}

pub fn Simulation.is_source_paused(self) -> Bool { @stations[0].queue.is_feeder_paused }

// The last stage has no queue after it, so it never pauses.
pub fn Simulation.is_paused(self, stage: Size) -> Bool {
  stage + 1 < @stations.size and @stations[stage + 1].queue.is_feeder_paused
}

// How many items have ever entered a stage's queue.
spec fn Simulation.entered(self, stage: Int) -> Int { held_from(@stations, stage) + @finished }

spec fn held_from(stations: [Station], first: Int) -> Int {
  if first < 0 or first >= stations.size {
    0
  } else {
    stations[first..].sum(station => station.held())
  }
}

// How many items have ever left a stage.
spec fn Simulation.left(self, stage: Int) -> Int { @entered(stage + 1) }

spec fn is_next_full(stations: [Station], stage: Int) -> Bool {
  0 <= stage < stations.size - 1 and stations[stage + 1].queue.is_full()
}

pub fn Simulation.advance(edit self) {
  claim @step == old @step + 1 and @stations.size == old @stations.size
  claim @source.arrivals == old @source.arrivals and @initial_items == old @initial_items
  claim every at, before in old @stations {
    @stations[at].queue.stage == before.queue.stage
      and follows_watermarks(before.queue, @stations[at].queue)
  }

  // Whatever is paused moves nothing: no item enters the queue after it, or goes into its service.
  claim if (old self).is_source_paused() { @source.arrived == old @source.arrived }
  claim every at, before in old @stations {
    if (old self).is_paused(at) { @stations[at].in_service == before.in_service }
  }

  claim every at, before in old @stations {
    if before.queue.is_feeder_paused { @entered(at) == (old self).entered(at) }
  }

  // Whatever isn't paused does its work. The source only keeps items back from a full queue.
  claim @source.arrived >= old @source.arrived
  claim if not (old self).is_source_paused() {
    @source.backlog() == 0 or @stations[0].queue.is_full()
  }

  claim every at, before in old @stations {
    keeps_rate(
      before,
      @stations[at],
      handed_on: @left(at) - (old self).left(at),
      is_paused: (old self).is_paused(at),
      is_next_full: is_next_full(@stations, at),
    )
  }

  @step += 1
  @source.produce(@step)

  // Going from the last stage to the first lets a feeder use the room that was made in this step.
  var leaving = @stations[@stations.size - 1].ready(), is_paused = false
  @finished += leaving
  for at in reverse 0..@stations.size {
    invariant is_paused == (at < @stations.size and (old @stations)[at].queue.is_feeder_paused)
    invariant held_from(@stations, at) + @finished == (old self).entered(at) + leaving
    invariant every later in at..@stations.size {
      if (old @stations)[later].queue.is_feeder_paused {
        held_from(@stations, later) + @finished == (old self).entered(later)
      }
    }

    invariant every earlier in 0..at { @stations[earlier] == (old @stations)[earlier] }
    invariant if is_paused {
      leaving == 0
    } else {
      ready = if at == 0 { @source.backlog() } else { @stations[at - 1].ready() }
      0 <= leaving <= ready
        and (leaving == ready or at < @stations.size and @stations[at].queue.is_full())
    }

    invariant every later in at..@stations.size {
      keeps_rate(
        (old @stations)[later],
        @stations[later],
        handed_on: held_from(@stations, later + 1) + @finished - (old self).left(later),
        is_paused: (old self).is_paused(later),
        is_next_full: is_next_full(@stations, later),
      )
    }

    offered = if at == 0 { @source.backlog() } else { @stations[at - 1].ready() }
    is_feeder_paused = @stations[at].queue.is_feeder_paused
    leaving = @stations[at].advance(is_paused, leaving, offered)
    is_paused = is_feeder_paused
  }

  @source.release(leaving)
}

// Nothing calls the functions below. Each proves, for any state, that some harm can't happen.

// In any stretch of steps, a stage hands on less than one item more than its rate allows. So no
// idle or paused time is ever made up for.
pub fn never_outruns_its_rate(start: Simulation, stage: Size, steps: Size) -> ProofOnly<Bool> {
  require stage < start.stations.size
  claim result

  spec rate = start.stations[stage].queue.stage.service_rate.units
  var now = copy start
  for done in 0..steps {
    invariant now.stations[stage].queue.stage == start.stations[stage].queue.stage
    invariant (now.left(stage) - start.left(stage)) * 1000 + now.stations[stage].progress
      <= start.stations[stage].progress + rate * done

    now.advance()
  }

  proof_only((now.left(stage) - start.left(stage)) * 1000 < rate * steps + 1000)
}

// A stage that has items, isn't down and has an empty queue after it, if any, moves in every step.
// The last stage that has items is such a one, so no watermarks bring a pipeline to a standstill.
pub fn never_stands_still(start: Simulation, stage: Size) -> ProofOnly<Bool> {
  require stage < start.stations.size
  claim result

  was = start.stations[stage]
  has_items = was.queue.depth > 0 or was.in_service > 0
  is_way_clear = stage + 1 == start.stations.size or start.stations[stage + 1].queue.depth == 0
  if was.queue.stage.service_rate == 0 or not has_items or not is_way_clear {
    return proof_only(true)
  }

  var now = copy start
  now.advance()

  spec handed_on = now.left(stage) - start.left(stage)
  spec next_is_full = is_next_full(now.stations, stage)
  prove not start.is_paused(stage)

  // If the queue after it went from empty to full, then it handed something on.
  prove if next_is_full { handed_on > 0 }

  proof_only(
    handed_on > 0
      or now.stations[stage].progress > was.progress
      or now.stations[stage].in_service > was.in_service,
  )
}
