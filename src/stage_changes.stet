// Other watermarks to try on a scenario.
import json { Json }
import ./scenario { Items, Name, Scenario, Stage }

// New watermarks for the queue of the stage with this name.
pub data Change { stage: Name, high_watermark: Items, low_watermark: Items }
  where low_watermark < high_watermark, "the low watermark must be below the high watermark",
    1 <= low_watermark, "the low watermark must be at least 1, since no queue falls below 0"

pub Change is Json

// `position` is that of the change in its list.
pub data Refused { position: Int, reason: Reason }
pub type Reason = unknown_stage | repeated_stage | above_capacity

// Returns the scenario with these changes. Stages that they don't name keep their watermarks.
pub fn apply(scenario: Scenario, changes: [Change]) -> Scenario {
  claim if succeeds {
    result.steps == scenario.steps
      and result.arrivals == scenario.arrivals
      and result.stages.size == scenario.stages.size
  }

  claim if succeeds {
    every at, stage in scenario.stages { differs_only_in_watermarks(stage, result.stages[at]) }
  }

  // Each stage gets the watermarks that were asked for, and one that isn't named keeps its own.
  claim if succeeds {
    every at, stage in scenario.stages { is_as_asked(stage, result.stages[at], changes) }
  }

  // It's refused only if a change doesn't fit, so none is ever ignored.
  claim succeeds == every position in 0..changes.size { fits(scenario, changes, position) }

  var stages = copy scenario.stages
  for position, change in changes {
    invariant every at, stage in scenario.stages {
      differs_only_in_watermarks(stage, stages[at])
        and is_as_asked(stage, stages[at], changes[..position])
    }

    invariant every done in 0..position { fits(scenario, changes, done) }

    at = stages.find_where(stage => stage.name == change.stage)
      else fail Refused { position, reason: :unknown_stage }
    if changes[..position].any(earlier => earlier.stage == change.stage) {
      fail Refused { position, reason: :repeated_stage }
    }

    if change.high_watermark > stages[at].capacity {
      fail Refused { position, reason: :above_capacity }
    }

    stages[at] = Stage {
      ..stages[at],
      high_watermark: change.high_watermark,
      low_watermark: change.low_watermark,
    }
  }

  Scenario { ..scenario, stages }
}

spec fn differs_only_in_watermarks(a: Stage, b: Stage) -> Bool {
  a.name == b.name and a.service_rate == b.service_rate and a.capacity == b.capacity
}

spec fn is_as_asked(before: Stage, after: Stage, changes: [Change]) -> Bool {
  is_named = any change in changes { change.stage == before.name }
  (is_named or after == before) and every change in changes {
    if change.stage == before.name {
      after.high_watermark == change.high_watermark and after.low_watermark == change.low_watermark
    }
  }
}

// Whether a change names a stage that has room for its watermarks, and is the first to name it.
spec fn fits(scenario: Scenario, changes: [Change], position: Int) -> Bool {
  change = changes.get(position) else return false
  is_first = every earlier in 0..position { changes[earlier].stage != change.stage }
  is_first and any stage in scenario.stages {
    stage.name == change.stage and change.high_watermark <= stage.capacity
  }
}
