// Other watermarks to try on a scenario.
import json { Json }
import ./scenario { Items, Name, Scenario, Stage }

// New watermarks for the queue of the stage with this name.
pub data Change { stage: Name, high_watermark: Items, low_watermark: Items }
  where low_watermark < high_watermark, "the low watermark must be below the high watermark",
    1 <= low_watermark, "the low watermark must be at least 1, since no queue falls below 0"

pub Change is Json

// `position` is that of the change in its list.
pub data Refused { position: Int, reason: Reason }
pub type Reason = unknown_stage | repeated_stage | above_capacity

// Returns the scenario with these changes. Stages that they don't name keep their watermarks.
pub fn apply(scenario: Scenario, changes: [Change]) -> Scenario {
  claim if succeeds {
    result.steps == scenario.steps
      and result.arrivals == scenario.arrivals
      and result.stages.size == scenario.stages.size
  }

  claim if succeeds {
    every at, stage in scenario.stages { differs_only_in_watermarks(stage, result.stages[at]) }
  }

  var stages = copy scenario.stages
  for position, change in changes {
    at = stages.find_where(stage => stage.name == change.stage)
      else fail Refused { position, reason: :unknown_stage }
    if changes[..position].any(earlier => earlier.stage == change.stage) {
      fail Refused { position, reason: :repeated_stage }
    }

    if change.high_watermark > stages[at].capacity {
      fail Refused { position, reason: :above_capacity }
    }

    stages[at] = Stage {
      ..stages[at],
      high_watermark: change.high_watermark,
      low_watermark: change.low_watermark,
    }
  }

  Scenario { ..scenario, stages }
}

spec fn differs_only_in_watermarks(a: Stage, b: Stage) -> Bool {
  a.name == b.name and a.service_rate == b.service_rate and a.capacity == b.capacity
}
