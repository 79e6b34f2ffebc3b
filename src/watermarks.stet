// Other watermarks to try on a scenario.
import json { Json }
import ./scenario { Items, Name, Scenario, Stage }

// New watermarks for the queue of the stage with this name.
pub data Change { stage: Name, high_watermark: Items, low_watermark: Items }
  where low_watermark < high_watermark, "the low watermark must be below the high watermark",
    1 <= low_watermark, "the low watermark must be at least 1, since no queue falls below 0"

pub Change is Json

// `position` is that of the change in its list.
pub data Refused { position: Int, reason: Reason }
pub type Reason = unknown_stage | repeated_stage | above_capacity

// Returns the scenario with these changes. Stages that they don't name keep their watermarks.
pub fn apply(scenario: Scenario, changes: [Change]) -> Scenario {
  var stages = copy scenario.stages
  for position, change in changes {
    at = stages.find_where(stage => stage.name == change.stage)
      else fail Refused { position, reason: :unknown_stage }
    if changes[..position].any(earlier => earlier.stage == change.stage) {
      fail Refused { position, reason: :repeated_stage }
    }

    if change.high_watermark > stages[at].capacity {
      fail Refused { position, reason: :above_capacity }
    }

    stages[at] = Stage {
      ..stages[at],
      high_watermark: change.high_watermark,
      low_watermark: change.low_watermark,
    }
  }

  Scenario { ..scenario, stages }
}
