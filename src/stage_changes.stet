// Other settings to try on a scenario's stages.
import json { Json }
import ./scenario { Items, Name, Rate, Scenario, Stage, Watermarks }

// New settings for the stage with this name. It keeps any that are left out.
pub data Change {
  stage: Name,
  service_rate: Rate? = none,
  capacity: Items? = none,
  high_watermark: Items? = none,
  low_watermark: Items? = none,
}

pub Change is Json

// A change that gives both watermarks, and nothing else.
pub fn Change.of_watermarks(marks: Watermarks) -> Change {
  claim result.stage == marks.stage and result.service_rate is none and result.capacity is none
  claim result.high_watermark == some(marks.high_watermark)
  claim result.low_watermark == some(marks.low_watermark)

  Change {
    stage: marks.stage,
    high_watermark: marks.high_watermark,
    low_watermark: marks.low_watermark,
  }
}

// `position` is that of the change in its list.
pub data Refused { position: Int, reason: Literal }

// Returns the scenario with these changes, and no others.
pub fn apply(scenario: Scenario, changes: [Change]) -> Scenario {
  claim if succeeds {
    result.steps == scenario.steps
      and result.arrivals == scenario.arrivals
      and result.stages.size == scenario.stages.size
  }

  claim if succeeds {
    every at, stage in scenario.stages {
      result.stages[at].name == stage.name
        and result.stages[at].initial_depth == stage.initial_depth
    }
  }

  // Each stage gets the settings that were asked for, and keeps the rest.
  claim if succeeds {
    every at, stage in scenario.stages { is_as_asked(stage, result.stages[at], changes) }
  }

  // It's refused only if a change doesn't fit, so none is ever ignored.
  claim succeeds == every position in 0..changes.size { fits(scenario, changes, position) }

  var stages = copy scenario.stages
  for position, change in changes {
    invariant every at, stage in scenario.stages {
      stages[at].name == stage.name
        and stages[at].initial_depth == stage.initial_depth
        and is_as_asked(stage, stages[at], changes[..position])
    }

    invariant every done in 0..position { fits(scenario, changes, done) }

    at = stages.find_where(stage => stage.name == change.stage)
      else fail Refused { position, reason: "the pipeline has no stage with that name" }
    if changes[..position].any(earlier => earlier.stage == change.stage) {
      fail Refused { position, reason: "that stage is listed twice" }
    }

    stages[at] = change.applied_to(stages[at]) catch e {
      fail Refused { position, reason: e.reason }
    }
  }

  Scenario { ..scenario, stages }
}

fn Change.applied_to(self, stage: Stage) -> Stage {
  stage.with_settings(
    service_rate: @service_rate else stage.service_rate,
    capacity: @capacity else stage.capacity,
    high_watermark: @high_watermark else stage.high_watermark,
    low_watermark: @low_watermark else stage.low_watermark,
  )
}

spec fn is_as_asked(before: Stage, after: Stage, changes: [Change]) -> Bool {
  is_named = any change in changes { change.stage == before.name }
  (is_named or after == before) and every change in changes {
    if change.stage == before.name {
      after.service_rate == (change.service_rate else before.service_rate)
        and after.capacity == (change.capacity else before.capacity)
        and after.high_watermark == (change.high_watermark else before.high_watermark)
        and after.low_watermark == (change.low_watermark else before.low_watermark)
    }
  }
}

// Whether a change is the first to name a stage, and leaves it as a new pipeline's could be.
spec fn fits(scenario: Scenario, changes: [Change], position: Int) -> Bool {
  change = changes.get(position) else return false
  is_first = every earlier in 0..position { changes[earlier].stage != change.stage }
  is_first and any stage in scenario.stages {
    stage.name == change.stage
      and 1
        <= (change.low_watermark else stage.low_watermark)
        < (change.high_watermark else stage.high_watermark)
        <= (change.capacity else stage.capacity)
      and stage.initial_depth <= (change.capacity else stage.capacity)
  }
}
