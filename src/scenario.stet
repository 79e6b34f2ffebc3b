// What an engineer describes: the stages, the arrivals and how long to simulate them. The rules are
// on the types, so a scenario that breaks one is refused as it's read.
import json { Json }

// A step is a row of the run's spreadsheet, and a spreadsheet has room for just over a million.
pub const max_steps = 1_000_000
pub const max_stages = 20
pub const max_bursts = 100
pub const max_capacity = 1_000_000_000

pub type Name = Text where 1 <= it.char_count() <= 80
pub type Steps = Int where 1 <= it <= max_steps
pub type Items = Int where 0 <= it <= max_capacity

// Items per step. At 0.25, one item takes four steps.
pub type Rate = Decimal(3) where 0 <= it <= 1_000_000

// A rate as the page shows it.
pub fn rate_text(rate: Rate) -> Text { rate.text().without_trailing_zeros().with_commas() }

// A Rate's `units` are thousandths of an item. Claims and slow models write 1000 and not this name,
// so that they don't take the number from the code that they check. A slip here fails their proofs.
pub const units_per_item = 1000

// A stage, and the queue that it takes its items from. The watermarks are that queue's, so they
// pause and resume whatever comes before this stage.
pub data Stage {
  name: Name,
  service_rate: Rate,
  capacity: Items,
  high_watermark: Items,
  low_watermark: Items,
  initial_depth: Items = 0,  // The items in the queue before step 1.
}
  where low_watermark < high_watermark, "the low watermark must be below the high watermark",
    1 <= low_watermark, "the low watermark must be at least 1, since no queue falls below 0",
    high_watermark <= capacity, "the high watermark can't be above the capacity",
    initial_depth <= capacity, "the initial depth can't be above the capacity"

pub Stage is Json { omits_defaults = true }

// Why a stage can't have the settings that a run asked for.
pub data InvalidSettings { reason: Literal }

// Tests the conditions above first, since building a Stage that breaks one would panic. A `where`
// can't share its messages, so scenes/valid_stages.tests keeps the copies in this file the same.
pub fn Stage.with_settings(
  self,
  service_rate: Rate,
  capacity: Items,
  high_watermark: Items,
  low_watermark: Items,
) -> Stage {
  need(low_watermark < high_watermark, "the low watermark must be below the high watermark")
  need(1 <= low_watermark, "the low watermark must be at least 1, since no queue falls below 0")
  need(high_watermark <= capacity, "the high watermark can't be above the capacity")
  need(@initial_depth <= capacity, "the capacity can't be below the initial depth")
  Stage { ..self, service_rate, capacity, high_watermark, low_watermark }
}

fn need(condition: Bool, reason: Literal) {
  if not condition { fail InvalidSettings { reason } }
}

// An entry of a new run's `watermarks`. It has the two conditions that need no pipeline, so that a
// bad one is refused as it's read, ahead of any later fault in the request.
pub data Watermarks { stage: Name, high_watermark: Items, low_watermark: Items }
  where low_watermark < high_watermark, "the low watermark must be below the high watermark",
    1 <= low_watermark, "the low watermark must be at least 1, since no queue falls below 0"

pub Watermarks is Json

// Adds `extra_rate` for `length` steps, beginning at step `start`, and again every `period` steps.
pub data Burst { start: Steps, length: Steps, extra_rate: Rate, period: Steps? = none }
  where length <= (period else length), "a burst can't be longer than its period"

pub type Bursts = List<Burst> where it.size <= max_bursts
pub data Arrivals { rate: Rate, bursts: Bursts = [] }

pub type Stages = List<Stage> where 1 <= it.size <= max_stages

pub data Scenario { steps: Steps, arrivals: Arrivals, stages: Stages }
  where has_distinct_names(stages), "each stage needs a name of its own"

pub Scenario is Json

// How many items the queues start with, all together.
pub fn Scenario.initial_items(self) -> Int { @stages.sum(stage => stage.initial_depth) }

// Whether the two are the same apart from their stages' rates, capacities and watermarks, so that
// runs can be compared.
pub fn Scenario.is_comparable_to(self, other: Scenario) -> Bool {
  claim if self == other { result }  // So a baseline always passes `runs_match_pipelines`.

  @steps == other.steps
    and @arrivals == other.arrivals
    and @stages.size == other.stages.size
    and every at, stage in @stages {
      stage.name == other.stages[at].name and stage.initial_depth == other.stages[at].initial_depth
    }
}

fn has_distinct_names(stages: [Stage]) -> Bool {
  stages.all(stage => stages.count(other => other.name == stage.name) == 1)
}
