// What a finished run's reader should know before trusting its figures. Warnings aren't stored.
// They're worked out from the run's scenario and summary, so that old runs have them too.
import json { Json }
import ./report { Summary }
import ./scenario { units_per_item, Scenario }

pub type Kind = step_too_long
pub data Warning is Json { kind: Kind, stage: Text }

// A run's warnings. A feeder takes a step to resume, and its items then spend one in the queue. So
// if a low watermark is less than two steps' work, a pause can leave that stage idle where shorter
// steps wouldn't.
pub fn for_run(scenario: Scenario, summary: Summary) -> List<Warning> {
  require summary.stages.size == scenario.stages.size

  // There's one for each stage that the rule names, in the stages' order, and there are no others.
  claim result
    == range_list(0, scenario.stages.size)
      .filter(at => needs_warning(scenario, summary, at))
      .map(at => Warning { kind: :step_too_long, stage: scenario.stages[at].name })

  var found = List<Warning>()
  for at, stage in scenario.stages {
    can_run_dry = 2 * stage.service_rate.units > stage.low_watermark * units_per_item
    if can_run_dry and summary.pauses_caused_by(at).count > 0 {
      found.push(Warning { kind: :step_too_long, stage: stage.name })
    }
  }

  found
}

spec fn needs_warning(scenario: Scenario, summary: Summary, at: Int) -> Bool {
  stage = scenario.stages[at]
  feeder = if at == 0 { summary.source.pauses } else { summary.stages[at - 1].pauses }
  2 * stage.service_rate.units > 1000 * stage.low_watermark and feeder.count >= 1
}
