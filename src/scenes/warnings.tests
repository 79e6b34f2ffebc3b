// When a run warns that its step may be too long.
import server/scenarios
import /src/examples { stage_of, steady, Sketch }
import /src/main { with_server }
import /src/report
import /src/scenario { max_capacity, Scenario, Stage }
import /src/sheet { columns_of }
import ./helpers {
  add_finished, add_pipeline, expect_warnings, run_with_watermarks, sign_up, watermarks,
  when_finished,
}

test "a run whose step is too long for its queue keeps its figures, and has a warning"
    with scenarios {
  with_server(() => {
    ann = sign_up("ann")
    parse = stage_of("parse", 2000, capacity: 100, high: 80, low: 30)
    id = add_finished(ann, steady(1000, [parse]))
    expect when_finished(ann, id).int_at("runs.0.summary.finished") == 4900
    expect when_finished(ann, id).int_at("runs.0.summary.source.pauses.count") == 50
    expect_warnings(ann, id, 0, ["parse"])
  })
}

test "a queue that never pauses its feeder has no warning" with scenarios {
  with_server(() => {
    ann = sign_up("ann")
    id = add_finished(ann, steady(4, [stage_of("parse", 2000, capacity: 100, high: 80, low: 30)]))
    expect when_finished(ann, id).int_at("runs.0.summary.finished") == 392
    expect when_finished(ann, id).int_at("runs.0.summary.source.pauses.count") == 0
    expect_warnings(ann, id, 0, [])
  })
}

test "a warning needs twice the rate to be above the run's own low watermark" with scenarios {
  with_server(() => {
    ann = sign_up("ann")
    parse = stage_of("parse", 30, capacity: 100, high: 80, low: 60)
    id = add_finished(ann, steady(50, [parse]))
    expect when_finished(ann, id).int_at("runs.0.summary.source.pauses.count") == 33

    waiting = run_with_watermarks(ann, id, "lower", watermarks("parse", high: 80, low: 59))
    expect waiting.text_at("status") == "waiting" and not waiting.contains("warnings")
    expect_warnings(ann, id, 1, ["parse"])
    expect_warnings(ann, id, 0, [])

    faster = add_finished(ann, steady(50, [Stage { ..parse, service_rate: 30.001 }]))
    expect_warnings(ann, faster, 0, ["parse"])
  })
}

test "a warning is for the stage whose queue caused the pause" with scenarios {
  with_server(() => {
    ann = sign_up("ann")
    store = stage_of("store", 20, capacity: 100, high: 80, low: 30)
    roomy = stage_of("parse", 60, capacity: 10_000, high: 8000, low: 50)
    id = add_finished(ann, steady(50, [roomy, store]))
    expect when_finished(ann, id).int_at("runs.0.summary.source.pauses.count") == 0
    expect when_finished(ann, id).int_at("runs.0.summary.stages.0.pauses.count") == 17
    expect_warnings(ann, id, 0, ["store"])

    tight = stage_of("parse", 60, capacity: 200, high: 160, low: 50)
    both = add_finished(ann, steady(50, [tight, store]))
    expect when_finished(ann, both).int_at("runs.0.summary.source.pauses.count") == 11
    expect_warnings(ann, both, 0, ["parse", "store"])
  })
}

// This takes the pauses from the spreadsheet, so that it doesn't share the summary's bookkeeping.
fn stages_to_warn_of(scenario: Scenario) -> List<Text> {
  columns = columns_of(scenario)
  var stages = List<Text>(), feeder = "source state"
  for stage in scenario.stages {
    is_fast = stage.service_rate.units * 2 > stage.low_watermark * 1000
    if is_fast and columns.pauses(feeder).count > 0 { stages.push(stage.name) }

    feeder = "{stage.name}: state"
  }

  stages
}

test "the replies and the page warn of just the stages that the rule names" (sketch: Sketch)
    with scenarios {
  set_time_limit(2m)
  scenario = sketch.scenario(steps: 60)
  with_server(() => {
    ann = sign_up("ann")
    id = add_finished(ann, scenario)

    // Another run moves the first stage's low watermark as far up as it goes.
    var raised = copy scenario
    (name, high) = (scenario.stages[0].name, scenario.stages[0].capacity)
    raised.stages[0] = Stage { ..raised.stages[0], high_watermark: high, low_watermark: high - 1 }
    _ = run_with_watermarks(ann, id, "raised", watermarks(name, high, high - 1))

    expect_warnings(ann, id, 0, stages_to_warn_of(scenario))
    expect_warnings(ann, id, 1, stages_to_warn_of(raised))
  })
}

// This is the harm, whatever the rule says. A lone stage has the source's backlog to draw on, so
// only a step that's too long can make it finish less than it would with room for everything.
test "a lone stage whose queue costs it items has a warning" (sketch: Sketch) with scenarios {
  set_time_limit(2m)
  drawn = sketch.scenario(steps: 60)
  stage = drawn.stages[0]
  roomy = Stage { ..stage, capacity: max_capacity, high_watermark: max_capacity }
  best = report.simulate_to_end(Scenario { ..drawn, stages: [roomy] }).summary.finished
  with_server(() => {
    ann = sign_up("ann")
    shown = when_finished(ann, add_pipeline(ann, Scenario { ..drawn, stages: [stage] }))
    if shown.int_at("runs.0.summary.finished") < best {
      expect shown.int_at("runs.0.warnings.size") == 1
    }
  })
}
