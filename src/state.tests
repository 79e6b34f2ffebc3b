// These tests break each rule in `State.rules` on purpose. The routes never do, so nothing else
// would notice if a rule were weakened or removed.
import ./examples
import ./report
import ./scenario { Stage }

// Returns the first rule that stops `user_id` from making this edit, when Ann has pipeline 0, which
// has a waiting run, a finished one and an old one without delays. Tests name the rule, since
// another could hide its loss.
fn verdict(user_id: Str, make_edit: fn(edit State)) -> Text {
  var before = State {}
  add_pipeline(edit before, "ann", 0)
  add_run(edit before, ("ann", "0", "waiting"), waiting_run())
  add_run(edit before, ("ann", "0", "finished"), finished_run())
  add_run(edit before, ("ann", "0", "old"), old_run())
  var after = copy before, tx = saved_state.fake_tx(user_id, Moment.epoch())
  make_edit(edit after)
  saved_state.run_rules(before, after, edit tx)
  tx.broken_rule.map(broken => broken.text()) else "allowed"
}

fn is_allowed(user_id: Str, make_edit: fn(edit State)) -> Bool {
  verdict(user_id, make_edit) == "allowed"
}

fn pipeline_of(owner: Str) -> Private<Pipeline> {
  Private(owner, Pipeline { name: "ingest", scenario: examples.slow_sink() })
}

fn add_pipeline(edit state: State, owner: Str, number: Int) {
  state.pipelines.put((owner, "{number}"), pipeline_of(owner))
}

fn waiting_run() -> Run { Run { name: "baseline", scenario: examples.slow_sink() } }

fn finished_run() -> Run {
  Run { ..waiting_run(), report: report.simulate_to_end(examples.slow_sink()) }
}

fn old_run() -> Run {
  Run {
    ..waiting_run(),
    report: Report { ..report.simulate_to_end(examples.slow_sink()), delays: none },
  }
}

fn add_run(edit state: State, key: RunKey, run: Run) { state.runs.put(key, Private(key.0, run)) }

fn remove_everything(edit state: State) {
  state.pipelines.clear()
  state.runs.clear()
}

test "a member can change only their own pipelines" {
  rule = "a member can change only their own pipelines"
  expect is_allowed("ann", remove_everything)
  expect verdict("bo", remove_everything) == rule
  expect verdict("bo", state => add_pipeline(edit state, "ann", 1)) == rule
  expect verdict("bo", state => state.pipelines.insert(("bo", "1"), pipeline_of("ann"))) == rule
}

test "a member can change only their own runs" {
  rule = "a member can change only their own runs"
  expect is_allowed("ann", state => state.runs.remove(("ann", "0", "waiting")))
  expect verdict("bo", state => state.runs.remove(("ann", "0", "waiting"))) == rule
  for_bo = Private("bo", waiting_run())
  expect verdict("ann", state => state.runs.insert(("ann", "0", "new"), for_bo)) == rule
}

test "each run belongs to a pipeline" {
  rule = "each run belongs to a pipeline"
  expect is_allowed("ann", state => add_run(edit state, ("ann", "0", "new"), waiting_run()))
  expect verdict("ann", state => add_run(edit state, ("ann", "1", "new"), waiting_run())) == rule
  expect verdict("ann", state => state.pipelines.remove(("ann", "0"))) == rule
}

test "a run changes only by getting its report and its delays, once each" {
  rule = "a run changes only by getting its report and its delays, once each"
  var other_result = finished_run(), other_scenario = finished_run()
  if edit other_result.report is some(found) { found.summary.finished -= 1 }
  other_scenario.scenario.steps = 7
  var other_chart = finished_run(), other_delays = finished_run()
  if edit other_chart.report is some(found) { found.charts[0][0].most += 1 }
  if edit other_delays.report is some(found) and edit found.delays is some(shown) {
    shown.at_source.p50 = 99
  }

  expect is_allowed("ann", state => add_run(edit state, ("ann", "0", "old"), finished_run()))
  expect is_allowed("ann", state => add_run(edit state, ("ann", "0", "waiting"), finished_run()))
  for (id, run) in [
    ("waiting", other_scenario),
    ("finished", other_result),
    ("finished", waiting_run()),
    ("finished", other_delays),
    ("finished", old_run()),
    ("old", other_scenario),
    ("old", other_result),
    ("old", other_chart),
    ("old", waiting_run()),
  ] {
    expect verdict("ann", state => add_run(edit state, ("ann", "0", id), run)) == rule
  }
}

// Scenarios that each differ from the pipeline's in one way other than their stages' settings.
fn other_scenarios() -> List<Scenario> {
  var others = List.filled(7, examples.slow_sink())
  others[0].steps = 7
  others[1].arrivals.rate = 1
  others[2].stages = [others[2].stages[0]]
  others[3].stages = others[3].stages + [Stage { ..others[3].stages[0], name: "extra" }]
  others[4].stages = others[4].stages.reversed()
  others[5].stages[1] = Stage { ..others[5].stages[1], name: "renamed" }
  others[6].stages[1] = Stage { ..others[6].stages[1], initial_depth: 1 }
  others
}

fn with_other_settings() -> List<Scenario> {
  var others = List.filled(3, examples.slow_sink())
  others[0].stages[1] = Stage { ..others[0].stages[1], high_watermark: 2, low_watermark: 1 }
  others[1].stages[1] = Stage { ..others[1].stages[1], service_rate: 1.001 }
  others[2].stages[1] = Stage { ..others[2].stages[1], capacity: 5 }
  others
}

fn save_pipeline(name: Name, scenario: Scenario) -> Text {
  row = Private("ann", Pipeline { name, scenario })
  verdict("ann", state => state.pipelines.put(("ann", "0"), row))
}

fn save_run(id: Str, run: Run) -> Text {
  verdict("ann", state => add_run(edit state, ("ann", "0", id), run))
}

test "a pipeline's scenario never changes" {
  rule = "a pipeline's scenario never changes"
  expect save_pipeline("renamed", examples.slow_sink()) == "allowed"
  for other in with_other_settings() + other_scenarios() {
    expect save_pipeline("ingest", other) == rule
  }
}

test "a run differs from its pipeline only in its stages' settings" {
  rule = "a run differs from its pipeline only in its stages' settings"
  for other in with_other_settings() {
    expect save_run("new", Run { name: "other", scenario: other }) == "allowed"
  }

  for other in other_scenarios() {
    expect save_run("new", Run { name: "other", scenario: other }) == rule
  }
}

test "a report has a summary and a chart for each of its run's stages" {
  rule = "a report has a summary and a chart for each of its run's stages"
  good = report.simulate_to_end(examples.slow_sink())
  var bad = List.filled(6, good)
  _ = bad[0].summary.stages.pop()
  bad[1].summary.stages.push(good.summary.stages[0])
  bad[2].summary.stages.reverse()
  _ = bad[3].charts.pop()
  bad[4].charts.push(good.charts[0])
  bad[5].charts[1].clear()

  id = each("waiting", "new")
  expect save_run(id, Run { ..waiting_run(), report: good }) == "allowed"
  for found in bad {
    expect save_run(id, Run { ..waiting_run(), report: found }) == rule
  }
}

test "a new name has no outer white space and no controls" {
  rule = "a new name has no outer white space and no controls"
  (name, expected) = each(("night batch", "allowed"), ("store ", rule), ("a\nb", rule))
  var with_stage = examples.slow_sink()
  with_stage.stages[1] = Stage { ..with_stage.stages[1], name }
  for pipeline in [
    Pipeline { name, scenario: examples.slow_sink() },
    Pipeline { name: "ingest", scenario: with_stage },
  ] {
    row = Private("ann", pipeline)
    expect verdict("ann", state => state.pipelines.insert(("ann", "1"), row)) == expected
  }

  expect save_run("new", Run { ..waiting_run(), name }) == expected
}

test "a member has at most 200 pipelines" {
  expect is_allowed("ann", state => for i in 1..200 { add_pipeline(edit state, "ann", i) })
  expect not is_allowed("ann", state => for i in 1..201 { add_pipeline(edit state, "ann", i) })
}

fn add_runs(edit state: State, pipeline: Int, count: Int) {
  add_pipeline(edit state, "ann", pipeline)
  for i in 0..count {
    add_run(edit state, ("ann", "{pipeline}", "{i}"), waiting_run())
  }
}

test "a pipeline has at most 50 runs, and a member at most 1,000" {
  expect is_allowed("ann", state => add_runs(edit state, pipeline: 1, count: 50))
  expect not is_allowed("ann", state => add_runs(edit state, pipeline: 1, count: 51))

  extra = each(47, 48)  // Ann has three runs to begin with.
  allowed = is_allowed("ann", state => {
    for pipeline in 1..=19 { add_runs(edit state, pipeline, count: 50) }
    add_runs(edit state, pipeline: 20, count: extra)
  })

  expect allowed == (extra == 47)
}

test "a removed member's rows are deleted, and nobody else's are" {
  var state = State {}, tx = saved_state.fake_tx("ann", Moment.epoch())
  for owner in ["ann", "bo"] {
    add_pipeline(edit state, owner, 0)
    add_run(edit state, (owner, "0", "run"), waiting_run())
  }

  state.remove_member(edit tx, "ann")
  expect state.pipelines.all().keys() == [("bo", "0")]
  expect state.runs.all().keys() == [("bo", "0", "run")]
}
