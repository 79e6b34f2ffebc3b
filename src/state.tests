// These tests break each rule in `State.rules` on purpose. The routes never do, so nothing else
// would notice if a rule were weakened or removed.
import ./examples
import ./report

// Returns whether the rules let `user_id` make this edit, when Ann has pipeline 0, which has a
// waiting run and a finished one.
fn is_allowed(user_id: Str, make_edit: fn(edit State)) -> Bool {
  var before = State {}
  add_pipeline(edit before, "ann", 0)
  add_run(edit before, ("ann", "0", "waiting"), waiting_run())
  add_run(edit before, ("ann", "0", "finished"), finished_run())
  var after = copy before, tx = saved_state.fake_tx(user_id, Moment.epoch())
  make_edit(edit after)
  saved_state.run_rules(before, after, edit tx)
  tx.broken_rule is none
}

fn pipeline_of(owner: Str) -> Private<Pipeline> {
  Private(owner, Pipeline { name: "ingest", scenario: examples.slow_sink() })
}

fn add_pipeline(edit state: State, owner: Str, number: Int) {
  state.pipelines.put((owner, "{number}"), pipeline_of(owner))
}

fn waiting_run() -> Run { Run { name: "baseline", scenario: examples.slow_sink() } }

fn finished_run() -> Run {
  Run { ..waiting_run(), report: report.simulate_to_end(examples.slow_sink()) }
}

fn add_run(edit state: State, key: RunKey, run: Run) { state.runs.put(key, Private(key.0, run)) }

fn remove_everything(edit state: State) {
  state.pipelines.clear()
  state.runs.clear()
}

test "a member can change only their own pipelines" {
  expect is_allowed("ann", remove_everything)
  expect not is_allowed("bo", remove_everything)
  expect not is_allowed("bo", state => add_pipeline(edit state, "ann", 1))
  expect not is_allowed("bo", state => state.pipelines.insert(("bo", "1"), pipeline_of("ann")))
}

test "a member can change only their own runs" {
  expect is_allowed("ann", state => state.runs.remove(("ann", "0", "waiting")))
  expect not is_allowed("bo", state => state.runs.remove(("ann", "0", "waiting")))
  for_bo = Private("bo", waiting_run())
  expect not is_allowed("ann", state => state.runs.insert(("ann", "0", "new"), for_bo))
}

test "each run belongs to a pipeline" {
  expect is_allowed("ann", state => add_run(edit state, ("ann", "0", "new"), waiting_run()))
  expect not is_allowed("ann", state => add_run(edit state, ("ann", "1", "new"), waiting_run()))
  expect not is_allowed("ann", state => state.pipelines.remove(("ann", "0")))
}

test "a run changes only by getting its report, once" {
  var other_result = finished_run(), other_scenario = finished_run()
  if edit other_result.report is some(found) { found.summary.finished -= 1 }
  other_scenario.scenario.steps = 7

  expect is_allowed("ann", state => add_run(edit state, ("ann", "0", "waiting"), finished_run()))
  for (id, run) in [
    ("waiting", other_scenario),
    ("finished", other_result),
    ("finished", waiting_run()),
  ] {
    expect not is_allowed("ann", state => add_run(edit state, ("ann", "0", id), run))
  }
}

test "a member has at most 200 pipelines" {
  expect is_allowed("ann", state => for i in 1..200 { add_pipeline(edit state, "ann", i) })
  expect not is_allowed("ann", state => for i in 1..201 { add_pipeline(edit state, "ann", i) })
}

fn add_runs(edit state: State, pipeline: Int, count: Int) {
  add_pipeline(edit state, "ann", pipeline)
  for i in 0..count {
    add_run(edit state, ("ann", "{pipeline}", "{i}"), waiting_run())
  }
}

test "a pipeline has at most 50 runs, and a member at most 1,000" {
  expect is_allowed("ann", state => add_runs(edit state, pipeline: 1, count: 50))
  expect not is_allowed("ann", state => add_runs(edit state, pipeline: 1, count: 51))

  extra = each(48, 49)  // Ann has two runs to begin with.
  allowed = is_allowed("ann", state => {
    for pipeline in 1..=19 { add_runs(edit state, pipeline, count: 50) }
    add_runs(edit state, pipeline: 20, count: extra)
  })

  expect allowed == (extra == 48)
}

test "a removed member's rows are deleted, and nobody else's are" {
  var state = State {}, tx = saved_state.fake_tx("ann", Moment.epoch())
  for owner in ["ann", "bo"] {
    add_pipeline(edit state, owner, 0)
    add_run(edit state, (owner, "0", "run"), waiting_run())
  }

  state.remove_member(edit tx, "ann")
  expect state.pipelines.all().keys() == [("bo", "0")]
  expect state.runs.all().keys() == [("bo", "0", "run")]
}
