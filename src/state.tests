// These tests break each rule in `State.rules` on purpose. The routes never do, so nothing else
// would notice if a rule were weakened or removed.
import ./examples

// Returns whether the rules let `user_id` make this edit, when Ann has one pipeline.
fn is_allowed(user_id: Str, make_edit: fn(edit State)) -> Bool {
  var before = State {}
  add_pipeline(edit before, "ann", 0)
  var after = copy before, tx = saved_state.fake_tx(user_id, Moment.epoch())
  make_edit(edit after)
  saved_state.run_rules(before, after, edit tx)
  tx.broken_rule is none
}

fn pipeline_of(owner: Str) -> Private<Pipeline> {
  Private(owner, Pipeline { name: "ingest", scenario: examples.slow_sink() })
}

fn add_pipeline(edit state: State, owner: Str, number: Int) {
  state.pipelines.put((owner, "{number}"), pipeline_of(owner))
}

test "a member can change only their own pipelines" {
  expect is_allowed("ann", state => state.pipelines.remove(("ann", "0")))
  expect not is_allowed("bo", state => state.pipelines.remove(("ann", "0")))
  expect not is_allowed("bo", state => add_pipeline(edit state, "ann", 1))
  expect not is_allowed("bo", state => state.pipelines.insert(("bo", "1"), pipeline_of("ann")))
}

test "a member has at most 200 pipelines" {
  expect is_allowed("ann", state => for i in 1..200 { add_pipeline(edit state, "ann", i) })
  expect not is_allowed("ann", state => for i in 1..201 { add_pipeline(edit state, "ann", i) })
}

test "a removed member's rows are deleted, and nobody else's are" {
  var state = State {}, tx = saved_state.fake_tx("ann", Moment.epoch())
  for owner in ["ann", "bo"] { add_pipeline(edit state, owner, 0) }
  state.remove_member(edit tx, "ann")
  expect state.pipelines.all().keys() == [("bo", "0")]
}
