import server/private_rows { Private }
import server/saved_state
import ./access
import ./examples
import ./state { Pipeline, Run, State }

fn add_run(edit state: State, member_id: Str, run_id: Str, room: Room) {
  viewer = access.writer_for(saved_state.fake_tx(member_id, Moment.epoch()))
  scenario = examples.slow_sink()
  state.pipelines.put((member_id, "p"), Private(member_id, Pipeline { name: "ingest", scenario }))
  state.add_run(viewer, "p", run_id, Run { name: "run", scenario }, room)
}

test "a new run needs room for the report of every member's waiting run, and for its own" {
  var state = State {}
  room = Room { reports: 2 }
  add_run(edit state, "ann", "1", room)
  add_run(edit state, "ann", "2", room)

  // A finished run's report is part of the memory that was measured.
  ann = access.writer_for(saved_state.fake_tx("ann", Moment.epoch()))
  state.finish_run(ann, "p", "1", report.simulate_to_end(examples.slow_sink()))
  add_run(edit state, "bo", "1", room)
  expect add_run(edit state, "cy", "1", room) fails error.Error { status: 507, .. }
}
