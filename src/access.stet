// Who may do what. A member may do anything with their own rows, and nothing with anyone else's.
// Other modules look inside rows only through these functions.
import error
import server/http
import server/private_rows { Private, Reader }
import server/saved_state { Operator, Tx }
import ./state { Pipeline, PipelineKey, Run, RunKey, State }

// Who is asking. The field is private, so that handlers can't read a row themselves.
pub check Viewer { reader: Reader }

pub fn viewer_for(caller: http.SignedIn<Text>) -> Viewer {
  claim result.reader.owner == caller.id

  Viewer { reader: private_rows.read_as(caller.id) }
}

// Who a change is for, which a handler can't set.
pub fn writer_for(tx: Tx) -> Viewer {
  claim result.reader.owner == tx.user_id

  Viewer { reader: private_rows.read_as(tx.user_id) }
}

// Lets background work read a member's rows. Routes have no Operator, so they can't call this.
pub fn worker_for(_operator: Operator, member_id: Str) -> Viewer {
  Viewer { reader: private_rows.read_as(member_id) }
}

pub fn Viewer.id(self) -> Str { @reader.owner }

pub fn Viewer.pipeline_key(self, pipeline_id: Str) -> PipelineKey { (@id(), pipeline_id) }

pub fn Viewer.run_key(self, pipeline_id: Str, run_id: Str) -> RunKey {
  (@id(), pipeline_id, run_id)
}

// Returns none if the row is someone else's.
pub fn Viewer.read<T>(self, stored: Private<T>) -> read T? {
  claim if result is not none { stored.owner == @reader.owner }

  stored.read(@reader)
}

// Someone else's pipeline gets 404, as if it didn't exist.
pub fn pipeline(state: State, viewer: Viewer, id: Str) -> Pipeline {
  stored = error.found(state.pipelines.get(viewer.pipeline_key(id)))
  error.found(viewer.read(stored))
}

// The viewer's pipelines with their ids, oldest first.
pub fn pipelines(state: State, viewer: Viewer) -> List<(Text, Pipeline)> {
  rows = state.pipelines.all().under(viewer.id()).to_list()
  rows.filter_map((((_, id), stored)) => (copy id, copy try viewer.read(stored)))
}

pub fn newest_pipeline_id(state: State, viewer: Viewer) -> Text? {
  state.pipelines.all().under(viewer.id()).reversed().limit(1).keys().first()?.1
}

pub fn run(state: State, viewer: Viewer, pipeline_id: Str, run_id: Str) -> Run {
  stored = error.found(state.runs.get(viewer.run_key(pipeline_id, run_id)))
  error.found(viewer.read(stored))
}

// A pipeline's runs with their ids, oldest first.
pub fn runs(state: State, viewer: Viewer, pipeline_id: Str) -> List<(Text, Run)> {
  rows = state.runs.all().under(viewer.pipeline_key(pipeline_id)).to_list()
  rows.filter_map((((_, _, id), stored)) => (copy id, copy try viewer.read(stored)))
}

pub fn newest_run_id(state: State, viewer: Viewer, pipeline_id: Str) -> Text? {
  state.runs.all().under(viewer.pipeline_key(pipeline_id)).reversed().limit(1).keys().first()?.2
}

// Returns none if the run has its report and its delays, or has been deleted.
pub fn incomplete_run(state: State, viewer: Viewer, key: RunKey) -> Run? {
  stored = try state.runs.get(key)
  found = try viewer.read(stored)
  if found.report?.delays is none { found } else { none }
}

type Outcome<T> = found(T) | refused(error.Error)

fn outcome<T>(look_up: fn() -> T fails error.Error) -> Outcome<T> {
  :found(look_up() catch refusal { return :refused(refusal) })
}

// Nothing calls this. It proves that adding, changing or deleting someone else's pipeline or run
// makes no difference to what a viewer gets for any id, or to how they're refused.
pub fn others_rows_change_no_lookup(
  edit state: State,
  viewer: Viewer,
  asked: (Text, Text),
  other: RunKey,
  other_pipeline: Private<Pipeline>?,
  other_run: Private<Run>?,
) -> ProofOnly<Bool> fails nothing {
  claim result

  if other.0 == viewer.reader.owner { return proof_only(true) }
  pipeline_before = outcome(() => pipeline(state, viewer, asked.0))
  run_before = outcome(() => run(state, viewer, asked.0, asked.1))

  match other_pipeline {
    some(row) => state.pipelines.put((other.0, other.1), row)
    none => state.pipelines.remove((other.0, other.1))
  }

  match other_run {
    some(row) => state.runs.put(other, row)
    none => state.runs.remove(other)
  }

  pipeline_after = outcome(() => pipeline(state, viewer, asked.0))
  run_after = outcome(() => run(state, viewer, asked.0, asked.1))
  proof_only(identical(pipeline_before, pipeline_after) and identical(run_before, run_after))
}
