// Who may do what. A member may do anything with their own rows, and nothing with anyone else's.
// Other modules look inside rows only through these functions.
import error
import server/http
import server/private_rows { Private, Reader }
import server/saved_state { Tx }
import ./state { Pipeline, PipelineKey, State }

// Who is asking. The field is private, so that handlers can't read a row themselves.
pub check Viewer { reader: Reader }

pub fn viewer_for(caller: http.SignedIn<Text>) -> Viewer {
  claim result.reader.owner == caller.id

  Viewer { reader: private_rows.read_as(caller.id) }
}

// Who a change is for, which a handler can't set.
pub fn writer_for(tx: Tx) -> Viewer {
  claim result.reader.owner == tx.user_id

  Viewer { reader: private_rows.read_as(tx.user_id) }
}

pub fn Viewer.id(self) -> Str { @reader.owner }

pub fn Viewer.pipeline_key(self, pipeline_id: Str) -> PipelineKey { (@id(), pipeline_id) }

// Returns none if the row is someone else's.
pub fn Viewer.read<T>(self, stored: Private<T>) -> read T? {
  claim if result is not none { stored.owner == @reader.owner }

  stored.read(@reader)
}

// Someone else's pipeline gets 404, as if it didn't exist.
pub fn pipeline(state: State, viewer: Viewer, id: Str) -> Pipeline {
  stored = error.found(state.pipelines.get(viewer.pipeline_key(id)))
  error.found(viewer.read(stored))
}

// The viewer's pipelines with their ids, oldest first.
pub fn pipelines(state: State, viewer: Viewer) -> List<(Text, Pipeline)> {
  rows = state.pipelines.all().under(viewer.id()).to_list()
  rows.filter_map((((_, id), stored)) => (copy id, copy try viewer.read(stored)))
}
