// Who may do what. A member may do anything with their own rows, and nothing with anyone else's.
// Other modules look inside rows only through these functions.
import server/private_rows { Reader }
import server/saved_state { Tx }
import ./state { PipelineKey }

// Who is asking. The field is private, so that handlers can't read a row themselves.
pub check Viewer { reader: Reader }

// Who a change is for, which a handler can't set.
pub fn writer_for(tx: Tx) -> Viewer {
  claim result.reader.owner == tx.user_id

  Viewer { reader: private_rows.read_as(tx.user_id) }
}

pub fn Viewer.id(self) -> Str { @reader.owner }

pub fn Viewer.pipeline_key(self, pipeline_id: Str) -> PipelineKey { (@id(), pipeline_id) }
