// The ids of pipelines and runs.
import uuid

// An id that sorts after `newest`, even within a millisecond or if the clock was set back, since
// lists go by id. It's made before the change that saves it, and not by `tx.new_id`, since the
// handler needs it afterward to hand the run to the workers.
pub fn new(newest: Text?) -> Text {
  last = newest.map(id => uuid.parse(id) else panic("each stored id is a UUID"))
  "{uuid.v7_after(last, Clock.now(), Random.bytes(16))}"
}
