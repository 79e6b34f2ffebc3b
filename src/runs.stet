// A pipeline's runs.
import json { Json }
import uuid
import ./report { Summary }
import ./scenario { Scenario }
import ./state { Run }

// An id that sorts by age. It's made before the change that saves it, and not by `tx.new_id`, since
// the handler needs it afterward to hand the run to the workers.
pub fn new_id() -> Text { "{uuid.v7(Clock.now(), Random.bytes(16))}" }

pub type Status = waiting | finished

pub data RunView is Json {
  id: Text,
  name: Text,
  status: Status,
  scenario: Scenario,
  summary: Summary?,
}

pub fn view(id: Str, run: Run) -> RunView {
  RunView {
    id,
    name: run.name,
    status: if run.report is none { :waiting } else { :finished },
    scenario: run.scenario,
    summary: run.report?.summary,
  }
}
