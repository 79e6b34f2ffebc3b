// The routes for a pipeline's runs.
import error
import json { Json }
import server/http { Created, Reply, Request, Response, SignedIn }
import server/verbs { Verbs }
import ./access
import ./delays { Delays }
import ./ids
import ./memory
import ./names
import ./report { Summary }
import ./scenario { Name, Scenario, Watermarks }
import ./state { database, Run }
import ./warnings { Warning }
import ./stage_changes { Change }
import ./workers

pub fn add_routes(edit router: http.Router<Text>) {
  router.write("POST /pipelines/:id/runs", create)
  router.read("GET /pipelines/:id/runs/:run_id", show)
  router.write("DELETE /pipelines/:id/runs/:run_id", delete)
}

pub type Status = waiting | finished

pub data RunView is Json {
  id: Text,
  name: Text,
  status: Status,
  scenario: Scenario,
  summary: Summary?,
  delays: Delays?,
  warnings: List<Warning>?,
}

pub fn view(id: Str, run: Run) -> RunView {
  RunView {
    id,
    name: run.name,
    status: if run.report is none { :waiting } else { :finished },
    scenario: run.scenario,
    summary: run.report?.summary,
    delays: run.report?.delays,
    warnings: run.report.map(found => warnings.for_run(run.scenario, found.summary)),
  }
}

data NewRun is Json { name: Name, stages: List<Change>?, watermarks: List<Watermarks>? }

// The changes that it asks for, with the name of the list that they came in.
fn NewRun.changes(self) -> (Text, List<Change>) {
  match (@stages, @watermarks) {
    (some(changes), none) => ("stages", changes)
    (none, some(marks)) => ("watermarks", marks.map(Change.of_watermarks))
    else => fail error.bad_request("give either stages or watermarks, and not both")
  }
}

fn create(caller: SignedIn<Text>, request: Request, id: Str, new: NewRun) -> Response {
  (list_name, changes) = new.changes()
  run_id = ids.new(access.newest_run_id(database.state(), access.viewer_for(caller), id))
  room = memory.room()
  response = database.write(request, caller, (state, tx) => {
    names.check("name", new.name)
    viewer = access.writer_for(tx)
    pipeline = access.pipeline(state, viewer, id)
    scenario = stage_changes.apply(pipeline.scenario, changes) catch e {
      fail error.with_field(error.bad_request("{e.reason}"), "{list_name}[{e.position}]")
    }

    run = Run { name: new.name, scenario }
    state.add_run(viewer, id, run_id, run, room)
    Created(view(run_id, run)).respond()
  })

  workers.submit(access.viewer_for(caller).run_key(id, run_id))
  response
}

fn show(caller: SignedIn<Text>, request: Request, id: Str, run_id: Str) -> RunView {
  database.read(
    request,
    state => view(run_id, access.run(state, access.viewer_for(caller), id, run_id)),
  )
}

fn delete(caller: SignedIn<Text>, request: Request, id: Str, run_id: Str) -> Response {
  database.write(request, caller, (state, tx) => {
    viewer = access.writer_for(tx)
    _ = access.run(state, viewer, id, run_id)  // This fails unless the viewer has such a run.
    state.remove_run(viewer, id, run_id)
    http.empty(204)
  })
}
