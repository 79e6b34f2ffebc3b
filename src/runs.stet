// The routes for a pipeline's runs.
import csv
import error
import json { Json }
import tasks
import uuid
import server/exports
import server/http { Created, Reply, Request, Response, SignedIn }
import server/sheets
import server/verbs { Verbs }
import ./access
import ./report { Summary }
import ./scenario { Name, Scenario }
import ./sheet { Sheet }
import ./state { database, Run }
import ./watermarks
import ./workers

pub fn add_routes(edit router: http.Router<Text>) {
  router.write("POST /pipelines/:id/runs", create)
  router.read("GET /pipelines/:id/runs/:run_id", show)
  router.write("DELETE /pipelines/:id/runs/:run_id", delete)

  // The largest sheet takes about 5 s to make, which is all that `exports.long` allows. `download`
  // yields between batches, so more time holds up nobody else.
  router.with(exports.long, long => long.with(http.Options { cpu: 60s }, group => {
    group.stream("GET /pipelines/:id/runs/:run_id/sheet.csv", download)
  }))
}

// An id that sorts by age. It's made before the change that saves it, and not by `tx.new_id`, since
// the handler needs it afterward to hand the run to the workers.
pub fn new_id() -> Text { "{uuid.v7(Clock.now(), Random.bytes(16))}" }

pub type Status = waiting | finished

pub data RunView is Json {
  id: Text,
  name: Text,
  status: Status,
  scenario: Scenario,
  summary: Summary?,
}

pub fn view(id: Str, run: Run) -> RunView {
  RunView {
    id,
    name: run.name,
    status: if run.report is none { :waiting } else { :finished },
    scenario: run.scenario,
    summary: run.report?.summary,
  }
}

data NewRun is Json { name: Name, watermarks: List<watermarks.Change> }

fn create(caller: SignedIn<Text>, request: Request, id: Str, new: NewRun) -> Response {
  run_id = new_id()
  response = database.write(request, caller, (state, tx) => {
    viewer = access.writer_for(tx)
    pipeline = access.pipeline(state, viewer, id)
    scenario = watermarks.apply(pipeline.scenario, new.watermarks) catch e { fail explain(e) }
    run = Run { name: new.name, scenario }
    state.add_run(viewer, id, run_id, run)
    Created(view(run_id, run)).respond()
  })

  workers.submit(access.viewer_for(caller).run_key(id, run_id))
  response
}

fn explain(refused: watermarks.Refused) -> error.Error {
  problem = match refused.reason {
    :unknown_stage => error.bad_request("the pipeline has no stage with that name")
    :repeated_stage => error.bad_request("that stage is listed twice")
    :above_capacity => error.bad_request("the high watermark can't be above the capacity")
  }

  error.with_field(problem, "watermarks[{refused.position}]")
}

fn show(caller: SignedIn<Text>, request: Request, id: Str, run_id: Str) -> RunView {
  database.read(
    request,
    state => view(run_id, access.run(state, access.viewer_for(caller), id, run_id)),
  )
}

fn delete(caller: SignedIn<Text>, request: Request, id: Str, run_id: Str) -> Response {
  database.write(request, caller, (state, tx) => {
    viewer = access.writer_for(tx)
    _ = access.run(state, viewer, id, run_id)  // This fails unless the viewer has such a run.
    state.remove_run(viewer, id, run_id)
    http.empty(204)
  })
}

const rows_per_batch = 500

fn download(caller: SignedIn<Text>, edit out: http.Stream, id: Str, run_id: Str) {
  viewer = access.viewer_for(caller)
  run = access.run(database.state(), viewer, id, run_id)
  exports.send_with(
    database.upload_folder().path,
    caller.id,
    exports.File { name: "{run.name}.csv", content_type: sheets.content_type },
    spool => {
      var rows = Sheet(run.scenario), writer = csv.Writer.for_people(',')
      rows.write_header(edit writer)
      while not rows.is_complete() {
        if not tasks.yield_now() { fail error.unavailable("the download was canceled") }
        rows.write_rows(edit writer, rows_per_batch)
        sheets.add(edit spool, edit writer)
      }
    },
    () => database.state().runs.has(viewer.run_key(id, run_id)),
    edit out,
  )
}
