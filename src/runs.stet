// The routes for a pipeline's runs.
import csv
import error
import json { Json }
import tasks
import uuid
import server/http { Created, Reply, Request, Response, SignedIn }
import server/sheets
import server/slots
import server/verbs { Verbs }
import ./access
import ./delays { Delays }
import ./memory
import ./names
import ./report { Summary }
import ./scenario { Name, Scenario }
import ./sheet { Sheet }
import ./state { database, Run }
import ./warnings { Warning }
import ./stage_changes { Change, Watermarks }
import ./workers

pub fn add_routes(edit router: http.Router<Text>) {
  router.write("POST /pipelines/:id/runs", create)
  router.read("GET /pipelines/:id/runs/:run_id", show)
  router.write("DELETE /pipelines/:id/runs/:run_id", delete)
  router.stream("GET /pipelines/:id/runs/:run_id/sheet.csv", download)
}

// An id that sorts after `newest`, even within a millisecond or if the clock was set back, since
// lists go by id. It's made before the change that saves it, and not by `tx.new_id`, since the
// handler needs it afterward to hand the run to the workers.
pub fn new_id(newest: Text?) -> Text {
  last = newest.map(id => uuid.parse(id) else panic("each stored id is a UUID"))
  "{uuid.v7_after(last, Clock.now(), Random.bytes(16))}"
}

pub type Status = waiting | finished

pub data RunView is Json {
  id: Text,
  name: Text,
  status: Status,
  scenario: Scenario,
  summary: Summary?,
  delays: Delays?,
  warnings: List<Warning>?,
}

pub fn view(id: Str, run: Run) -> RunView {
  RunView {
    id,
    name: run.name,
    status: if run.report is none { :waiting } else { :finished },
    scenario: run.scenario,
    summary: run.report?.summary,
    delays: run.report?.delays,
    warnings: run.report.map(found => warnings.for_run(run.scenario, found.summary)),
  }
}

data NewRun is Json { name: Name, stages: List<Change>?, watermarks: List<Watermarks>? }

// The changes that it asks for, with the name of the list that they came in.
fn NewRun.changes(self) -> (Text, List<Change>) {
  match (@stages, @watermarks) {
    (some(changes), none) => ("stages", changes)
    (none, some(marks)) => ("watermarks", marks.map(it => it.as_change()))
    else => fail error.bad_request("give either stages or watermarks, and not both")
  }
}

fn create(caller: SignedIn<Text>, request: Request, id: Str, new: NewRun) -> Response {
  (list_name, changes) = new.changes()
  run_id = new_id(access.newest_run_id(database.state(), access.viewer_for(caller), id))
  room = memory.room()
  response = database.write(request, caller, (state, tx) => {
    names.check("name", new.name)
    viewer = access.writer_for(tx)
    pipeline = access.pipeline(state, viewer, id)
    scenario = stage_changes.apply(pipeline.scenario, changes) catch e {
      fail explain(e, list_name)
    }

    run = Run { name: new.name, scenario }
    state.add_run(viewer, id, run_id, run, room)
    Created(view(run_id, run)).respond()
  })

  workers.submit(access.viewer_for(caller).run_key(id, run_id))
  response
}

fn explain(refused: stage_changes.Refused, list_name: Str) -> error.Error {
  problem = match refused.reason {
    :unknown_stage => error.bad_request("the pipeline has no stage with that name")
    :repeated_stage => error.bad_request("that stage is listed twice")
    :low_not_below_high => error.bad_request("the low watermark must be below the high watermark")
    :low_is_zero =>
      error.bad_request("the low watermark must be at least 1, since no queue falls below 0")
    :above_capacity => error.bad_request("the high watermark can't be above the capacity")
    :below_initial_depth => error.bad_request("the capacity can't be below the initial depth")
  }

  error.with_field(problem, "{list_name}[{refused.position}]")
}

fn show(caller: SignedIn<Text>, request: Request, id: Str, run_id: Str) -> RunView {
  database.read(
    request,
    state => view(run_id, access.run(state, access.viewer_for(caller), id, run_id)),
  )
}

fn delete(caller: SignedIn<Text>, request: Request, id: Str, run_id: Str) -> Response {
  database.write(request, caller, (state, tx) => {
    viewer = access.writer_for(tx)
    _ = access.run(state, viewer, id, run_id)  // This fails unless the viewer has such a run.
    state.remove_run(viewer, id, run_id)
    http.empty(204)
  })
}

const rows_per_batch = 5000
const long_downloads = slots.Limit { name: "long downloads", max_per_key: 1 }

// A sheet can take 500 MB, so one of more than a batch is sent as it's made.
fn download(caller: SignedIn<Text>, edit out: http.Stream, request: Request, id: Str, run_id: Str) {
  run = access.run(database.state(), access.viewer_for(caller), id, run_id)
  file_name = "{run.name}.csv"
  if run.scenario.steps <= rows_per_batch {
    // Nothing limits how many of these a member asks for, so they mustn't hold up the core.
    return out.send(sheets.download(file_name, request.compute(() => whole_sheet(run.scenario))))
  }

  sent = slots.try_run(long_downloads, caller.id, () => {
    out.send_with(http.bytes(200, sheets.content_type, []).as_attachment(file_name), to => {
      var sheet = Sheet(run.scenario), batch = csv.Writer.for_people(',')
      sheet.write_header(edit batch)
      to.add("\u{feff}{batch.take_text()}")  // Excel needs this byte-order mark.
      while not sheet.is_complete() {
        if not tasks.yield_now() { fail error.unavailable("the download was canceled") }
        sheet.write_rows(edit batch, rows_per_batch)
        to.add_now(batch.take_text())
      }
    })
  })

  if sent is none {
    fail error.new(429, "wait for your other long download to end")
  }
}

fn whole_sheet(scenario: Scenario) -> csv.Writer {
  var sheet = Sheet(scenario), out = csv.Writer.for_people(',')
  sheet.write_header(edit out)
  sheet.write_rows(edit out, scenario.steps)
  out
}
