// The route that sends a run's spreadsheet.
import csv
import error
import tasks
import server/http { Request, SignedIn }
import server/sheets
import server/slots
import server/verbs { Verbs }
import ./access
import ./scenario { Scenario }
import ./sheet { Sheet }
import ./state { database }

pub fn add_routes(edit router: http.Router<Text>) {
  router.stream("GET /pipelines/:id/runs/:run_id/sheet.csv", download)
}

const rows_per_batch = 5000
const long_downloads = slots.Limit { name: "long downloads", max_per_key: 1 }

// A sheet can take 500 MB, so one of more than a batch is sent as it's made.
fn download(caller: SignedIn<Text>, edit out: http.Stream, request: Request, id: Str, run_id: Str) {
  run = access.run(database.state(), access.viewer_for(caller), id, run_id)
  file_name = "{run.name}.csv"
  if run.scenario.steps <= rows_per_batch {
    // Nothing limits how many of these a member asks for, so they mustn't hold up the core.
    return out.send(sheets.download(file_name, request.compute(() => whole_sheet(run.scenario))))
  }

  sent = slots.try_run(long_downloads, caller.id, () => {
    out.send_with(http.bytes(200, sheets.content_type, []).as_attachment(file_name), to => {
      var sheet = Sheet(run.scenario), batch = csv.Writer.for_people(',')
      sheet.write_header(edit batch)
      to.add("\u{feff}{batch.take_text()}")  // Excel needs this byte-order mark.
      while not sheet.is_complete() {
        if not tasks.yield_now() { fail error.unavailable("the download was canceled") }
        sheet.write_rows(edit batch, rows_per_batch)
        to.add_now(batch.take_text())
      }
    })
  })

  if sent is none {
    fail error.new(429, "wait for your other long download to end")
  }
}

fn whole_sheet(scenario: Scenario) -> csv.Writer {
  var sheet = Sheet(scenario), out = csv.Writer.for_people(',')
  sheet.write_header(edit out)
  sheet.write_rows(edit out, scenario.steps)
  out
}
