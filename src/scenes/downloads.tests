// Downloading a run's spreadsheet. sheet.tests checks what's in its rows.
import server/scenarios { TestClient, anonymous, wait }
import /src/examples { stage_of, steady }
import /src/main { with_server }
import /src/scenario { Scenario, Stage }
import ./helpers {
  add_pipeline, expected_sheet, pipeline_json, run_path, sheet_of, sign_up, when_finished,
}

// Adds a pipeline whose first stage is named like a formula, and returns the path of its sheet.
fn add_sheet(client: TestClient, steps: Int) -> Text {
  described = pipeline_json("ingest", Scenario { ..examples.slow_sink(), steps })
  "{run_path(client.post("/pipelines", described.replace("parse", "=1+1")), 0)}/sheet.csv"
}

test "a run downloads as a spreadsheet, in which no name runs as a formula" with scenarios {
  steps = each(1001, 5000, 5001)  // The last is sent in batches.
  with_server(() => {
    ann = sign_up("ann")
    sheet = ann.get(add_sheet(ann, steps))
    expect sheet.header("content-type") == "text/csv; charset=utf-8"
    expect sheet.header("content-disposition").contains("baseline.csv")
    expect sheet.body.starts_with("\u{feff}step,")

    lines = sheet.body.lines()
    expect lines.size == steps + 1 and lines[0].contains("'=1+1: queue")
    expect lines[4] == "4,2,pauses,14,6,3,pauses,4,1,running,0"
    expect lines[steps] == "{steps},0,running,16,0,0,running,0,0,running,16"
  })
}

test "a sheet that's sent in batches carries a busy pipeline across each seam" with scenarios {
  var busy = Scenario { ..examples.slow_sink(), steps: each(5001, 10_000, 10_001) }
  busy.arrivals.rate = 2.003
  busy.stages[1] = Stage { ..busy.stages[1], service_rate: 0.317 }

  with_server(() => {
    ann = sign_up("ann")
    shown = when_finished(ann, add_pipeline(ann, busy))
    body = sheet_of(ann, shown, 0).body
    expect body == expected_sheet(busy)

    // A batch has 5,000 rows, and the first of each has to know that the source was paused.
    lines = body.lines()
    for step in 5001..=busy.steps by 5000 { expect lines[step].split(',').get(2) == some("paused") }

    expect lines[busy.steps].ends_with(",{shown.int_at("runs.0.summary.finished")}")
  })
}

test "each member has one long download at a time" with scenarios {
  with_server(() => {
    (ann, bo) = (sign_up("ann"), sign_up("bo"))
    (anns, bos) = (add_sheet(ann, 10_001), add_sheet(bo, 10_001))

    // Ann begins a download, and doesn't read it.
    login = anonymous().post("/login", "name=ann&password=ann+password", :form)
    cookie = copy login.header("set-cookie").cut(';').0
    _ = scenarios.write(
      "stalled",
      "GET {anns} HTTP/1.1\r\nhost: localhost\r\ncookie: {cookie}\r\n\r\n",
      0s,
    )
    wait(1s)
    expect ann.get(anns).status() == 429 and bo.get(bos).status() == 200

    scenarios.close("stalled")
    wait(1s)
    expect ann.get(anns).status() == 200
  })
}

test "a stage's name is quoted in the sheet's header" with scenarios {
  stage = stage_of(`a,"b"`, 1, capacity: 10, high: 8, low: 4)
  with_server(() => {
    ann = sign_up("ann")
    id = add_pipeline(ann, Scenario { ..steady(1, [stage]), steps: 3 })
    body = sheet_of(ann, when_finished(ann, id), 0).body
    titles = `"a,""b"": queue","a,""b"": in service","a,""b"": state"`
    expect body.starts_with(
      "\u{feff}step,source backlog,source state,arrived,{titles},finished\r\n"
    )
    expect body.ends_with("\r\n3,0,running,3,1,1,running,1\r\n")
  })
}
