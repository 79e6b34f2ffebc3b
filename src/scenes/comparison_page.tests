// The comparison page, as the server sends it. comparison.tests checks the markup in more detail.
import server/scenarios { anonymous, set_disk_fault }
import /src/examples { stage_of, steady }
import /src/main { with_server }
import /src/scenario { Scenario, Stage }
import /src/sheet { read_columns }
import ./helpers {
  add_finished, add_pipeline, caption_of, delay_cells, expect_warnings, part_of, pipeline_json,
  run_with_stages, run_with_watermarks, sheet_of, sign_up, watermarks, when_finished,
}

test "the comparison page charts each queue in each run" with scenarios {
  with_server(() => {
    ann = sign_up("ann")
    id = add_pipeline(ann)
    _ = run_with_watermarks(ann, id, "tight", watermarks("store", high: 2, low: 1))
    _ = when_finished(ann, id)
    shown = ann.get("/pipelines/{id}/comparison")
    expect shown.body.count("<svg") == 4 and shown.contains("tight") and shown.contains("high 2")
  })
}

test "the page has each run's settings, delays and unfinished items" with scenarios {
  with_server(() => {
    ann = sign_up("ann")
    id = add_finished(ann, examples.ingest())
    _ = run_with_stages(ann, id, "faster", `{"stage":"store","service_rate":10}`)
    _ = when_finished(ann, id)
    page = ann.get("/pipelines/{id}/comparison").body
    expect delay_cells(page, "baseline") == "10 15 43 46 16 3"
    expect delay_cells(page, "faster").ends_with(" 22 24 16 3")
    expect part_of(page, "<tr><td>faster", "</tr>").contains("store: service rate from 6.5 to 10")

    expect caption_of(page, "store", "baseline").contains("Capacity 100, served at 6.5 a step")
    expect caption_of(page, "store", "faster").contains("Capacity 100, served at 10 a step")
  })
}

test "a run in which nothing finishes can't pass for a quick one" with scenarios {
  with_server(() => {
    ann = sign_up("ann")
    id = add_finished(ann, examples.one_burst())
    _ = run_with_stages(ann, id, "down", `{"stage":"parse","service_rate":0}`)
    _ = when_finished(ann, id)
    page = ann.get("/pipelines/{id}/comparison").body
    expect delay_cells(page, "baseline") == "3 3 7 7 0 –"
    expect delay_cells(page, "down") == "0 0 – – 6 9"
  })
}

test "the page shows the items that a fast stage holds in service" with scenarios {
  parse = stage_of("parse", 1000, capacity: 200, high: 160, low: 80)
  store = stage_of("store", 1, capacity: 100, high: 80, low: 30)
  with_server(() => {
    ann = sign_up("ann")
    id = add_finished(ann, Scenario { ..steady(2, [parse, store]), steps: 600 })
    _ = run_with_stages(ann, id, "slower", `{"stage":"parse","service_rate":10}`)
    shown = when_finished(ann, id)
    expect shown.int_at("runs.0.summary.finished") == 596
    expect shown.int_at("runs.0.summary.source.pauses.count") == 0
    expect shown.int_at("runs.1.summary.source.pauses.count") == 3
    expect_warnings(ann, id, 0, [])

    page = ann.get("/pipelines/{id}/comparison").body
    expect caption_of(page, "parse", "baseline").contains("Ended with 68 queued and 468 in service")
    expect caption_of(page, "store", "baseline").contains("Ended with 67 queued and 1 in service")
    expect caption_of(page, "parse", "slower").contains("Ended with 80 queued and 10 in service")
    expect caption_of(page, "store", "slower").contains("Ended with 43 queued and 1 in service")
    expect page.count("counts toward neither its capacity nor its watermarks") == 1
  })
}

test "the page explains a pause that began before step 1" with scenarios {
  parse = Stage { ..stage_of("parse", 8, capacity: 10, high: 8, low: 4), initial_depth: 8 }
  with_server(() => {
    ann = sign_up("ann")
    id = add_finished(ann, Scenario { ..steady(0, [parse]), steps: 4 })
    _ = run_with_stages(ann, id, "higher", `{"stage":"parse","high_watermark":9}`)
    shown = when_finished(ann, id)
    expect shown.json_at("runs.0.summary.source.pauses") == `{"count":1,"steps":0}`
    expect not read_columns(sheet_of(ann, shown, 0).body).words("source state").has("pauses")

    page = ann.get("/pipelines/{id}/comparison").body
    baseline = caption_of(page, "parse", "baseline")
    expect baseline.contains("Paused the source 1 time, for 0 steps.")
    expect baseline.contains("includes a pause that began before step 1, which has no")
    expect caption_of(page, "parse", "higher").ends_with("Never paused the source.")
  })
}

test "an open comparison page hears as a run is added, finished and deleted" with scenarios {
  with_server(() => {
    (ann, bo) = (sign_up("ann"), sign_up("bo"))
    id = add_pipeline(ann)
    _ = when_finished(ann, id)
    expect bo.get("/pipelines/{id}/events").status() == 404
    expect ann.get("/pipelines/{id}/comparison").contains("/live.js")
    expect anonymous().get("/live.js").contains("EventSource")

    live = ann.stream("/pipelines/{id}/events")
    expect live.read_for(2s).size == 1
    _ = ann.post("/pipelines", pipeline_json("another"))
    expect live.read_for(2s).is_empty()

    set_disk_fault(:slow(2s))  // This keeps the run waiting for long enough to see it.
    run_id = run_with_watermarks(ann, id, "tight", watermarks("store", 2, 1)).text_at("id")
    expect live.read_for(500ms).size == 1
    expect ann.get("/pipelines/{id}/comparison").contains("Simulating")
    expect live.read_for(10s).size == 1
    expect not ann.get("/pipelines/{id}/comparison").contains("Simulating")

    set_disk_fault(:ok)
    _ = ann.delete("/pipelines/{id}/runs/{run_id}")
    expect live.read_for(2s).size == 1
    _ = ann.delete("/pipelines/{id}")
    _ = live.wait_for_close(2s)
  })
}
