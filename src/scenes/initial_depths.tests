// Queues that start with items in them.
import json
import server/scenarios { Reply }
import /src/delays { both_figures, Delays }
import /src/examples { stage_of, starting_with, steady }
import /src/main { with_server }
import /src/scenario { Scenario, Stage }
import /src/sheet { read_columns }
import ./helpers {
  add_finished, add_pipeline, part_of, pipeline_json, run_with_stages, run_with_watermarks,
  sheet_of, sign_up, watermarks, when_finished,
}

// The delays of a run that's in a pipeline's reply.
fn shown_delays(pipeline: Reply, run_at: Int) -> Delays {
  json.decode<Delays>(pipeline.json_at("runs.{run_at}.delays"))
}

test "a queue starts with its items, which fall due and arrive in step 1" with scenarios {
  parse = Stage { ..stage_of("parse", 2, capacity: 10, high: 8, low: 4), initial_depth: 5 }
  with_server(() => {
    ann = sign_up("ann")
    id = add_finished(ann, Scenario { ..steady(0, [parse]), steps: 6 })
    _ = run_with_stages(ann, id, "down", `{"stage":"parse","service_rate":0}`)
    shown = when_finished(ann, id)

    baseline = read_columns(sheet_of(ann, shown, 0).body)
    expect baseline.numbers("parse: queue") == [3, 1, 0, 0, 0, 0]
    expect baseline.numbers("finished") == [0, 2, 4, 5, 5, 5]
    expect baseline.numbers("arrived") == List.filled(6, 5)
    expect shown.int_at("runs.0.summary.stages.0.peak_depth") == 3
    expect both_figures(shown_delays(shown, 0)) == ("5 0.00 0 0 0 0 0 -", "5 1.80 2 3 3 3 0 -")

    expect read_columns(sheet_of(ann, shown, 1).body).numbers("parse: queue") == List.filled(6, 5)
    expect shown.int_at("runs.1.summary.source.pauses.count") == 0
    expect both_figures(shown_delays(shown, 1)).1 == "0 - - - - - 5 5"
  })
}

test "each queue's items come on top of the arrivals" with scenarios {
  parse = stage_of("parse", 2, capacity: 10, high: 8, low: 4)
  store = stage_of("store", 1, capacity: 10, high: 8, low: 4)
  scenario = starting_with(Scenario { ..steady(1, [parse, store]), steps: 8 }, [3, 5])
  with_server(() => {
    ann = sign_up("ann")
    shown = when_finished(ann, add_pipeline(ann, scenario))
    columns = read_columns(sheet_of(ann, shown, 0).body)
    titles = ["arrived", "parse: queue", "parse: in service", "store: queue", "store: in service"]
    expect titles.map(title => columns.numbers(title)[0]) == [9, 2, 2, 4, 1]
    expect shown.int_at("runs.0.summary.arrived") == 16
    expect shown.int_at("runs.0.summary.finished") == 7
    for part in ["source", "stages.0", "stages.1"] {
      expect shown.int_at("runs.0.summary.{part}.pauses.count") == 0
    }

    expect both_figures(shown_delays(shown, 0)).1 == "7 4.00 4 7 7 7 9 7"
  })
}

test "every run starts with its pipeline's items, and the replies show them" with scenarios {
  with_server(() => {
    ann = sign_up("ann")
    id = add_finished(ann, starting_with(examples.ingest(), [150, 50]))
    _ = run_with_stages(ann, id, "faster", `{"stage":"store","service_rate":10}`)
    _ = run_with_watermarks(ann, id, "narrow", watermarks("store", high: 40, low: 20))
    shown = when_finished(ann, id)
    for path in ["scenario", "runs.0.scenario", "runs.1.scenario", "runs.2.scenario"] {
      expect [0, 1].map(at => shown.int_at("{path}.stages.{at}.initial_depth")) == [150, 50]
    }

    expect shown.int_at("runs.0.summary.arrived") == 3560
    expect shown.int_at("runs.0.summary.finished") == 3544
    expect shown.int_at("runs.0.summary.source.peak_backlog") == 216
    expect both_figures(shown_delays(shown, 0))
      == ("3560 3.21 0 20 33 34 0 -", "3544 24.36 24 53 60 63 16 3")

    faster = read_columns(sheet_of(ann, shown, 1).body)
    expect faster.numbers("parse: queue")[0] == 139 and faster.numbers("store: queue")[0] == 40
    expect both_figures(shown_delays(shown, 1)).1 == "3544 9.15 5 22 24 24 16 3"

    // Store's 50 items are above this run's own high watermark, so parse starts paused.
    narrow = read_columns(sheet_of(ann, shown, 2).body)
    expect narrow.words("parse: state")[0] == "paused" and narrow.numbers("parse: queue")[0] == 154
  })
}

test "the page says what each queue starts with, and no row calls that a change" with scenarios {
  with_server(() => {
    ann = sign_up("ann")
    id = add_finished(ann, starting_with(examples.ingest(), [150, 50]))
    _ = run_with_stages(ann, id, "faster", `{"stage":"store","service_rate":10}`)
    _ = when_finished(ann, id)
    page = ann.get("/pipelines/{id}/comparison").body
    expect part_of(page, "<h2>Queue of parse</h2>", "</p>").contains("starts with 150 items")
    expect part_of(page, "<h2>Queue of store</h2>", "</p>").contains("starts with 50 items")
    expect part_of(page, "<td>faster</td><td class='changes'>", "</td>")
      == "<div>store: service rate from 6.5 to 10</div>"
  })
}

test "an initial depth has to be a whole number from 0 to the capacity" with scenarios {
  with_server(() => {
    ann = sign_up("ann")
    for (depth, status) in [
      ("-1", 400),
      ("2.5", 400),
      (`"ten"`, 400),
      (`"3"`, 400),
      ("null", 400),
      ("5", 400),
      ("0", 201),
      ("4", 201),
    ] {
      given = "\"capacity\":4,\"initial_depth\":{depth}"
      reply = ann.post("/pipelines", pipeline_json("ingest").replace(`"capacity":4`, given))
      expect reply.status() == status
      if status == 400 {
        expect reply.text_at("field").starts_with("scenario.stages[1]")
      }
    }

    expect ann.get("/pipelines").int_at("pipelines.size") == 2
  })
}

test "a run can't give an initial depth, or a capacity that's below one" with scenarios {
  with_server(() => {
    ann = sign_up("ann")
    id = add_finished(ann, starting_with(examples.ingest(), [150, 50]))
    for (entries, field) in [
      (`{"stage":"store","initial_depth":10}`, "stages[0].initial_depth"),
      (`{"stage":"store","initial_depth":50}`, "stages[0].initial_depth"),
      (`{"stage":"parse"},{"stage":"store","capacity":49,"high_watermark":40}`, "stages[1]"),
    ] {
      reply = run_with_stages(ann, id, "bad", entries)
      expect reply.status() == 400 and reply.text_at("field") == field
    }

    marks = `{"stage":"store","high_watermark":60,"low_watermark":9,"initial_depth":10}`
    expect run_with_watermarks(ann, id, "bad", marks).status() == 400
    expect ann.get("/pipelines/{id}").int_at("runs.size") == 1

    just_fits = `{"stage":"store","capacity":50,"high_watermark":40}`
    expect run_with_stages(ann, id, "full", just_fits).status() == 201
  })
}
