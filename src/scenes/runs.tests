// Trying other settings in a new run, by its `watermarks` or its `stages`.
import json
import server/scenarios
import /src/examples { stage_of }
import /src/main { with_server }
import /src/scenario { Rate, Scenario, Stage }
import ./helpers {
  add_finished, add_pipeline, expect_warnings, expected_sheet, expected_summary, run_with_stages,
  run_with_watermarks, sheet_of, sign_up, watermarks, when_finished,
}

test "other watermarks make another run, and leave the first alone" with scenarios {
  with_server(() => {
    ann = sign_up("ann")
    id = add_pipeline(ann)
    baseline = when_finished(ann, id).json_at("runs.0")
    created = run_with_watermarks(ann, id, "tight", watermarks("store", high: 2, low: 1))
    expect created.status() == 201
    expect when_finished(ann, id).json_at("runs.0") == baseline

    var tight = examples.slow_sink()
    tight.stages[1] = Stage { ..tight.stages[1], high_watermark: 2, low_watermark: 1 }
    path = "/pipelines/{id}/runs/{created.text_at("id")}"
    expect ann.get(path).json_at("scenario") == json.encode(tight)
    expect ann.get(path).json_at("summary") == expected_summary(tight)
    expect expected_summary(tight) != expected_summary(examples.slow_sink())

    expect ann.delete(path).status() == 204 and ann.get(path).status() == 404
    expect ann.get("/pipelines/{id}").json_at("runs") == "[{baseline}]"
  })
}

test "bad watermarks for another run are refused, with the reason" with scenarios {
  with_server(() => {
    ann = sign_up("ann")
    id = add_pipeline(ann)
    for (stage, high, low, reason) in [
      ("store", 3, 3, "must be below the high watermark"),
      ("store", 2, 3, "must be below the high watermark"),
      ("store", 3, 0, "must be at least 1"),
      ("store", 5, 1, "can't be above the capacity"),
      ("missing", 3, 1, "no stage with that name"),
    ] {
      reply = run_with_watermarks(ann, id, "bad", watermarks(stage, high, low))
      expect reply.status() == 400 and reply.contains(reason)
      expect reply.text_at("field") == "watermarks[0]"
    }

    expect ann.get("/pipelines/{id}").int_at("runs.size") == 1
  })
}

type Few = Int where 0 <= it <= 3
data Marks { low: Few, gap: Few }

// What one run asks for, for each stage of `slow_sink`.
data Ask { parse: Marks?, store: Marks?, is_reversed: Bool }
type Asks = List<Ask> where it.size <= 6

test "each run gets the watermarks that it asked for, or is refused" (asks: Asks) with scenarios {
  with_server(() => {
    ann = sign_up("ann")
    id = add_pipeline(ann)
    var accepted: List<Scenario> = [examples.slow_sink()]
    for ask in asks {
      var wanted = examples.slow_sink(), changes = List<Text>(), is_valid = true
      for at, asked in [ask.parse, ask.store] {
        marks = asked else continue
        (low, high) = (marks.low + 1, marks.low + 1 + marks.gap)
        changes.push(watermarks(wanted.stages[at].name, high, low))
        if low < high <= wanted.stages[at].capacity {
          wanted.stages[at] = Stage {
            ..wanted.stages[at],
            high_watermark: high,
            low_watermark: low,
          }
        } else {
          is_valid = false
        }
      }

      if ask.is_reversed { changes.reverse() }
      reply = run_with_watermarks(ann, id, "another", changes.join(","))
      expect reply.status() == if is_valid { 201 } else { 400 }
      if is_valid { accepted.push(wanted) }
    }

    shown = when_finished(ann, id)
    expect shown.json_at("scenario") == json.encode(examples.slow_sink())
    expect shown.int_at("runs.size") == accepted.size
    for at, scenario in accepted {
      expect shown.json_at("runs.{at}.scenario") == json.encode(scenario)
      expect shown.json_at("runs.{at}.summary") == expected_summary(scenario)
      expect sheet_of(ann, shown, at).body == expected_sheet(scenario)
    }
  })
}

test "a run may try another rate or capacity, and its warnings go by its own" with scenarios {
  with_server(() => {
    ann = sign_up("ann")
    id = add_finished(ann, examples.ingest())
    _ = run_with_stages(ann, id, "larger", `{"stage":"parse","capacity":400,"high_watermark":320}`)
    _ = run_with_stages(ann, id, "smaller", `{"stage":"store","capacity":80}`)
    _ = run_with_stages(ann, id, "at 41", `{"stage":"parse","service_rate":41}`)
    _ = run_with_stages(ann, id, "at 40", `{"stage":"parse","service_rate":40}`)
    _ = run_with_stages(ann, id, "same")

    shown = when_finished(ann, id)
    var larger = examples.ingest()
    larger.stages[0] = stage_of("parse", 15, capacity: 400, high: 320, low: 80)
    expect shown.json_at("runs.1.scenario") == json.encode(larger)
    expect shown.int_at("runs.1.summary.stages.0.peak_depth") == 250
    expect shown.int_at("runs.1.summary.source.pauses.count") == 0
    expect shown.int_at("runs.2.summary.stages.1.peak_depth") == 80
    expect_warnings(ann, id, 3, ["parse"])
    expect_warnings(ann, id, 4, [])
    expect shown.json_at("runs.5.scenario") == json.encode(examples.ingest())
    expect shown.json_at("runs.5.summary") == shown.json_at("runs.0.summary")
  })
}

test "a bad entry of stages is refused, with its place and the reason" with scenarios {
  with_server(() => {
    ann = sign_up("ann")
    id = add_finished(ann, examples.ingest())
    for (entries, field, reason) in [
      (`{"stage":"store","capacity":79}`, "stages[0]", "can't be above the capacity"),
      (`{"stage":"store","low_watermark":80}`, "stages[0]", "must be below the high watermark"),
      (`{"stage":"store","low_watermark":0}`, "stages[0]", "must be at least 1"),
      (`{"stage":"store","service_rate":1000001}`, "stages[0].service_rate", "1000000"),
      (`{"stage":"store","service_rate":0.0001}`, "stages[0].service_rate", "3 digits"),
      (`{"stage":"store","capacity":1000000001}`, "stages[0].capacity", "1000000000"),
      (`{"stage":"parse"},{"stage":"store","capacity":-1}`, "stages[1].capacity", "1000000000"),
      (`{"stage":"store","name":"sink"}`, "stages[0].name", "field"),
      (`{"stage":"store","capacity":90},{"stage":"store"}`, "stages[1]", "listed twice"),
      (`{"stage":"load","capacity":90}`, "stages[0]", "no stage with that name"),
    ] {
      reply = run_with_stages(ann, id, "bad", entries)
      expect reply.status() == 400 and reply.text_at("field") == field and reply.contains(reason)
    }

    expect ann.get("/pipelines/{id}").int_at("runs.size") == 1
  })
}

test "a run needs just one of the two lists, and watermarks can't give sizes" with scenarios {
  with_server(() => {
    ann = sign_up("ann")
    id = add_finished(ann, examples.ingest())
    for body in [
      `{"name":"both","stages":[],"watermarks":[]}`,
      `{"name":"neither"}`,
      `{"name":"neither","stages":null}`,
      `{"name":"half","watermarks":[{"stage":"store","high_watermark":60}]}`,
      `{"name":"more","watermarks":[{"stage":"store","high_watermark":60,"low_watermark":9,"capacity":90}]}`,
    ] {
      expect ann.post("/pipelines/{id}/runs", body).status() == 400
    }

    expect ann.get("/pipelines/{id}").int_at("runs.size") == 1
  })
}

// Settings near those of `slow_sink`'s stages, so that some fit and some don't.
type Setting = Int where 0 <= it <= 7
data Entry { is_store: Bool, rate: Setting?, capacity: Setting?, high: Setting?, low: Setting? }
type Entries = List<Entry> where it.size <= 3
type Tries = List<Entries> where it.size <= 6

fn Entry.as_json(self) -> Text {
  var entry = json.object().put("stage", if @is_store { "store" } else { "parse" })
  if @rate is some(rate) { entry = entry.put("service_rate", rate) }
  if @capacity is some(capacity) { entry = entry.put("capacity", capacity) }
  if @high is some(high) { entry = entry.put("high_watermark", high) }
  if @low is some(low) { entry = entry.put("low_watermark", low) }
  entry.finish()
}

// Returns none if a new pipeline with that stage would be refused as it's read.
fn Entry.model_on(self, stage: Stage) -> Stage? {
  described = json.object()
    .put("name", stage.name)
    .put("service_rate", @rate.map(rate => Rate.units(rate * 1000)) else stage.service_rate)
    .put("capacity", @capacity else stage.capacity)
    .put("high_watermark", @high else stage.high_watermark)
    .put("low_watermark", @low else stage.low_watermark)
  text = "\{\"steps\":1,\"arrivals\":\{\"rate\":0},\"stages\":[{described.finish()}]}"
  json.try_decode<Scenario>(text).map(read_back => copy read_back.stages[0])
}

test "each run is its pipeline with just the settings that it asked for, or is refused" (
  tries: Tries,
) with scenarios {
  set_time_limit(2m)
  with_server(() => {
    ann = sign_up("ann")
    id = add_finished(ann, examples.slow_sink())
    var accepted: List<Scenario> = [examples.slow_sink()]
    for entries in tries {
      var wanted = examples.slow_sink(), named = Set<Int>(), bad = List<Int>()
      for position, entry in entries {
        at = if entry.is_store { 1 } else { 0 }
        if not named.has(at) and entry.model_on(wanted.stages[at]) is some(stage) {
          wanted.stages[at] = stage
        } else {
          bad.push(position)
        }

        named.add(at)
      }

      reply = run_with_stages(ann, id, "another", entries.map(entry => entry.as_json()).join(","))
      if bad.first() is some(position) {
        expect reply.status() == 400 and reply.text_at("field") == "stages[{position}]"
      } else {
        expect reply.status() == 201
        accepted.push(wanted)
      }
    }

    shown = when_finished(ann, id)
    expect shown.json_at("scenario") == json.encode(examples.slow_sink())
    expect shown.int_at("runs.size") == accepted.size
    for at, scenario in accepted {
      expect shown.json_at("runs.{at}.scenario") == json.encode(scenario)
      expect shown.json_at("runs.{at}.summary") == expected_summary(scenario)
    }
  })
}

test "both replies have a finished run's delays, without the figures that it lacks" with scenarios {
  with_server(() => {
    ann = sign_up("ann")
    id = add_finished(ann, examples.one_burst())
    waiting = run_with_stages(ann, id, "down", `{"stage":"parse","service_rate":0}`)
    expect waiting.text_at("status") == "waiting" and not waiting.contains("delays")

    shown = when_finished(ann, id)
    expect shown.json_at("runs.0.delays.end_to_end")
      == `{"items":6,"mean":4.50,"p50":4,"p95":7,"p99":7,"max":7,"pending":0}`
    expect shown.json_at("runs.1.delays.at_source")
      == `{"items":4,"mean":0.00,"p50":0,"p95":0,"p99":0,"max":0,"pending":2,"oldest_pending":9}`
    expect shown.json_at("runs.1.delays.end_to_end") == `{"items":0,"pending":6,"oldest_pending":9}`
    expect ann.get("/pipelines/{id}/runs/{waiting.text_at("id")}").body == shown.json_at("runs.1")
  })
}

test "a list or a setting that's null counts as left out, and runs may share a name"
    with scenarios {
  body = `{"name":"baseline","watermarks":null,"stages":[{"stage":"store","capacity":null,"service_rate":10}]}`
  with_server(() => {
    ann = sign_up("ann")
    id = add_pipeline(ann, examples.ingest())
    expect ann.post("/pipelines/{id}/runs", body).status() == 201

    shown = when_finished(ann, id)
    expect shown.int_at("runs.size") == 2
    expect [0, 1].map(at => shown.text_at("runs.{at}.name")) == ["baseline", "baseline"]
    expect shown.int_at("runs.1.scenario.stages.1.capacity") == 100
    expect shown.int_at("runs.1.delays.end_to_end.p95") == 22
  })
}
