// Adding, listing and deleting pipelines and their runs, and which scenarios are refused.
import json
import tasks
import server/scenarios { Reply, TestClient, checkpoint, kill, start, wait }
import /src/examples
import /src/main { with_server }
import ./helpers {
  add_pipeline, expected_summary, pipeline_json, post_with_key, run_path, run_with_stages,
  run_with_watermarks, sign_up, watermarks, when_finished,
}

test "pipelines are listed, shown and deleted" with scenarios {
  with_server(() => {
    ann = sign_up("ann")
    id = add_pipeline(ann)
    _ = ann.post("/pipelines", pipeline_json("export"))
    expect ann.get("/pipelines").text_at("pipelines.1.name") == "export"
    expect ann.get("/pipelines/{id}").json_at("scenario") == json.encode(examples.slow_sink())

    expect ann.delete("/pipelines/{id}").status() == 204
    expect ann.get("/pipelines/{id}").status() == 404
    expect ann.delete("/pipelines/{id}").status() == 404
    expect ann.get("/pipelines").int_at("pipelines.size") == 1
  })
}

test "a new pipeline is simulated in the background, and the result is stored" with scenarios {
  with_server(() => {
    ann = sign_up("ann")
    created = ann.post("/pipelines", pipeline_json("ingest"))
    expect created.text_at("runs.0.status") == "waiting"

    id = created.text_at("id")
    finished = when_finished(ann, id)
    expect finished.text_at("runs.0.status") == "finished"
    expect finished.json_at("runs.0.summary") == expected_summary(examples.slow_sink())

    kill()
    start([])
    expect ann.get("/pipelines/{id}").body == finished.body
  })
}

test "pipelines and runs are listed in the order that they were added, whatever the clock does"
    with scenarios {
  set_back = each(0s, 1ms, 1h)
  with_server(() => {
    ann = sign_up("ann")
    id = ann.post("/pipelines", pipeline_json("p0")).text_at("id")
    for i in 1..=8 {
      scenarios.move_clock(0s - set_back)
      _ = ann.post("/pipelines", pipeline_json("p{i}"))
      _ = run_with_watermarks(ann, id, "r{i}")
    }

    (pipelines, runs) = (ann.get("/pipelines"), ann.get("/pipelines/{id}"))
    expect runs.text_at("runs.0.name") == "baseline"
    for i in 1..=8 {
      expect pipelines.text_at("pipelines.{i}.name") == "p{i}"
      expect runs.text_at("runs.{i}.name") == "r{i}"
    }
  })
}

// A Pick chooses a pipeline or a run, from those that there are.
type Pick = Int where 0 <= it <= 3
type Edit = add_pipeline | add_run(Pick) | delete_pipeline(Pick) | delete_run(Pick, Pick)
type Edits = List<Edit> where it.size <= 8
data Kept { id: Text, run_ids: List<Text> }

fn add_kept(client: TestClient, run_count: Int) -> Kept {
  created = client.post("/pipelines", pipeline_json("ingest"))
  var kept = Kept { id: created.text_at("id"), run_ids: [created.text_at("runs.0.id")] }
  for _ in 1..run_count { kept.add_run(client) }
  kept
}

fn Kept.add_run(edit self, client: TestClient) {
  @run_ids.push(run_with_watermarks(client, @id, "more").text_at("id"))
}

fn ids_in(reply: Reply, list: Str) -> List<Text> {
  List.filled_by(reply.int_at("{list}.size"), at => reply.text_at("{list}.{at}.id"))
}

test "a member keeps all that they've added and haven't deleted, and nothing else" (edits: Edits)
    with scenarios {
  set_time_limit(2m)
  with_server(() => {
    ann = sign_up("ann")
    var kept = List.filled_by(3, _ => add_kept(ann, run_count: 3))

    // A quick test draws few edits, so each begins by deleting from the middle of both lists.
    first: List<Edit> = [:delete_run(0, 1), :delete_pipeline(1)]
    for change in first + edits {
      match change {
        :add_run(pick) if not kept.is_empty() => kept[pick % kept.size].add_run(ann)
        :delete_pipeline(pick) if not kept.is_empty() => {
          expect ann.delete("/pipelines/{kept.remove(pick % kept.size).id}").status() == 204
        }
        :delete_run(pick, run_pick) if not kept.is_empty() => {
          edit pipeline = kept[pick % kept.size]
          if pipeline.run_ids.is_empty() { continue }
          run_id = pipeline.run_ids.remove(run_pick % pipeline.run_ids.size)
          expect ann.delete("/pipelines/{pipeline.id}/runs/{run_id}").status() == 204
        }
        else => kept.push(add_kept(ann, run_count: 1))
      }
    }

    expect ids_in(ann.get("/pipelines"), "pipelines") == kept.map(pipeline => pipeline.id)
    for pipeline in kept {
      expect ids_in(when_finished(ann, pipeline.id), "runs") == pipeline.run_ids
    }

    expect scenarios.stored_rows("runs").size == kept.sum(pipeline => pipeline.run_ids.size)
  })
}

test "a run that's added as its pipeline is deleted isn't left behind" with scenarios {
  with_server(() => {
    ann = sign_up("ann")
    id = add_pipeline(ann)
    (added, deleted) = simulate(
      only: [],
      () => tasks.all(
        () => run_with_watermarks(ann, id, "tight", watermarks("store", 2, 1)).status(),
        () => ann.delete("/pipelines/{id}").status(),
      ),
    )
    expect added is 201 | 404 and deleted == 204
    wait(1s)
    expect scenarios.stored_rows("runs").is_empty()
  })
}

test "a run that's deleted while it's simulated stays deleted" with scenarios {
  with_server(() => {
    ann = sign_up("ann")
    since = checkpoint()
    simulate(only: [], () => {
      id = post_with_key(ann, 0).text_at("id")
      expect ann.delete("/pipelines/{id}").status() == 204
      wait(1s)
    })

    expect scenarios.stored_rows("runs").is_empty() and not since.was_logged("rule")
  })
}

test "a bad scenario is refused, with the reason" with scenarios {
  with_server(() => {
    ann = sign_up("ann")
    for (good, bad, reason) in [
      (`"low_watermark":2`, `"low_watermark":4`, "must be below the high watermark"),
      (`"low_watermark":2`, `"low_watermark":5`, "must be below the high watermark"),
      (`"low_watermark":2`, `"low_watermark":0`, "must be at least 1"),
      (`"capacity":4`, `"capacity":3`, "can't be above the capacity"),
      (`"name":"store"`, `"name":"parse"`, "a name of its own"),
      (`"length":4`, `"length":4,"period":3`, "longer than its period"),
      (`"steps":40`, `"steps":0`, "steps"),
      (`"steps":40`, `"steps":1000001`, "steps"),
      (`"service_rate":1.000`, `"service_rate":-1`, "service_rate"),
      (`"service_rate":1.000`, `"service_rate":0.0001`, "service_rate"),
    ] {
      reply = ann.post("/pipelines", pipeline_json("ingest").replace(good, bad))
      expect reply.status() == 400 and reply.contains(reason)
    }

    expect scenarios.stored_rows("pipelines").is_empty()
  })
}

// A valid pipeline, unless one of these numbers is past its limit.
fn sized_json(stages: Int, bursts: Int, rate: Str, capacity: Int, name_size: Int) -> Text {
  stage = `"service_rate":1,"high_watermark":2,"low_watermark":1`
  all_stages = List.filled_by(stages, i => "\{\"name\":\"{i}\",\"capacity\":{capacity},{stage}}")
  all_bursts = List.filled(bursts, `{"start":1,"length":1,"extra_rate":1}`)
  arrivals = "\{\"rate\":{rate},\"bursts\":[{all_bursts.join(",")}]}"
  scenario = "\{\"steps\":1,\"arrivals\":{arrivals},\"stages\":[{all_stages.join(",")}]}"
  "\{\"name\":\"{"é".repeat(name_size)}\",\"scenario\":{scenario}}"
}

test "a scenario is accepted at each limit, and refused just past it" with scenarios {
  with_server(() => {
    ann = sign_up("ann")
    for (stages, bursts, rate, capacity, name_size, status) in [
      (20, 100, "1000000", 1_000_000_000, 80, 201),
      (1, 0, "0", 2, 1, 201),
      (21, 0, "0", 2, 1, 400),
      (0, 0, "0", 2, 1, 400),
      (1, 101, "0", 2, 1, 400),
      (1, 0, "1000000.001", 2, 1, 400),
      (1, 0, "0", 1_000_000_001, 1, 400),
      (1, 0, "0", 2, 81, 400),
      (1, 0, "0", 2, 0, 400),
    ] {
      described = sized_json(stages, bursts, rate, capacity, name_size)
      expect ann.post("/pipelines", described).status() == status
    }
  })
}

test "a pipeline still works once all of its runs are deleted" with scenarios {
  with_server(() => {
    ann = sign_up("ann")
    id = add_pipeline(ann, examples.ingest())
    _ = run_with_stages(ann, id, "baseline", `{"stage":"store","service_rate":10}`)
    before = when_finished(ann, id)
    for at in 0..2 { expect ann.delete(run_path(before, at)).status() == 204 }
    expect ann.get("/pipelines/{id}").json_at("runs") == "[]"

    page = ann.get("/pipelines/{id}/comparison")
    expect page.status() == 200 and not page.body.contains("<svg")
    expect page.contains("Queue of parse") and page.contains("Queue of store")

    _ = run_with_stages(ann, id, "again")
    after = when_finished(ann, id)
    expect after.json_at("runs.0.summary") == before.json_at("runs.0.summary")
    expect after.int_at("runs.0.summary.finished") == 3344
    expect after.int_at("runs.0.delays.end_to_end.p95") == 43
  })
}

test "a pipeline's 51st run and a member's 201st pipeline get 409, and aren't saved"
    with scenarios {
  set_time_limit(2m)
  with_server(() => {
    ann = sign_up("ann")
    id = add_pipeline(ann)
    for _ in 2..=50 { expect run_with_stages(ann, id, "more").status() == 201 }
    run = run_with_stages(ann, id, "more")
    expect run.status() == 409
    expect run.text_at("message") == "This pipeline has too many runs. Delete one first."

    for _ in 2..=200 { _ = add_pipeline(ann) }
    pipeline = ann.post("/pipelines", pipeline_json("more"))
    expect pipeline.status() == 409
    expect pipeline.text_at("message") == "You have too many pipelines. Delete one first."
    expect scenarios.stored_rows("pipelines").size == 200
    expect scenarios.stored_rows("runs").size == 50 + 199
  })
}
