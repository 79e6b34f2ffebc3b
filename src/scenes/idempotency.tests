// Repeating a request with an idempotency key, and the limit on those keys.
import json
import tasks
import server/scenarios { day, kill, start, wait }
import /src/examples
import /src/main { with_server }
import ./helpers { pipeline_json, post_with_key, run_with_watermarks, sign_up, when_finished }

test "a pipeline is saved once for each idempotency key, even across a crash" with scenarios {
  with_server(() => {
    ann = sign_up("ann").with_header("idempotency-key", "k")
    first = ann.post("/pipelines", pipeline_json("ingest"))
    expect first.status() == 201
    expect first.json_at("scenario") == json.encode(examples.slow_sink())

    kill()
    start([])
    expect ann.post("/pipelines", pipeline_json("ingest")).text_at("id") == first.text_at("id")
    expect scenarios.stored_rows("pipelines").size == 1
  })
}

test "a member has at most 5,000 idempotency keys in a day" with scenarios {
  set_time_limit(5m)
  with_server(() => {
    (ann, bo) = (sign_up("ann"), sign_up("bo"))
    first = post_with_key(ann, 0)
    expect ann.delete("/pipelines/{first.text_at("id")}").status() == 204
    for i in 1..4999 {
      expect ann.delete("/pipelines/{post_with_key(ann, i).text_at("id")}").status() == 204
    }

    // Three requests race for the last key.
    racing = tasks.map_index(3, i => post_with_key(ann, 4999 + i).status())
    expect racing.sorted() == [201, 429, 429]
    last_id = ann.get("/pipelines").text_at("pipelines.0.id")
    expect ann.delete("/pipelines/{last_id}").status() == 204

    expect post_with_key(ann, 6000).status() == 429
    kill()
    start([])
    expect post_with_key(ann, 6000).status() == 429
    expect ann.get("/pipelines").int_at("pipelines.size") == 0

    repeated = post_with_key(ann, 0)
    expect repeated.status() == 201 and repeated.body == first.body
    expect post_with_key(bo, 6000).status() == 201
    without_key = ann.post("/pipelines", pipeline_json("ingest"))
    expect without_key.status() == 201

    // The other writes share the limit.
    path = "/pipelines/{without_key.text_at("id")}"
    before = when_finished(ann, without_key.text_at("id")).body
    keyed = ann.with_header("idempotency-key", "another")
    expect run_with_watermarks(keyed, without_key.text_at("id"), "more").status() == 429
    expect keyed.delete("{path}/runs/{without_key.text_at("runs.0.id")}").status() == 429
    expect keyed.delete(path).status() == 429
    expect ann.get(path).body == before

    wait(day - 1h)
    expect post_with_key(ann, 6000).status() == 429
    wait(2h)
    expect post_with_key(ann, 6000).status() == 201
  })
}
