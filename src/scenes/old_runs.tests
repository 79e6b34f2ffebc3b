// Runs that were stored before there were delays get them in the background.
import json
import tasks
import server/scenarios { TestClient, becomes_true, kill, power_loss, set_disk_fault, start, wait }
import /src/delays { Delays }
import /src/examples
import /src/main { add_old, with_old_build }
import /src/report { simulated_delays }
import ./helpers {
  delay_cells, expected_summary, post_with_key, sign_up, waiting_counts, when_finished,
}

// A slow disk makes saving each run's delays take a while, as simulating a long run would.
fn upgrade_slowly() {
  kill()
  set_disk_fault(:slow(1s))
  start(["BUILD=new"])
}

fn count_with_delays(client: TestClient, id: Str) -> Int {
  client.get("/pipelines/{id}").body.count(`"delays"`)
}

test "a stored run stays finished as it gets its delays, and an open page hears of them"
    with scenarios {
  with_old_build(() => {
    ann = sign_up("ann")
    id = add_old(ann, examples.ingest(), run_count: 3)
    upgrade_slowly()

    before = ann.get("/pipelines/{id}")
    expect before.text_at("runs.2.status") == "finished"
    expect not before.json_at("runs.2").contains("delays")
    expect ann.get("/pipelines/{id}/comparison").contains("Delays are being worked out")
    live = ann.stream("/pipelines/{id}/events")
    expect live.read_for(500ms).size == 1
    expect not live.read_for(10s).is_empty()

    page = ann.get("/pipelines/{id}/comparison").body
    expect not page.contains("worked out") and delay_cells(page, "baseline") == "10 15 43 46 16 3"
    added = ",\"delays\":{json.encode(simulated_delays(examples.ingest()))}"
    after = ann.get("/pipelines/{id}")
    expect after.body.count(added) == 3
    expect after.json_at("runs.2").replace(added, "") == before.json_at("runs.2")
  })
}

test "no new run waits for all of the stored ones, and members take turns at those" with scenarios {
  with_old_build(() => {
    members = [sign_up("ann"), sign_up("bo")]
    olds = [
      add_old(members[0], examples.slow_sink(), 30),
      add_old(members[1], examples.slow_sink(), 30),
    ]
    upgrade_slowly()

    ids = tasks.map_index(2, i => post_with_key(members[i], i).text_at("id"))
    for i, id in ids {
      expect when_finished(members[i], id, limit: 1m).contains("delays")
    }

    expect becomes_true(1m, () => count_with_delays(members[0], olds[0]) >= 3)
    for i, id in olds { expect 2 <= count_with_delays(members[i], id) <= 5 }
  })
}

test "a new run that a crash leaves behind doesn't wait for its owner's stored ones"
    with scenarios {
  with_old_build(() => {
    ann = sign_up("ann")
    old_id = add_old(ann, examples.slow_sink(), run_count: 30)
    upgrade_slowly()
    id = post_with_key(ann, 0).text_at("id")
    power_loss()
    expect waiting_counts([id]) == [1]

    start([])
    _ = when_finished(ann, id, limit: 2m)
    expect count_with_delays(ann, old_id) <= 8
    expect becomes_true(2m, () => count_with_delays(ann, old_id) == 30)
  })
}

test "whatever fails, each stored run gets its delays, and one that's deleted stays so"
    with scenarios {
  set_time_limit(5m)
  with_old_build(() => {
    ann = sign_up("ann")
    (kept, doomed) = (add_old(ann, examples.slow_sink(), 2), add_old(ann, examples.slow_sink(), 1))
    kill()
    deleted = simulate(() => {
      start(["BUILD=new"])
      reply = ann.delete("/pipelines/{doomed}")
      wait(1s)
      reply
    })

    expect becomes_true(2m, () => count_with_delays(ann, kept) == 2)
    for at in 0..2 {
      expect ann.get("/pipelines/{kept}").json_at("runs.{at}.delays")
        == json.encode(simulated_delays(examples.slow_sink()))
      expect ann.get("/pipelines/{kept}").json_at("runs.{at}.summary")
        == expected_summary(examples.slow_sink())
    }

    if deleted.end is :status(204) { expect scenarios.stored_rows("runs").size == 2 }
  })
}
