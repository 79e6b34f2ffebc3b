// These tests run the real server on a simulated network, disk and clock.
import json
import tasks
import server/private_rows { Private }
import server/scenarios {
  TestClient, becomes_true, checkpoint, kill, power_loss, set_disk_fault, start, wait,
}
import server/verbs { Verbs }
import ./examples
import ./report { simulated_delays, Report }
import ./scenario { Scenario }
import ./state { Pipeline, Run }
import ./scenes/helpers {
  delay_cells, expected_summary, pipeline_json, post_with_key, run_with_watermarks, sign_up,
  waiting_counts, when_finished,
}
import ./unlucky_disk { UnluckyDisk, UnluckyWrites, WriteCounter }

pub fn with_server(scene: fn()) { scenarios.run(main, scene) }

// Gives each member a pipeline with this many runs still waiting, and returns the pipelines' ids.
// It leaves the disk slow, so that saving each result takes a while, as simulating a long run
// would.
fn add_waiting_runs(members: [TestClient], counts: [Int]) -> List<Text> {
  ids = members.map(member => post_with_key(member, 0).text_at("id"))
  wait(1s)
  set_disk_fault(:slow(1s))
  tasks.each_index(members.size, at => {
    tasks.each_index(counts[at], _ => {
      expect run_with_watermarks(members[at], ids[at], "more").status() == 201
    })
  })

  ids
}

test "after a restart, Bo's run doesn't wait behind all of Ann's" with scenarios {
  with_server(() => {
    (ann, bo) = (sign_up("ann"), sign_up("bo"))
    ids = add_waiting_runs([ann, bo], [12, 1])
    power_loss()
    expect waiting_counts(ids)[1] == 1

    start([])
    _ = when_finished(bo, ids[1], limit: 2m)
    expect waiting_counts(ids)[0] >= 10
  })
}

fn main_on_unlucky_disk() -> u8 {
  with UnluckyWrites = WriteCounter {} {
    with Disk = UnluckyDisk {} { main() }
  }
}

// At 3 s a save, Ann's runs take five of the sweep's intervals. Just one write fails. A full disk
// would fail the rest of her runs at once, and the sweep would then look again anyway.
test "a run that's left behind during the sweep doesn't wait for the backlog ahead of it"
    with scenarios {
  scenarios.run(main_on_unlucky_disk, () => {
    (ann, bo) = (sign_up("ann"), sign_up("bo"))
    anns = add_waiting_runs([ann], [49])[0]
    power_loss()
    start([])
    set_disk_fault(:slow(3s))
    at_restart = waiting_counts([anns])[0]
    expect becomes_true(10s, () => waiting_counts([anns])[0] < at_restart)

    since = checkpoint()
    bos = bo.post("/pipelines", pipeline_json("unlucky")).text_at("id")
    expect becomes_true(10s, () => since.was_logged("can't be saved"))
    expect waiting_counts([bos]) == [1]

    _ = when_finished(bo, bos, limit: 5m)
    expect waiting_counts([anns])[0] >= 30
  })
}

type Mishap = killed | power_failed | disk_filled
type Backlog = Int where 2 <= it <= 7

test "however runs come to be left behind, members take turns at them" (
  backlogs: [Backlog; 3],
  mishap: Mishap,
) with scenarios {
  set_time_limit(2m)
  with_server(() => {
    members = [sign_up("ann"), sign_up("bo"), sign_up("cy")]
    ids = add_waiting_runs(members, backlogs)
    match mishap {
      :killed => kill()
      :power_failed => power_loss()
      :disk_filled => set_disk_fault(:full)
    }

    if mishap is :disk_filled {
      wait(10s)
      set_disk_fault(:slow(1s))
    }

    left_behind = waiting_counts(ids)
    expect left_behind.sum() > 0
    if mishap is not :disk_filled { start([]) }

    // Nobody gets two results ahead of a member who is still waiting.
    expect becomes_true(2m, () => {
      waiting = waiting_counts(ids)
      finished = List.filled_by(ids.size, at => left_behind[at] - waiting[at])
      for at, count in waiting {
        if count > 0 { expect finished.all(other => other <= finished[at] + 1) }
      }

      waiting.sum() == 0
    })
  })
}

data OldPipeline is json.Json { scenario: Scenario, run_count: Int }

// Saves a pipeline whose runs are finished, as they were before there were delays.
fn add_old_pipeline(
  caller: http.SignedIn<Text>,
  request: http.Request,
  new: OldPipeline,
) -> http.Response {
  found = Report { ..report.simulate_to_end(new.scenario), delays: none }
  room = memory.room()
  database.write(request, caller, (state, tx) => {
    (viewer, id) = (access.writer_for(tx), runs.new_id(newest: none))
    pipeline = Pipeline { name: "old", scenario: new.scenario }
    state.pipelines.insert(viewer.pipeline_key(id), Private(tx.user_id, pipeline))
    for _ in 0..new.run_count {
      run = Run { name: "baseline", scenario: new.scenario, report: found }
      state.add_run(viewer, id, runs.new_id(access.newest_run_id(state, viewer, id)), run, room)
    }

    http.text(201, id)
  })
}

// Stands in for the last version. It has no workers, so nothing gets its delays.
fn serve_old_build() {
  with saved_state.Store = database.open(store_options) {
    http.serve("127.0.0.1", scenarios.port, http.Config {}, sign_in, pages.errors, router => {
      accounts.add_routes(edit router)
      router.write("POST /old", add_old_pipeline)
    }, store: database.upkeep())
  }
}

fn either_build() -> u8 {
  if Env.get("BUILD") != "old" { return main() }
  serve_old_build() catch _ { return 1 }
  0
}

fn with_old_build(scene: fn()) { scenarios.run(either_build, settings: ["BUILD=old"], scene) }

// Returns the pipeline's id.
fn add_old(client: TestClient, scenario: Scenario, run_count: Int) -> Text {
  client.post("/old", json.encode(OldPipeline { scenario, run_count })).body
}

// A slow disk makes saving each run's delays take a while, as simulating a long run would.
fn upgrade_slowly() {
  kill()
  set_disk_fault(:slow(1s))
  start(["BUILD=new"])
}

fn count_with_delays(client: TestClient, id: Str) -> Int {
  client.get("/pipelines/{id}").body.count(`"delays"`)
}

test "a stored run stays finished as it gets its delays, and an open page hears of them"
    with scenarios {
  with_old_build(() => {
    ann = sign_up("ann")
    id = add_old(ann, examples.ingest(), run_count: 3)
    upgrade_slowly()

    before = ann.get("/pipelines/{id}")
    expect before.text_at("runs.2.status") == "finished"
    expect not before.json_at("runs.2").contains("delays")
    expect ann.get("/pipelines/{id}/comparison").contains("Delays are being worked out")
    live = ann.stream("/pipelines/{id}/events")
    expect live.read_for(500ms).size == 1
    expect not live.read_for(10s).is_empty()

    page = ann.get("/pipelines/{id}/comparison").body
    expect not page.contains("worked out") and delay_cells(page, "baseline") == "10 15 43 46 16 3"
    added = ",\"delays\":{json.encode(simulated_delays(examples.ingest()))}"
    after = ann.get("/pipelines/{id}")
    expect after.body.count(added) == 3
    expect after.json_at("runs.2").replace(added, "") == before.json_at("runs.2")
  })
}

test "no new run waits for all of the stored ones, and members take turns at those" with scenarios {
  with_old_build(() => {
    members = [sign_up("ann"), sign_up("bo")]
    olds = [
      add_old(members[0], examples.slow_sink(), 30),
      add_old(members[1], examples.slow_sink(), 30),
    ]
    upgrade_slowly()

    ids = tasks.map_index(2, i => post_with_key(members[i], i).text_at("id"))
    for i, id in ids {
      expect when_finished(members[i], id, limit: 1m).contains("delays")
    }

    expect becomes_true(1m, () => count_with_delays(members[0], olds[0]) >= 3)
    for i, id in olds { expect 2 <= count_with_delays(members[i], id) <= 5 }
  })
}

test "a new run that a crash leaves behind doesn't wait for its owner's stored ones"
    with scenarios {
  with_old_build(() => {
    ann = sign_up("ann")
    old_id = add_old(ann, examples.slow_sink(), run_count: 30)
    upgrade_slowly()
    id = post_with_key(ann, 0).text_at("id")
    power_loss()
    expect waiting_counts([id]) == [1]

    start([])
    _ = when_finished(ann, id, limit: 2m)
    expect count_with_delays(ann, old_id) <= 8
    expect becomes_true(2m, () => count_with_delays(ann, old_id) == 30)
  })
}

test "whatever fails, each stored run gets its delays, and one that's deleted stays so"
    with scenarios {
  set_time_limit(5m)
  with_old_build(() => {
    ann = sign_up("ann")
    (kept, doomed) = (add_old(ann, examples.slow_sink(), 2), add_old(ann, examples.slow_sink(), 1))
    kill()
    deleted = simulate(() => {
      start(["BUILD=new"])
      reply = ann.delete("/pipelines/{doomed}")
      wait(1s)
      reply
    })

    expect becomes_true(2m, () => count_with_delays(ann, kept) == 2)
    for at in 0..2 {
      expect ann.get("/pipelines/{kept}").json_at("runs.{at}.delays")
        == json.encode(simulated_delays(examples.slow_sink()))
      expect ann.get("/pipelines/{kept}").json_at("runs.{at}.summary")
        == expected_summary(examples.slow_sink())
    }

    if deleted.end is :status(204) { expect scenarios.stored_rows("runs").size == 2 }
  })
}
