// The ways to start the server in a scene, which is a test that runs it on a simulated network,
// disk and clock. The scenes are in scenes/, with a file for each topic.
import json
import server/private_rows { Private }
import server/scenarios { TestClient }
import server/verbs { Verbs }
import ./ids
import ./report { Report }
import ./scenario { Scenario }
import ./state { Pipeline, Run }
import ./scenes/unlucky_disk { UnluckyDisk, UnluckyWrites, WriteCounter }

pub fn with_server(scene: fn()) { scenarios.run(main, scene) }

// The server on a disk that fails just one write, as unlucky_disk.tests describes.
pub fn with_unlucky_disk(scene: fn()) { scenarios.run(main_on_unlucky_disk, scene) }

fn main_on_unlucky_disk() -> u8 {
  with UnluckyWrites = WriteCounter {} {
    with Disk = UnluckyDisk {} { main() }
  }
}

// The server as it was before there were delays. `start(["BUILD=new"])` upgrades it.
pub fn with_old_build(scene: fn()) { scenarios.run(either_build, settings: ["BUILD=old"], scene) }

// Has the old build store a pipeline with finished runs, and returns its id.
pub fn add_old(client: TestClient, scenario: Scenario, run_count: Int) -> Text {
  client.post("/old", json.encode(OldPipeline { scenario, run_count })).body
}

fn either_build() -> u8 {
  if Env.get("BUILD") != "old" { return main() }
  serve_old_build() catch _ { return 1 }
  0
}

// Stands in for that version. It has no workers, so nothing gets its delays.
fn serve_old_build() {
  with saved_state.Store = database.open(store_options) {
    http.serve("127.0.0.1", scenarios.port, http.Config {}, sign_in, pages.errors, router => {
      accounts.add_routes(edit router)
      router.write("POST /old", add_old_pipeline)
    }, store: database.upkeep())
  }
}

data OldPipeline is json.Json { scenario: Scenario, run_count: Int }

// Saves a pipeline whose runs are finished, as they were before there were delays.
fn add_old_pipeline(
  caller: http.SignedIn<Text>,
  request: http.Request,
  new: OldPipeline,
) -> http.Response {
  found = Report { ..report.simulate_to_end(new.scenario), delays: none }
  room = memory.room()
  database.write(request, caller, (state, tx) => {
    (viewer, id) = (access.writer_for(tx), ids.new(newest: none))
    pipeline = Pipeline { name: "old", scenario: new.scenario }
    state.pipelines.insert(viewer.pipeline_key(id), Private(tx.user_id, pipeline))
    for _ in 0..new.run_count {
      run = Run { name: "baseline", scenario: new.scenario, report: found }
      state.add_run(viewer, id, ids.new(access.newest_run_id(state, viewer, id)), run, room)
    }

    http.text(201, id)
  })
}
