// No member can see or change another's pipelines and runs.
import server/access_test { Customer }
import server/request_search
import server/scenarios { TestClient, anonymous, as_user, becomes_true }
import server/two_worlds
import /src/examples { starting_with }
import /src/main { with_server }
import ./helpers {
  pipeline_json, run_with_stages, run_with_watermarks, sign_up, watermarks, when_finished,
}

fn log_in(name: Str) -> TestClient {
  as_user(name)
    .with_login(anonymous().post("/login", "name={name}&password={name}+password", :form))
}

// The next tests find each route by themselves. If one of them can't make a request work,
// send that route one here.
fn set_up_customer(name: Str) -> Customer {
  (owner, spare) = (sign_up(name), log_in(name))
  described = pipeline_json(name, starting_with(examples.slow_sink(), [1, 2]))
  id = owner.post("/pipelines", described.replace("parse", name)).text_at("id")
  _ = run_with_watermarks(owner, id, name, watermarks("store", 2, 1))
  _ = run_with_stages(
    owner,
    id,
    name,
    `{"stage":"store","service_rate":2,"capacity":9,"high_watermark":8,"low_watermark":3}`,
  )

  Customer { people: [owner], leavers: [(spare, spare.new_request("POST", "/logout", ""))] }
}

test "each route keeps customers apart" with scenarios {
  set_time_limit(5m)
  access_test.run(with_server, set_up_customer, [:shared("/live.js")])  // It holds no data.
}

test "no sequence of requests breaks a rule" (seed: request_search.Seed) with scenarios {
  request_search.run(with_server, seed, set_up_customer)
}

test "nobody else can tell that Ann has a pipeline" with scenarios {
  set_time_limit(2m)
  two_worlds.run(with_server, worlds => {
    (ann, bo) = (set_up_customer("ann").people[0], set_up_customer("bo").people[0])
    _ = worlds.secretly(
      owner: ann,
      outsiders: [bo, anonymous()],
      () => ann.post("/pipelines", pipeline_json("secret")),
    )
  })
}

test "nobody else can tell that Ann has added a run to a pipeline" with scenarios {
  set_time_limit(2m)
  two_worlds.run(with_server, worlds => {
    (ann, bo) = (set_up_customer("ann").people[0], set_up_customer("bo").people[0])
    id = ann.get("/pipelines").text_at("pipelines.0.id")
    _ = worlds.secretly(
      owner: ann,
      outsiders: [bo, anonymous()],
      () => run_with_watermarks(ann, id, "secret", watermarks("store", 3, 1)),
    )
  })
}

test "deleting an account deletes its pipelines and runs, and nobody else's" with scenarios {
  with_server(() => {
    (ann, bo) = (set_up_customer("ann").people[0], set_up_customer("bo").people[0])
    id = bo.get("/pipelines").text_at("pipelines.0.id")
    before = when_finished(bo, id).body

    expect ann.delete("/me").status() == 204
    expect becomes_true(1m, () => scenarios.stored_rows("pipelines").size == 1)
    expect scenarios.stored_rows("runs").size == 3
    expect bo.get("/pipelines/{id}").body == before
  })
}
