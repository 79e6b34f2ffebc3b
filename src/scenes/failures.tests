// An accepted run gets its result after a crash or a full disk, and none is accepted without room.
import runtime
import tasks
import server/scenarios { TestClient, power_loss, set_disk_fault, start, wait }
import /src/examples
import /src/main { with_server }
import ./helpers { expected_summary, post_with_key, run_with_stages, sign_up, when_finished }

// This runs many times, each with a different fault inside `simulate`: a crash, a power loss, a
// full disk or a failed sync, at each write and sync in turn.
test "whatever fails, an accepted run gets its result and a retry doesn't add another"
    with scenarios {
  set_time_limit(5m)
  with_server(() => {
    members = [sign_up("ann"), sign_up("bo")]
    replies = simulate(() => {
      sent = tasks.map_index(2, i => post_with_key(members[i], i))
      wait(1s)
      sent
    })

    for i, reply in replies {
      id = post_with_key(members[i], i).text_at("id")
      if reply.end is :status(201) { expect reply.text_at("id") == id }
      expect members[i].get("/pipelines").int_at("pipelines.size") == 1
      finished = when_finished(members[i], id, limit: 1m)
      expect finished.json_at("runs.0.summary") == expected_summary(examples.slow_sink())
    }
  })
}

// A slow disk holds up the worker's save, so the run is still waiting when `interrupt` is called.
fn add_pipeline_and(client: TestClient, interrupt: fn()) -> Text {
  set_disk_fault(:slow(2s))
  id = post_with_key(client, 0).text_at("id")
  expect client.get("/pipelines/{id}").text_at("runs.0.status") == "waiting"
  interrupt()
  id
}

test "a run that was waiting at a power loss is finished after the restart" with scenarios {
  with_server(() => {
    ann = sign_up("ann")
    id = add_pipeline_and(ann, power_loss)
    set_disk_fault(:ok)
    start([])
    expect when_finished(ann, id).json_at("runs.0.summary")
      == expected_summary(examples.slow_sink())
  })
}

test "a result that couldn't be saved is made again, with no restart" with scenarios {
  with_server(() => {
    ann = sign_up("ann")
    set_disk_fault(:slow(2s))

    // The pipeline has been written when the disk fills up, and its result hasn't.
    (created, _) = tasks.all(
      () => post_with_key(ann, 0),
      () => {
        wait(1s)
        set_disk_fault(:full)
      },
    )

    id = created.text_at("id")
    wait(2m)
    expect ann.get("/pipelines/{id}").text_at("runs.0.status") == "waiting"

    set_disk_fault(:ok)
    finished = when_finished(ann, id, limit: 1m)
    expect finished.json_at("runs.0.summary") == expected_summary(examples.slow_sink())
  })
}

test "while memory is short, a new run gets 507 and saves nothing, but a repeat still works"
    with scenarios {
  with_server(() => {
    ann = sign_up("ann")
    first = post_with_key(ann, 0)
    id = first.text_at("id")
    before = when_finished(ann, id).body

    runtime.simulate_memory_shortage(true)
    for refused in [post_with_key(ann, 1), run_with_stages(ann, id, "more")] {
      expect refused.status() == 507 and refused.text_at("error") == "memory"
    }

    expect post_with_key(ann, 0).body == first.body
    expect ann.get("/pipelines/{id}").body == before and scenarios.stored_rows("runs").size == 1

    runtime.simulate_memory_shortage(false)
    expect post_with_key(ann, 1).status() == 201
  })
}
