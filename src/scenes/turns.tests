// Members take turns at the workers, even at the runs that a failure left behind.
import tasks
import server/scenarios {
  TestClient, becomes_true, checkpoint, kill, power_loss, set_disk_fault, start, wait,
}
import /src/main { with_server, with_unlucky_disk }
import ./helpers {
  pipeline_json, post_with_key, run_with_watermarks, sign_up, waiting_counts, when_finished,
}

// Gives each member a pipeline with this many runs still waiting, and returns the pipelines' ids.
// It leaves the disk slow, so that saving each result takes a while, as simulating a long run
// would.
fn add_waiting_runs(members: [TestClient], counts: [Int]) -> List<Text> {
  ids = members.map(member => post_with_key(member, 0).text_at("id"))
  wait(1s)
  set_disk_fault(:slow(1s))
  tasks.each_index(members.size, at => {
    tasks.each_index(counts[at], _ => {
      expect run_with_watermarks(members[at], ids[at], "more").status() == 201
    })
  })

  ids
}

test "after a restart, Bo's run doesn't wait behind all of Ann's" with scenarios {
  with_server(() => {
    (ann, bo) = (sign_up("ann"), sign_up("bo"))
    ids = add_waiting_runs([ann, bo], [12, 1])
    power_loss()
    expect waiting_counts(ids)[1] == 1

    start([])
    _ = when_finished(bo, ids[1], limit: 2m)
    expect waiting_counts(ids)[0] >= 10
  })
}

// At 3 s a save, Ann's runs take five of the sweep's intervals. Just one write fails. A full disk
// would fail the rest of her runs at once, and the sweep would then look again anyway.
test "a run that's left behind during the sweep doesn't wait for the backlog ahead of it"
    with scenarios {
  with_unlucky_disk(() => {
    (ann, bo) = (sign_up("ann"), sign_up("bo"))
    anns = add_waiting_runs([ann], [49])[0]
    power_loss()
    start([])
    set_disk_fault(:slow(3s))
    at_restart = waiting_counts([anns])[0]
    expect becomes_true(10s, () => waiting_counts([anns])[0] < at_restart)

    since = checkpoint()
    bos = bo.post("/pipelines", pipeline_json("unlucky")).text_at("id")
    expect becomes_true(10s, () => since.was_logged("can't be saved"))
    expect waiting_counts([bos]) == [1]

    _ = when_finished(bo, bos, limit: 5m)
    expect waiting_counts([anns])[0] >= 30
  })
}

type Mishap = killed | power_failed | disk_filled
type Backlog = Int where 2 <= it <= 7

test "however runs come to be left behind, members take turns at them" (
  backlogs: [Backlog; 3],
  mishap: Mishap,
) with scenarios {
  set_time_limit(2m)
  with_server(() => {
    members = [sign_up("ann"), sign_up("bo"), sign_up("cy")]
    ids = add_waiting_runs(members, backlogs)
    match mishap {
      :killed => kill()
      :power_failed => power_loss()
      :disk_filled => set_disk_fault(:full)
    }

    if mishap is :disk_filled {
      wait(10s)
      set_disk_fault(:slow(1s))
    }

    left_behind = waiting_counts(ids)
    expect left_behind.sum() > 0
    if mishap is not :disk_filled { start([]) }

    // Nobody gets two results ahead of a member who is still waiting.
    expect becomes_true(2m, () => {
      waiting = waiting_counts(ids)
      finished = List.filled_by(ids.size, at => left_behind[at] - waiting[at])
      for at, count in waiting {
        if count > 0 { expect finished.all(other => other <= finished[at] + 1) }
      }

      waiting.sum() == 0
    })
  })
}
