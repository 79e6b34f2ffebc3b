// Simulates runs in the background. Members take turns at the workers, so one member's long runs
// don't hold up another's.
//
// The queue is only in memory. The store is what says that a run is waiting, and a sweep of it
// finds the runs that the queue lost in a restart, had no room for, or couldn't save. Another
// sweep finds the runs that were stored before there were delays, and has them simulated again.
import cores
import error
import logging
import tasks
import server/http
import server/rules
import server/saved_state { Operator }
import server/work_queue
import ./access
import ./memory
import ./report
import ./state { database, Run, RunKey, State }
import ./turns { Turns }

const worker_count = 2
const sweep_interval = 30s
pub const queue_capacity = 10_000

pub locked port Simulations = work_queue.Queue<RunKey, ()>

pub fn start(edit router: http.Router<Text>) {
  database.background(edit router, operator => {
    tasks.each_index(
      worker_count,
      _ => work_queue.worker(Simulations, key => finish(operator, key)),
    )
  })

  // In a single sweep, a new run that was left behind would wait for all of its owner's old ones.
  router.background(() => sweep(state => state.waiting_runs()))
  router.background(() => sweep(state => state.runs_without_delays()))
}

// Call this once the run has been saved. A full queue only delays it, so that isn't a failure.
pub fn submit(key: RunKey) {
  work_queue.add(Simulations, key) catch e {
    logging.warn("a run is left for the next sweep", [("reason", "{e}")])
  }
}

// Queues one run at a time, so that it neither fills the queue nor takes more than one worker. The
// queue can't tell whose these are, so the sweep gives members their turns itself.
fn sweep(find: fn(State) -> List<RunKey>) {
  var turns = Turns()
  loop {
    // It looks again before it has been through a long backlog, or that would hold up newer finds.
    turns.refill(find(database.state()))
    next_look = Clock.monotonic() + sweep_interval
    while not turns.is_empty() and Clock.monotonic() < next_look {
      for key in turns.take_round() {
        work_queue.call(Simulations, key) catch e {
          if tasks.is_canceled() { return }
          logging.warn("a run is left for the next sweep", [("run", "{key.2}"), ("reason", "{e}")])
        }
      }
    }

    if tasks.sleep(max(next_look - Clock.monotonic(), 0s)) is not :woke { return }
  }
}

// Does nothing if the run is complete or gone, so it's safe to queue a run twice.
fn finish(operator: Operator, key: RunKey) {
  (owner, pipeline_id, run_id) = key
  run = access.incomplete_run(database.state(), access.worker_for(operator, owner), key) else return

  focus = memory.focus_for(worker_count)
  found = cores.compute(() => report.simulate_to_end(run.scenario, focus))
    else fail error.unavailable("the simulation was canceled")

  database.change(rules.no_caller(), (state, tx) => {
    tx.act_for(operator, owner)
    state.finish_run(access.writer_for(tx), pipeline_id, run_id, found)
  })
}
