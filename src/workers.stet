// Simulates runs in the background. Members take turns at the workers, so one member's long runs
// don't hold up another's.
import cores
import error
import tasks
import server/http
import server/private_rows { Private }
import server/rules
import server/saved_state { Operator }
import server/work_queue
import ./access
import ./report
import ./state { database, Run, RunKey }

const worker_count = 2
pub const queue_capacity = 10_000

pub locked port Simulations = work_queue.Queue<RunKey, ()>

pub fn start(edit router: http.Router<Text>) {
  database.background(edit router, operator => {
    tasks.each_index(
      worker_count,
      _ => work_queue.worker(Simulations, key => finish(operator, key)),
    )
  })
}

// Call this once the run has been saved.
pub fn submit(key: RunKey) { work_queue.add(Simulations, key) }

// Does nothing if the run is finished or gone, so it's safe to queue a run twice.
fn finish(operator: Operator, key: RunKey) {
  owner = access.worker_for(operator, key.0)
  run = access.waiting_run(database.state(), owner, key) else return
  found = cores.compute(() => report.simulate_to_end(run.scenario))
    else fail error.unavailable("the simulation was canceled")

  database.change(rules.no_caller(), (state, tx) => {
    tx.act_for(operator, key.0)
    unfinished = access.waiting_run(state, access.writer_for(tx), key) else return
    state.runs.put(key, Private(tx.user_id, Run { ..unfinished, report: found }))
  })
}
