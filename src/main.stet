// A service that simulates backpressure in a pipeline of bounded queues. NOTES.md lists the rules
// that must always hold. This is what enforces each:
//  1. Capacity: the claims in queue.stet and simulation.stet.
//  2. Pauses: the same.
//  3. Valid stages: the `where` clauses on scenario.Stage, and the claims in stage_changes.stet.
//  4. No lost items: the claims in source.stet and simulation.stet.
//  5. Rates: the claims in station.stet and simulation.stet.
//  6. A run's settings: the claims in stage_changes.stet and on `Simulation.new`, and
//     `State.rules`.
//  7. Results: the sweeps in workers.stet, `State.insert_run` with memory.stet, and `State.rules`.
//     Simulating needs next to no memory: report.tests. test/full_memory.sh fills a real server.
//  8. Stored runs: `State.rules`, pinned.tests and test/upgrade_*.sh. A sweep in workers.stet adds
//     the delays.
//  9. Agreement: the claims in histogram.stet, delays.stet and report.stet. sheet.tests and
//     comparison.tests compare the rest with the spreadsheet.
// 10. Warnings: warnings.stet, for both the replies and the page.
// 11. Turns: server/work_queue, and in the sweeps turns.stet.
// 12. Privacy: access.stet for reads, and `State.rules` for changes.
// 13. Names: names.stet, and `State.rules`.
// 14. Idempotency keys: `store_options`.

import cores
import settings
import system
import server/auth
import server/config
import server/http
import server/members
import server/private_rows
import server/saved_state
import server/work_queue
import ./access
import ./accounts
import ./downloads
import ./memory
import ./pages
import ./pipelines
import ./runs
import ./state { database }
import ./workers { Simulations }

// A stored row can only be read for its owner.
claim never uses private_rows.read_as except [
  access.viewer_for,
  access.writer_for,
  access.worker_for,
]

fn add_routes(edit router: http.Router<Text>) {
  accounts.add_routes(edit router)
  pipelines.add_routes(edit router)
  runs.add_routes(edit router)
  downloads.add_routes(edit router)
  pages.add_routes(edit router)
  workers.start(edit router)
  router.health("/healthz", () => true)
}

fn sign_in(request: http.SignInRequest) -> auth.SignIn<Text> {
  members.identify_caller(request, database.members())
}

const store_options = saved_state.Options {
  // A session is a cookie, since a browser has to open the pages and the spreadsheets.
  members: members.Options { token_transport: :cookie },

  // Each key keeps its reply in memory for a day, even if what it added has been deleted.
  max_idempotency_keys_per_caller: 5000,
}

// HOSTS lists the names that the server answers to, and DATA is the folder for its data.
fn main() {
  system.private_file_modes()  // so that this machine's other users can't read what it saves
  host = settings.host("HOST") else "127.0.0.1"
  port = settings.port("PORT") else 8080

  http_config = http.Config {
    max_body: 65_536,
    logged_params: ["id"],  // The log shows each write's :id, so it mustn't be a secret.
  }

  // Check the settings first, since opening the data may upgrade it, and that can't be undone.
  http_config.validate(host)
  memory.check_limit()
  with saved_state.Store = database.open(store_options),
      Simulations = work_queue.new(workers.queue_capacity) {
    // Up to four cores serve requests. They share what's provided above, and each has its own
    // copy of anything that's created inside this call.
    cores.each(config.core_count(port), _ => {
      http.serve(
        host,
        port,
        http_config,
        sign_in,
        pages.errors,
        add_routes,
        store: database.upkeep(),
      )
    })
  }
}
