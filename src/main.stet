// A service that simulates backpressure in a pipeline of bounded queues. NOTES.md lists the rules
// that must always hold. This is what enforces them:
// - Bad watermarks and initial depths are refused: the `where` clauses on scenario.Stage.
// - Capacities, watermarks and the count of items: the claims in queue.stet and simulation.stet.
// - Service rates and arrivals: the claims in station.stet, source.stet and simulation.stet.
// - A run has its pipeline's stages and the settings that were asked for: the claims in
//   stage_changes.stet, and `State.rules`.
// - A run starts with its pipeline's items: the claims on `Simulation.new`, and `State.rules`. One
//   whose queues start empty is as it always was: pinned.tests and test/empty_queues.sh.
// - A sheet shows the run that was summarized: sheet.tests, and for old runs pinned.tests.
// - Each run gets its result, and an old one its delays: the sweeps in workers.stet. Neither ever
//   changes: `State.rules`.
// - A run is only accepted if there's memory for its result: `State.insert_run` and memory.stet.
//   Simulating it needs next to none: report.tests. test/full_memory.sh tries both.
// - A run warns of just the stages that it should: warnings.stet, for the replies and the page.
// - Delays count each item once, and are those that the sheet shows: the claims in delays.stet and
//   report.stet, and sheet.tests.
// - The page gives each run its own settings, and agrees with its sheet: comparison.tests.
// - A new name can be read: names.stet, and `State.rules`. Old ones still work: test/old_names.sh.
// - A member's idempotency keys are limited: `store_options`.
// - Members are kept apart: access.stet for reads, and `State.rules` for changes.
// - Members take turns at the workers: server/work_queue, and in the sweep turns.stet.

import cores
import settings
import system
import server/auth
import server/config
import server/http
import server/members
import server/private_rows
import server/saved_state
import server/work_queue
import ./access
import ./accounts
import ./memory
import ./pages
import ./pipelines
import ./runs
import ./state { database }
import ./workers { Simulations }

// A stored row can only be read for its owner.
claim never uses private_rows.read_as except [
  access.viewer_for,
  access.writer_for,
  access.worker_for,
]

fn add_routes(edit router: http.Router<Text>) {
  accounts.add_routes(edit router)
  pipelines.add_routes(edit router)
  runs.add_routes(edit router)
  pages.add_routes(edit router)
  workers.start(edit router)
  router.health("/healthz", () => true)
}

fn sign_in(request: http.SignInRequest) -> auth.SignIn<Text> {
  members.identify_caller(request, database.members())
}

const store_options = saved_state.Options {
  // A session is a cookie, since a browser has to open the pages and the spreadsheets.
  members: members.Options { token_transport: :cookie },

  // Each key keeps its reply in memory for a day, even if what it added has been deleted.
  max_idempotency_keys_per_caller: 5000,
}

// HOSTS lists the names that the server answers to, and DATA is the folder for its data.
fn main() {
  system.private_file_modes()  // so that this machine's other users can't read what it saves
  host = settings.host("HOST") else "127.0.0.1"
  port = settings.port("PORT") else 8080

  http_config = http.Config {
    max_body: 65_536,
    logged_params: ["id"],  // The log shows each write's :id, so it mustn't be a secret.
  }

  // Check the settings first, since opening the data may upgrade it, and that can't be undone.
  http_config.validate(host)
  memory.check_limit()
  with saved_state.Store = database.open(store_options),
      Simulations = work_queue.new(workers.queue_capacity) {
    // Up to four cores serve requests. They share what's provided above, and each has its own
    // copy of anything that's created inside this call.
    cores.each(config.core_count(port), _ => {
      http.serve(
        host,
        port,
        http_config,
        sign_in,
        pages.errors,
        add_routes,
        store: database.upkeep(),
      )
    })
  }
}
