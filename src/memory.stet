// Keeps enough of the server's memory free for every run that's accepted to get its result.
//
// The store refuses more data once 75% of the memory limit is in use, and the runtime then stops
// any task that takes more than about a hundredth of it.
import error
import runtime
import settings
import server/config
import ./histogram { wide_focus_bytes, Focus }
import ./report { max_chart_points }
import ./scenario { max_stages }

// This holds one member's quotas, and leaves enough to show their results when it's full.
const least_limit_mb = 512

// New runs may fill this much. The rest is for showing results, and for signing in.
const percent_for_runs = 70

// The most that a report takes. A chart's point is 16 bytes, and a large row can take twice its
// data.
const report_bytes = 2 * max_stages * max_chart_points * 16

pub fn check_limit() {
  if runtime.read(:memory_limit) is some(limit) and limit < (least_limit_mb << 20) {
    fail settings.invalid(
      "STET_MEMORY",
      "the server needs a memory limit of at least {least_limit_mb} MB",
    )
  }
}

// How many more reports would fit, or none if memory has no limit.
pub type Room { reports: Int? }

// A change can't measure memory, so call this just before it.
pub fn room() -> Room {
  (some(limit), some(used)) = (runtime.read(:memory_limit), runtime.read(:memory_long_lived))
    else return Room { reports: none }
  Room { reports: (limit / 100 * percent_for_runs - used) / report_bytes }
}

// Fails with 507 unless each of this many waiting runs has room for its report.
pub fn Room.check(self, waiting: Int) {
  if @reports is some(reports) and waiting > reports {
    fail error.new(507, "there's no room for another run's result", code: "memory")
  }
}

// The focus to simulate a run with. A wide one is up to twice as fast, but every worker may have
// one for each of a run's two delays. A narrow one works however full memory is.
pub fn focus_for(worker_count: Int) -> Focus {
  if config.has_memory_for_growth(worker_count * 2 * wide_focus_bytes) { :wide } else { :narrow }
}
