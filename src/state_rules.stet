// The rules that every change to the stored data has to pass, each as a function. `State.rules`
// applies them, and state.tests breaks each one on purpose.
import server/private_rows { Private }
import server/store
import ./access { Viewer }
import ./names
import ./report { Report }
import ./state { Run, State }

const max_pipelines = 200
const max_runs = 1000
const max_runs_per_pipeline = 50

pub fn only_own_pipelines(before: State, after: State, member_id: Str) -> Bool {
  after.pipelines.all_changes(before.pipelines, ((owner, _), _, _) => owner == member_id)
    and after.pipelines.all_new_values(before.pipelines, row => row.owner, id => id == member_id)
}

pub fn only_own_runs(before: State, after: State, member_id: Str) -> Bool {
  after.runs.all_changes(before.runs, ((owner, _, _), _, _) => owner == member_id)
    and after.runs.all_new_values(before.runs, row => row.owner, id => id == member_id)
}

// A run could be left without a pipeline by saving the run, or by deleting the pipeline.
pub fn no_stray_runs(before: State, after: State) -> Bool {
  after.runs.all_changes(
    before.runs,
    ((owner, id, _), _, run) => run is none or after.pipelines.has((owner, id)),
  )
    and after.pipelines.all_changes(
      before.pipelines,
      (key, _, pipeline) => pipeline is not none or after.runs.count_under(key) == 0,
    )
}

pub fn results_are_final(before: State, after: State, viewer: Viewer) -> Bool {
  all_edited(before.runs, after.runs, viewer, (was, now) => may_become(was, now))
}

// Whether the two differ only by a report that the run lacked, or delays that its report lacked.
fn may_become(run: Run, next: Run) -> Bool {
  if next != Run { ..run, report: next.report } { return false }
  was = run.report else return true
  now = next.report else return false
  now == was or now == Report { ..was, delays: now.delays } and was.delays is none
}

// The comparison page works out what each run changed from its pipeline's scenario.
pub fn pipelines_are_fixed(before: State, after: State, viewer: Viewer) -> Bool {
  all_edited(before.pipelines, after.pipelines, viewer, (was, now) => now.scenario == was.scenario)
}

// The comparison page lines up each run's stages with its pipeline's. Only a new run has to be
// compared, since neither scenario changes afterward.
pub fn runs_match_pipelines(before: State, after: State, viewer: Viewer) -> Bool {
  all_added(before.runs, after.runs, viewer, ((owner, id, _), run) => {
    after.pipelines.get((owner, id)) is some(stored)
      and viewer.read(stored) is some(pipeline)
      and run.scenario.is_comparable_to(pipeline.scenario)
  })
}

// The comparison page looks up a stage's summary and chart by its position.
pub fn reports_fit(before: State, after: State, viewer: Viewer) -> Bool {
  after.runs.all_changes(before.runs, (_, _, new_row) => {
    saved = new_row else return true
    run = viewer.read(saved) else return false
    found = run.report else return true
    found.fits(run.scenario)
  })
}

// A row that was stored before names were checked keeps its name, so this is only for new ones.
pub fn new_names_are_allowed(before: State, after: State, viewer: Viewer) -> Bool {
  all_added(before.pipelines, after.pipelines, viewer, (_, pipeline) => {
    names.is_allowed(pipeline.name)
      and pipeline.scenario.stages.all(stage => names.is_allowed(stage.name))
  }) and all_added(before.runs, after.runs, viewer, (_, run) => names.is_allowed(run.name))
}

pub fn pipelines_within_quota(after: State, member_id: Str) -> Bool {
  after.pipelines.count_under(member_id) <= max_pipelines
}

pub fn runs_within_quota(after: State, member_id: Str) -> Bool {
  after.runs.count_under(member_id) <= max_runs
}

pub fn each_pipeline_within_quota(before: State, after: State) -> Bool {
  after.runs.all_changes(
    before.runs,
    ((owner, id, _), _, _) => after.runs.count_under((owner, id)) <= max_runs_per_pipeline,
  )
}

// Whether each row that was added is the viewer's, and passes `rule`.
fn all_added<K: store.SavedKey, T: Equal + Copy + Owned, By: store.Indexes<K, Private<T>>>(
  before: store.Table<K, Private<T>, store.InMemory, By>,
  after: store.Table<K, Private<T>, store.InMemory, By>,
  viewer: Viewer,
  rule: fn(K, T) -> Bool,
) -> Bool {
  after.all_changes(before, (key, old_row, new_row) => {
    (none, some(added)) = (old_row, new_row) else return true
    row = viewer.read(added) else return false
    rule(key, row)
  })
}

// Whether each row that was edited is the viewer's, and passes `rule` as it was and as it is now.
fn all_edited<K: store.SavedKey, T: Equal + Copy + Owned, By: store.Indexes<K, Private<T>>>(
  before: store.Table<K, Private<T>, store.InMemory, By>,
  after: store.Table<K, Private<T>, store.InMemory, By>,
  viewer: Viewer,
  rule: fn(T, T) -> Bool,
) -> Bool {
  after.all_changes(before, (_, old_row, new_row) => {
    (some(old_stored), some(stored)) = (old_row, new_row) else return true
    viewer.read(old_stored) is some(was) and viewer.read(stored) is some(now) and rule(was, now)
  })
}
