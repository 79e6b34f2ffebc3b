// The stored data, and the rules that every change to it has to pass.
import server/private_rows { Private }
import server/saved_state { Tx }
import server/store
import ./access { Viewer }
import ./memory { Room }
import ./names
import ./report { Report }
import ./scenario { Name, Scenario }

pub const max_pipelines = 200
pub const max_runs = 1000
pub const max_runs_per_pipeline = 50

// `revision` rises with each change to its runs, which is how an open page hears of one.
pub data Pipeline { name: Name, scenario: Scenario, revision: Int = 0 }

// One simulation of a pipeline. It has no report until a worker has finished it.
pub data Run { name: Name, scenario: Scenario, report: Report? = none }

// The owner, the pipeline's id and the run's id.
pub type PipelineKey = (Text, Text)
pub type RunKey = (Text, Text, Text)

// Each has a single key. The runs without a report share one, and those whose report was stored
// before there were delays share the other.
pub data RunIndexes { waiting: store.Index<Int>, without_delays: store.Index<Int> }

pub RunIndexes is store.Indexes<RunKey, Private<Run>> {
  fn add_keys(edit self, _key: RunKey, stored: Private<Run>) {
    if stored.read_for_index(@waiting).report is none { @waiting.add(1) }
    if stored.read_for_index(@without_delays).report is some(found) and found.delays is none {
      @without_delays.add(1)
    }
  }
}

pub type State {
  pub pipelines: store.Table<PipelineKey, Private<Pipeline>> = store.Table(),
  pub runs: store.Table<RunKey, Private<Run>, store.InMemory, RunIndexes> = store.Table(),
}

pub State is store.Tables

pub const database = saved_state.Database<State>.new()

// Adds a pipeline, along with a first run that has its stages as they were described.
pub fn State.add_pipeline(
  edit self,
  viewer: Viewer,
  id: Str,
  run_id: Str,
  pipeline: Pipeline,
  room: Room,
) {
  @pipelines.insert(viewer.pipeline_key(id), Private(viewer.id(), pipeline))
  @insert_run(
    viewer.run_key(id, run_id),
    Run { name: "baseline", scenario: pipeline.scenario },
    room,
  )
}

pub fn State.add_run(
  edit self,
  viewer: Viewer,
  pipeline_id: Str,
  run_id: Str,
  take run: Run,
  room: Room,
) {
  @insert_run(viewer.run_key(pipeline_id, run_id), run, room)
  @raise_revision(viewer, pipeline_id)
}

// Fails unless there's room for its report, as well as those of all the other waiting runs.
fn State.insert_run(edit self, key: RunKey, take run: Run, room: Room) {
  @runs.insert(key, Private(key.0, run))
  room.check(waiting: @runs.count_by(it => it.waiting, 1))
}

// A run that already has a report keeps it, and takes just the delays. This does nothing if it has
// those too, or has been deleted.
pub fn State.finish_run(
  edit self,
  viewer: Viewer,
  pipeline_id: Str,
  run_id: Str,
  take found: Report,
) {
  key = viewer.run_key(pipeline_id, run_id)
  run = access.incomplete_run(self, viewer, key) else return
  completed = if run.report is some(kept) { Report { ..kept, delays: found.delays } } else { found }
  @runs.put(key, Private(viewer.id(), Run { ..run, report: completed }))
  @raise_revision(viewer, pipeline_id)
}

pub fn State.remove_run(edit self, viewer: Viewer, pipeline_id: Str, run_id: Str) {
  @runs.remove(viewer.run_key(pipeline_id, run_id))
  @raise_revision(viewer, pipeline_id)
}

fn State.raise_revision(edit self, viewer: Viewer, pipeline_id: Str) {
  var pipeline = access.pipeline(self, viewer, pipeline_id)
  pipeline.revision += 1
  @pipelines.put(viewer.pipeline_key(pipeline_id), Private(viewer.id(), pipeline))
}

// Every member's runs that have no report yet.
pub fn State.waiting_runs(self) -> List<RunKey> { @runs.all_by(it => it.waiting).keys() }

// Every member's finished runs that have no delays yet.
pub fn State.runs_without_delays(self) -> List<RunKey> {
  @runs.all_by(it => it.without_delays).keys()
}

// Deletes a removed member's rows. The library calls it as that member.
pub fn State.remove_member(edit self, edit tx: Tx, _member_id: Str) {
  State { pipelines: _, runs: _ } = self  // A new table won't compile until it's listed here.
  _ = @pipelines.remove_range(:under(tx.user_id))
  _ = @runs.remove_range(:under(tx.user_id))
}

pub State is saved_state.Stored {
  keeps_members = true

  fn rules(before: State, after: State, edit tx: Tx) {
    State { pipelines, runs } = after  // A new table won't compile until it's listed here.

    only_own_pipelines = pipelines.all_changes(
      before.pipelines,
      ((owner, _), _, _) => owner == tx.user_id,
    ) and pipelines.all_new_values(before.pipelines, row => row.owner, id => id == tx.user_id)
    kept_only_own_pipelines =
      tx.keeps_rule("a member can change only their own pipelines", only_own_pipelines)
    proved require kept_only_own_pipelines

    only_own_runs = runs.all_changes(before.runs, ((owner, _, _), _, _) => owner == tx.user_id)
      and runs.all_new_values(before.runs, row => row.owner, id => id == tx.user_id)
    kept_only_own_runs = tx.keeps_rule("a member can change only their own runs", only_own_runs)
    proved require kept_only_own_runs

    no_stray_runs = runs.all_changes(
      before.runs,
      ((owner, id, _), _, run) => run is none or pipelines.has((owner, id)),
    )
      and pipelines.all_changes(
        before.pipelines,
        (key, _, pipeline) => pipeline is not none or runs.count_under(key) == 0,
      )
    tx.guard_rule("each run belongs to a pipeline", no_stray_runs)

    viewer = access.writer_for(tx)
    results_are_final = runs.all_changes(before.runs, (_, old_row, new_row) => {
      (some(was), some(now)) = (old_row, new_row) else return true
      viewer.read(was) is some(old_run)
        and viewer.read(now) is some(run)
        and old_run.may_become(run)
    })

    kept_results_are_final = tx.keeps_rule(
      "a run changes only by getting its report and its delays, once each",
      results_are_final,
    )
    proved require kept_results_are_final

    // The comparison page relies on the next three. Only a new run has to be compared with its
    // pipeline, since neither of their scenarios changes afterward.
    pipelines_are_fixed = pipelines.all_changes(before.pipelines, (_, old_row, new_row) => {
      (some(was), some(now)) = (old_row, new_row) else return true
      viewer.read(was) is some(old_pipeline)
        and viewer.read(now) is some(pipeline)
        and pipeline.scenario == old_pipeline.scenario
    })

    kept_pipelines_are_fixed =
      tx.keeps_rule("a pipeline's scenario never changes", pipelines_are_fixed)
    proved require kept_pipelines_are_fixed

    runs_match = runs.all_changes(before.runs, ((owner, id, _), old_row, new_row) => {
      (none, some(added)) = (old_row, new_row) else return true
      pipelines.get((owner, id)) is some(stored)
        and viewer.read(stored) is some(pipeline)
        and viewer.read(added) is some(run)
        and run.scenario.is_comparable_to(pipeline.scenario)
    })

    kept_runs_match =
      tx.keeps_rule("a run differs from its pipeline only in its stages' settings", runs_match)
    proved require kept_runs_match

    reports_fit = runs.all_changes(before.runs, (_, _, new_row) => {
      now = new_row else return true
      run = viewer.read(now) else return false
      found = run.report else return true
      found.fits(run.scenario)
    })

    tx.guard_rule("a report has a summary and a chart for each of its run's stages", reports_fit)

    new_names_are_allowed = pipelines.all_changes(before.pipelines, (_, old_row, new_row) => {
      (none, some(added)) = (old_row, new_row) else return true
      pipeline = viewer.read(added) else return false
      names.is_allowed(pipeline.name)
        and pipeline.scenario.stages.all(stage => names.is_allowed(stage.name))
    })
      and runs.all_changes(before.runs, (_, old_row, new_row) => {
        (none, some(added)) = (old_row, new_row) else return true
        viewer.read(added) is some(run) and names.is_allowed(run.name)
      })

    tx.guard_rule("a new name has no outer white space and no controls", new_names_are_allowed)

    tx.guard_rule(
      "a member's pipelines are within the quota",
      pipelines.count_under(tx.user_id) <= max_pipelines,
      message: "You have too many pipelines. Delete one first.",
    )

    tx.guard_rule(
      "a member's runs are within the quota",
      runs.count_under(tx.user_id) <= max_runs,
      message: "You have too many runs. Delete one first.",
    )

    tx.guard_rule(
      "a pipeline's runs are within the quota",
      runs.all_changes(
        before.runs,
        ((owner, id, _), _, _) => runs.count_under((owner, id)) <= max_runs_per_pipeline,
      ),
      message: "This pipeline has too many runs. Delete one first.",
    )
  }
}

fn Run.may_become(self, next: Run) -> Bool {
  if next != Run { ..self, report: next.report } { return false }
  was = @report else return true
  now = next.report else return false
  now == was or now == Report { ..was, delays: now.delays } and was.delays is none
}
