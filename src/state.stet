// The stored data, and the list of rules that every change to it has to pass.
import server/private_rows { Private }
import server/saved_state { Tx }
import server/store
import ./access { Viewer }
import ./memory { Room }
import ./report { Report }
import ./scenario { Name, Scenario }
import ./state_rules

// `revision` rises with each change to its runs, which is how an open page hears of one.
pub data Pipeline { name: Name, scenario: Scenario, revision: Int = 0 }

// One simulation of a pipeline. It has no report until a worker has finished it.
pub data Run { name: Name, scenario: Scenario, report: Report? = none }

// The owner, the pipeline's id and the run's id.
pub type PipelineKey = (Text, Text)
pub type RunKey = (Text, Text, Text)

// Each has a single key. The runs without a report share one, and those whose report was stored
// before there were delays share the other.
pub data RunIndexes { waiting: store.Index<Int>, without_delays: store.Index<Int> }

pub RunIndexes is store.Indexes<RunKey, Private<Run>> {
  fn add_keys(edit self, _key: RunKey, stored: Private<Run>) {
    if stored.read_for_index(@waiting).report is none { @waiting.add(1) }
    if stored.read_for_index(@without_delays).report is some(found) and found.delays is none {
      @without_delays.add(1)
    }
  }
}

pub type State {
  pub pipelines: store.Table<PipelineKey, Private<Pipeline>> = store.Table(),
  pub runs: store.Table<RunKey, Private<Run>, store.InMemory, RunIndexes> = store.Table(),
}

pub State is store.Tables

pub const database = saved_state.Database<State>.new()

// Adds a pipeline, along with a first run that has its stages as they were described.
pub fn State.add_pipeline(
  edit self,
  viewer: Viewer,
  id: Str,
  run_id: Str,
  pipeline: Pipeline,
  room: Room,
) {
  @pipelines.insert(viewer.pipeline_key(id), Private(viewer.id(), pipeline))
  @insert_run(
    viewer.run_key(id, run_id),
    Run { name: "baseline", scenario: pipeline.scenario },
    room,
  )
}

pub fn State.add_run(
  edit self,
  viewer: Viewer,
  pipeline_id: Str,
  run_id: Str,
  take run: Run,
  room: Room,
) {
  @insert_run(viewer.run_key(pipeline_id, run_id), run, room)
  @raise_revision(viewer, pipeline_id)
}

// Fails unless there's room for its report, as well as those of all the other waiting runs.
fn State.insert_run(edit self, key: RunKey, take run: Run, room: Room) {
  @runs.insert(key, Private(key.0, run))
  room.check(waiting: @runs.count_by(it => it.waiting, 1))
}

// A run that already has a report keeps it, and takes just the delays. This does nothing if it has
// those too, or has been deleted.
pub fn State.finish_run(
  edit self,
  viewer: Viewer,
  pipeline_id: Str,
  run_id: Str,
  take found: Report,
) {
  key = viewer.run_key(pipeline_id, run_id)
  run = access.incomplete_run(self, viewer, key) else return
  completed = if run.report is some(kept) { Report { ..kept, delays: found.delays } } else { found }
  @runs.put(key, Private(viewer.id(), Run { ..run, report: completed }))
  @raise_revision(viewer, pipeline_id)
}

pub fn State.remove_run(edit self, viewer: Viewer, pipeline_id: Str, run_id: Str) {
  @runs.remove(viewer.run_key(pipeline_id, run_id))
  @raise_revision(viewer, pipeline_id)
}

fn State.raise_revision(edit self, viewer: Viewer, pipeline_id: Str) {
  var pipeline = access.pipeline(self, viewer, pipeline_id)
  pipeline.revision += 1
  @pipelines.put(viewer.pipeline_key(pipeline_id), Private(viewer.id(), pipeline))
}

// Every member's runs that have no report yet.
pub fn State.waiting_runs(self) -> List<RunKey> { @runs.all_by(it => it.waiting).keys() }

// Every member's finished runs that have no delays yet.
pub fn State.runs_without_delays(self) -> List<RunKey> {
  @runs.all_by(it => it.without_delays).keys()
}

// Deletes a removed member's rows. The library calls it as that member.
pub fn State.remove_member(edit self, edit tx: Tx, _member_id: Str) {
  State { pipelines: _, runs: _ } = self  // A new table won't compile until it's listed here.
  _ = @pipelines.remove_range(:under(tx.user_id))
  _ = @runs.remove_range(:under(tx.user_id))
}

pub State is saved_state.Stored {
  keeps_members = true

  // A rule that has a `proved require` is proved of every route and job, as well as being checked.
  fn rules(before: State, after: State, edit tx: Tx) {
    State { pipelines: _, runs: _ } = after  // A new table won't compile until it's listed here.
    viewer = access.writer_for(tx)

    kept_own_pipelines = tx.keeps_rule(
      "a member can change only their own pipelines",
      state_rules.only_own_pipelines(before, after, tx.user_id),
    )
    proved require kept_own_pipelines

    kept_own_runs = tx.keeps_rule(
      "a member can change only their own runs",
      state_rules.only_own_runs(before, after, tx.user_id),
    )
    proved require kept_own_runs

    tx.guard_rule("each run belongs to a pipeline", state_rules.no_stray_runs(before, after))

    kept_results = tx.keeps_rule(
      "a run changes only by getting its report and its delays, once each",
      state_rules.results_are_final(before, after, viewer),
    )
    proved require kept_results

    kept_scenarios = tx.keeps_rule(
      "a pipeline's scenario never changes",
      state_rules.pipelines_are_fixed(before, after, viewer),
    )
    proved require kept_scenarios

    kept_runs_matched = tx.keeps_rule(
      "a run differs from its pipeline only in its stages' settings",
      state_rules.runs_match_pipelines(before, after, viewer),
    )
    proved require kept_runs_matched

    tx.guard_rule(
      "a report has a summary and a chart for each of its run's stages",
      state_rules.reports_fit(before, after, viewer),
    )

    tx.guard_rule(
      "a new name has no outer white space and no controls",
      state_rules.new_names_are_allowed(before, after, viewer),
    )

    tx.guard_rule(
      "a member's pipelines are within the quota",
      state_rules.pipelines_within_quota(after, tx.user_id),
      message: "You have too many pipelines. Delete one first.",
    )

    tx.guard_rule(
      "a member's runs are within the quota",
      state_rules.runs_within_quota(after, tx.user_id),
      message: "You have too many runs. Delete one first.",
    )

    tx.guard_rule(
      "a pipeline's runs are within the quota",
      state_rules.each_pipeline_within_quota(before, after),
      message: "This pipeline has too many runs. Delete one first.",
    )
  }
}
