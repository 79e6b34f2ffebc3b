// The stored data, and the rules that every change to it has to pass.
import server/private_rows { Private }
import server/saved_state { Tx }
import server/store
import ./scenario { Name, Scenario }

pub const max_pipelines = 200

pub data Pipeline { name: Name, scenario: Scenario }

// The owner, and the pipeline's id.
pub type PipelineKey = (Text, Text)

pub type State { pub pipelines: store.Table<PipelineKey, Private<Pipeline>> = store.Table() }
pub State is store.Tables

pub const database = saved_state.Database<State>.new()

// Deletes a removed member's rows. The library calls it as that member.
pub fn State.remove_member(edit self, edit tx: Tx, _member_id: Str) {
  State { pipelines: _ } = self  // A new table won't compile until it's listed here.
  _ = @pipelines.remove_range(:under(tx.user_id))
}

pub State is saved_state.Stored {
  keeps_members = true

  fn rules(before: State, after: State, edit tx: Tx) {
    State { pipelines } = after  // A new table won't compile until it's listed here.

    only_own_pipelines = pipelines.all_changes(
      before.pipelines,
      ((owner, _), _, _) => owner == tx.user_id,
    ) and pipelines.all_new_values(before.pipelines, row => row.owner, id => id == tx.user_id)
    tx.guard_rule("a member can change only their own pipelines", only_own_pipelines)

    tx.guard_rule(
      "a member's pipelines are within the quota",
      pipelines.count_under(tx.user_id) <= max_pipelines,
      message: "You have too many pipelines. Delete one first.",
    )
  }
}
