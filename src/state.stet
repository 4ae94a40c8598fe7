// The stored data, and the rules that every change to it has to pass.

import server/saved_state { Tx }
import server/store
import ./access
import ./volume { Run }

pub type State {
  pub runs: store.Table<(Text, Text), Run> = store.Table(),  // by volume and run id
}

pub State is store.Tables

pub const database = saved_state.Database<State>.new()

pub State is saved_state.Stored {
  fn rules(before: State, after: State, edit tx: Tx) {
    State { runs } = after

    own_work = runs.all_changes(before.runs, (_, old_run, new_run) => match (old_run, new_run) {
      (none, some(run)) => tx.role == access.machine_role and run.machine == tx.user_id
      _ => true
    })

    tx.guard_rule("a machine reports only its own work", own_work)

    runs_are_fixed = runs.all_old_rows(before.runs, _ => false)
    tx.guard_rule("a run is never edited", runs_are_fixed)
  }
}
