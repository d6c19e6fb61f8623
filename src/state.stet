// The stored data, and the rules that every change to it follows.
import server/saved_state { Tx }
import server/store
import ./catalog { Version }

pub const staff_role = 2

pub type State {
  // The key is the notice's name and the version's number.
  pub versions: store.Table<(Text, Int), Version> = store.Table(),
}

pub State is store.Tables

pub const database = saved_state.Database<State>.new()

pub State is saved_state.Stored {
  fn rules(before: State, after: State, edit tx: Tx) {
    State { versions } = after

    by_staff = versions.all_changes(before.versions, (_, _, _) => tx.role >= staff_role)
    tx.guard_rule("only staff change notices", by_staff)
  }
}
