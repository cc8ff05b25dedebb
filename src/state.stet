// The stored data, and the rules that every change has to follow.
import server/saved_state { Tx }
import server/store
import ./terms { Terms }

pub const manager_role = 1

pub data Permission { terms: Terms }

pub type State { pub permissions: store.Table<Text, Permission> = store.Table() }
pub State is store.Tables

pub const database = saved_state.Database<State>.new()

pub State is saved_state.Stored {
  keeps_members = true

  // This runs after every change. If a rule is broken, nothing is saved.
  fn rules(before: State, after: State, edit tx: Tx) {
    // A new table won't compile until it's listed here.
    State { permissions } = after

    by_manager = permissions.all_changes(before.permissions, (_, _, _) => tx.role >= manager_role)
    tx.guard_rule("only a manager changes a permission", by_manager)
  }
}
