// The stored data, and the rules that every change has to follow. Rows are kept in memory, and each
// change is synced to disk before its response is sent.
import json { Json }
import server/saved_state { Tx }
import server/store
import ./names { Name }

// The ranks that signing in gives. Administrators come from a setting, and aren't in `users`.
pub const user_rank = 0
pub const admin_rank = 1

pub type Role = owner | researcher
pub Role is Json

pub data User { name: Name, roles: List<Role> }

pub type State { pub users: store.Table<Text, User> = store.Table() }
pub State is store.Tables

pub const database = saved_state.Database<State>.new()

pub State is saved_state.Stored {
  fn rules(before: State, after: State, edit tx: Tx) {
    // A new table won't compile until it's listed here.
    State { users } = after
    is_admin = tx.role == admin_rank

    users_by_admin = users.all_changes(before.users, (_, _, _) => is_admin)
    tx.guard_rule("only an administrator changes users", users_by_admin)
  }
}
