// The stored data, and the rules that every change has to follow. Rows are kept in memory, and each
// change is synced to disk before its response is sent.
part access

import error
import json { Json }
import server/http
import server/saved_state { Tx }
import server/store
import ./names { Name }

// The ranks that signing in gives. Administrators come from a setting, and aren't in `users`.
pub const user_rank = 0
pub const admin_rank = 1

pub type Role = owner | researcher
pub Role is Json

// A user with no roles is suspended.
pub data User { name: Name, roles: List<Role> }

pub data Token { id: Text, user: Text, issued: Moment }
pub data TokenIndexes { user: store.Index<Text> }

pub TokenIndexes is store.Indexes<Text, Token> {
  fn add_keys(edit self, _hash: Text, token: Token) { @user.add(token.user) }
}

pub data Project { name: Name, members: List<Text> }
pub data ProjectIndexes { member: store.Index<Text> }

pub ProjectIndexes is store.Indexes<Text, Project> {
  fn add_keys(edit self, _id: Text, project: Project) {
    for member in project.members { @member.add(member) }
  }
}

pub data Receiver { owner: Text }
pub data ReceiverIndexes { owner: store.Index<Text> }

pub ReceiverIndexes is store.Indexes<Text, Receiver> {
  fn add_keys(edit self, _serial: Text, receiver: Receiver) { @owner.add(receiver.owner) }
}

pub type State {
  pub users: store.Table<Text, User> = store.Table(),
  pub tokens: store.Table<Text, Token, store.InMemory, TokenIndexes> = store.Table(),  // by hash
  pub projects: store.Table<Text, Project, store.InMemory, ProjectIndexes> = store.Table(),
  pub receivers: store.Table<Text, Receiver, store.InMemory, ReceiverIndexes> = store.Table(),
}

pub State is store.Tables

pub const database = saved_state.Database<State>.new()

pub State is saved_state.Stored {
  // A token may be revoked while a request that used it is still running.
  fn check_caller(self, user: saved_state.AppUser, _now: Moment) {
    hash = user.key_hash else return
    if @holder_of(hash) is none { fail error.new(401, code: "token_revoked") }
  }

  fn rules(before: State, after: State, edit tx: Tx) {
    // A new table won't compile until it's listed here.
    State { users, tokens, projects, receivers } = after
    is_admin = tx.role == admin_rank

    users_by_admin = users.all_changes(before.users, (_, _, _) => is_admin)
    tx.guard_rule("only an administrator changes users", users_by_admin)

    own_tokens = tokens.all_old_rows(before.tokens, token => is_admin or token.user == tx.user_id)
      and tokens.all_new_values(
        before.tokens,
        token => token.user,
        id => is_admin or id == tx.user_id,
      )
    tx.guard_rule("only its user or an administrator changes a token", own_tokens)

    // Otherwise an administrator could sign in as a member, and read the project's embargoed
    // tracks.
    no_way_in = tokens.all_new_values(
      before.tokens,
      token => token.user,
      id => { id == tx.user_id or not after.is_in_a_project(id) },
    )
    tx.guard_rule("nobody else gets a token for a project's member", no_way_in)

    by_members = projects.all_old_rows(before.projects, project => project.members.has(tx.user_id))
    tx.guard_rule("only its members change a project", by_members)

    stays_owned = receivers.all_old_rows(before.receivers, _ => is_admin)
    tx.guard_rule("only an administrator transfers a receiver", stays_owned)
  }
}
