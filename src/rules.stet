// The rules that every change has to follow, with a function for each table. `State.rules` calls
// them all, and state.tests breaks each rule on purpose.
part of state

fn is_by_admin(tx: Tx) -> Bool { tx.role == admin_rank }

fn user_rules(before: State, after: State, edit tx: Tx) {
  users_by_admin = after.users.all_changes(before.users, (_, _, _) => is_by_admin(tx))
  tx.guard_rule("only an administrator changes users", users_by_admin)
}

fn token_rules(before: State, after: State, edit tx: Tx) {
  (tokens, is_admin) = (after.tokens, is_by_admin(tx))
  own_tokens = tokens.all_old_rows(before.tokens, token => is_admin or token.user == tx.user_id)
    and tokens.all_new_values(
      before.tokens,
      token => token.user,
      id => is_admin or id == tx.user_id,
    )
  tx.guard_rule("only its user or an administrator changes a token", own_tokens)

  // Whoever issues a token sees it.
  full_by_user = tokens.all_changes(before.tokens, (_, old_token, new_token) => {
    not (new_token is some(token) and not token.is_first)
      or (old_token is none and new_token?.user == tx.user_id)
  })

  kept_full_by_user = tx.keeps_rule("a full token is new, and issued by its user", full_by_user)
  proved require kept_full_by_user

  // So it can be exchanged just once, and its user notices if someone else has done that.
  first_is_alone = tokens.all_changes(before.tokens, (_, _, new_token) => {
    token = new_token else return true
    own = tokens.all_with_key(it => it.user, token.user).values()
    own.size == 1 or not own.any(it => it.is_first)
  })

  tx.guard_rule("a first token is its user's only one", first_is_alone)

  // Otherwise an administrator could sign in as a member, and read the project's embargoed tracks.
  no_way_in = tokens.all_new_values(
    before.tokens,
    token => token.user,
    id => { id == tx.user_id or not after.is_in_a_project(id) },
  )
  tx.guard_rule("nobody else gets a token for a project's member", no_way_in)

  // Otherwise an administrator could test guesses at the embargoed pings in that user's logs.
  counts_resets = after.users.all_changes(before.users, (_, old_user, new_user) => {
    (old_user?.resets else 0) <= (new_user?.resets else 0)
  })
    and tokens.all_new_values(
      before.tokens,
      token => token.user,
      id => {
        id == tx.user_id or before.users.get(id)?.resets != after.users.get(id)?.resets
      },
    )
  tx.guard_rule("a token from someone else makes its user a new uploader", counts_resets)
}

fn project_rules(before: State, after: State, edit tx: Tx) {
  by_members =
    after.projects.all_old_rows(before.projects, project => project.members.has(tx.user_id))
  kept_by_members = tx.keeps_rule("only its members change a project", by_members)
  proved require kept_by_members
}

fn deployment_rules(before: State, after: State, edit tx: Tx) {
  by_project = after.deployments.all_changes(before.deployments, (_, old_row, new_row) => {
    match (old_row, new_row) {
      (some(was), _) => (new_row?.project else was.project) == was.project
        and (before.has_member(was.project, tx.user_id)
          or (is_by_admin(tx) and not was.is_embargoed(tx.now)))
      (none, some(added)) => before.has_member(added.project, tx.user_id)
      (none, none) => true
    }
  })

  kept_by_project = tx.keeps_rule(
    "only its project changes a deployment, or an administrator if it's open",
    by_project,
  )
  proved require kept_by_project
}

fn receiver_rules(before: State, after: State, edit tx: Tx) {
  stays_owned = after.receivers.all_old_rows(before.receivers, _ => is_by_admin(tx))
  tx.guard_rule("only an administrator transfers a receiver", stays_owned)
}

fn log_rules(before: State, after: State, edit tx: Tx) {
  by_owner = after.logs.all_changes(before.logs, ((serial, _), _, _) => {
    before.receivers.get(serial)?.owner == tx.user_id
  })

  kept_by_owner = tx.keeps_rule("only its owner changes a receiver's logs", by_owner)
  proved require kept_by_owner

  apart = after.logs.all_changes(before.logs, ((serial, _), _, log) => {
    not (log is some(added) and after.overlaps_another(serial, added.drift))
  })

  tx.guard_rule("a receiver's logs don't overlap", apart)

  plausible =
    after.logs.all_new_values(before.logs, log => log.drift, drift => drift.is_plausible())
  kept_plausible = tx.keeps_rule("no new log drifts beyond the limit", plausible)
  proved require kept_plausible

  has_happened = after.logs.all_new_values(
    before.logs,
    log => log.drift,
    drift => drift.end.true_time <= tx.now.ms() + 24h.ms(),
  )
  kept_happened = tx.keeps_rule("no new log ends more than 24 hours from now", has_happened)
  proved require kept_happened
}

// A log and its batches come and go together.
fn batch_rules(before: State, after: State, edit tx: Tx) {
  with_their_log = after.batches.all_changes(
    before.batches,
    ((_, _, serial, start), old_row, new_row) => {
      before.logs.has((serial, start)) == (old_row is not none)
        and after.logs.has((serial, start)) == (new_row is not none)
        and (old_row is none or new_row is none)
    },
  )
  tx.guard_rule("pings are only added or removed along with their log", with_their_log)

  is_whole = after.logs.all_changes(before.logs, (key, old_log, new_log) => {
    old_log is none or (new_log is none and after.batches.count_by(it => it.log, key) == 0)
  })

  tx.guard_rule("a log is never edited, and is removed with all of its pings", is_whole)

  if not tx.skips_proof {
    proved require if before.is_valid() { with_their_log and is_whole }
  }
}
