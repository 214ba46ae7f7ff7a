// The stored data, and the rules that every change has to follow. Rows are kept in memory, and each
// change is synced to disk before its response is sent.
part access
part archive
part batches
part contributions
part embargo
part held_pages
part routing
part sharing
part summing
part suspects
part validity
part walks

import error
import json { Json }
import time { Date }
import server/http
import server/saved_state { Tx }
import server/store
import ./calendar { Calendar, End, Span }
import ./drift { Drift, Millis, Reading }
import ./ledger { Contribution, Entry, Ledger }
import ./log_file { Batch, LogFile, Place }
import ./names { Code, Name }
import ./paging { Paging }
import ./period { Period }
import ./recent { Recent }
import ./totals { Counted, Grouping, is_unbroken, Totals }

// The ranks that signing in gives. Administrators come from a setting, and aren't in `users`.
pub const user_rank = 0
pub const admin_rank = 1

pub type Role = owner | researcher
pub Role is Json

// A user with no roles is suspended. `resets` is how often an administrator has replaced their
// tokens.
pub data User { name: Name, roles: List<Role>, resets: Int = 0 }

// A first token is one that an administrator was shown, and is only good for getting a full one.
// Those that were saved before there was a difference are full.
pub data Token { id: Text, user: Text, issued: Moment, is_first: Bool = false }
pub data TokenIndexes { user: store.Index<Text> }

pub TokenIndexes is store.Indexes<Text, Token> {
  fn add_keys(edit self, _hash: Text, token: Token) { @user.add(token.user) }
}

// A project is in its founder's quota, and gives them no other standing. One that was saved without
// a founder is in nobody's.
pub data Project { name: Name, members: List<Text>, founder: Text? = none }
pub data ProjectIndexes { member: store.Index<Text>, founder: store.Index<Text> }

pub ProjectIndexes is store.Indexes<Text, Project> {
  fn add_keys(edit self, _id: Text, project: Project) {
    for member in project.members { @member.add(member) }
    if project.founder is some(founder) { @founder.add(founder) }
  }
}

// The days are in UTC. A tag that's still in its animal has no `last_day`, and `embargo_until` is
// the first day on which the track is public.
pub data Deployment {
  project: Text,
  code: Code,
  animal: Name,
  species: Name,
  first_day: Date,
  last_day: Date?,
  embargo_until: Date?,
}

fn Deployment.is_active(self, day: Date) -> Bool { @first_day <= day <= (@last_day else day) }

fn Deployment.is_embargoed(self, now: Moment) -> Bool {
  @embargo_until is some(day) and now < day.start_of_day()
}

fn Deployment.span(self, id: Str, is_hidden: Bool) -> Span {
  Span { id, first_day: @first_day, end: End.of(@last_day), is_hidden }
}

data DeploymentIndexes {
  code: store.Index<Text>,
  project: store.Index<Text>,
  project_and_code: store.Index<(Text, Text)>,
  project_and_day: store.Index<(Text, Date)>,
}

DeploymentIndexes is store.Indexes<Text, Deployment> {
  fn add_keys(edit self, _id: Text, deployment: Deployment) {
    @code.add(deployment.code)
    @project.add(deployment.project)
    @project_and_code.add((deployment.project, deployment.code))
    @project_and_day.add((deployment.project, deployment.first_day))
  }
}

pub data Receiver { owner: Text }
pub data ReceiverIndexes { owner: store.Index<Text> }

pub ReceiverIndexes is store.Indexes<Text, Receiver> {
  fn add_keys(edit self, _serial: Text, receiver: Receiver) { @owner.add(receiver.owner) }
}

// A receiver's serial number, and the true time at which the log starts.
pub type LogKey = (Text, Int)

// A user's id and their `resets`. After a reset the account may be in other hands, so it counts as
// another uploader.
pub type Uploader = (Text, Int)

// `digest` and `bytes` depend on the log's pings, so only its Uploader's replies may depend on
// them.
pub type Log {
  pub readonly place: Place?,
  pub readonly drift: Drift,
  uploader: Text,
  uploader_resets: Int = 0,
  digest: [u8; 32],
  bytes: Size,
}

pub Log is store.Row

fn Log.sent_by(self) -> Uploader { (@uploader, @uploader_resets) }

pub data LogIndexes {
  uploader: store.Index<Uploader>,
  readings: store.Index<(Text, Reading, Reading)>,
}

pub LogIndexes is store.Indexes<LogKey, Log> {
  fn add_keys(edit self, key: LogKey, log: Log) {
    @uploader.add_amount(log.sent_by(), log.bytes)
    @readings.add_unique((key.0, log.drift.start.reading, log.drift.end.reading))
  }
}

// A tag's code and a corrected day, and then the two parts of a LogKey.
pub type BatchKey = (Text, Date, Text, Int)

data Heard { readings: List<Reading> }
data BatchIndexes { log: store.Index<LogKey> }

BatchIndexes is store.Indexes<BatchKey, Heard> {
  fn add_keys(edit self, key: BatchKey, _heard: Heard) { @log.add((key.2, key.3)) }
}

pub type State {
  pub users: store.Table<Text, User> = store.Table(),
  pub tokens: store.Table<Text, Token, store.InMemory, TokenIndexes> = store.Table(),  // by hash
  pub projects: store.Table<Text, Project, store.InMemory, ProjectIndexes> = store.Table(),
  deployments: store.Table<Text, Deployment, store.InMemory, DeploymentIndexes> = store.Table(),
  pub receivers: store.Table<Text, Receiver, store.InMemory, ReceiverIndexes> = store.Table(),
  pub readonly logs: store.Table<LogKey, Log, store.InMemory, LogIndexes> = store.Table(),
  batches: store.Table<BatchKey, Heard, store.InMemory, BatchIndexes> = store.Table(),
}

pub State is store.Tables

pub fn State.new() -> State { State {} }

pub const database = saved_state.Database<State>.new()

pub State is saved_state.Stored {
  // A token may be revoked while a request that used it is still running.
  fn check_caller(self, user: saved_state.AppUser, _now: Moment) {
    hash = user.key_hash else return
    if @live_token(hash) is none { fail error.new(401, code: "token_revoked") }
  }

  fn rules(before: State, after: State, edit tx: Tx) {
    // A new table won't compile until it's listed here.
    State { users, tokens, projects, deployments, receivers, logs, batches } = after
    is_admin = tx.role == admin_rank

    users_by_admin = users.all_changes(before.users, (_, _, _) => is_admin)
    tx.guard_rule("only an administrator changes users", users_by_admin)

    own_tokens = tokens.all_old_rows(before.tokens, token => is_admin or token.user == tx.user_id)
      and tokens.all_new_values(
        before.tokens,
        token => token.user,
        id => is_admin or id == tx.user_id,
      )
    tx.guard_rule("only its user or an administrator changes a token", own_tokens)

    // Whoever issues a token sees it.
    full_by_user = tokens.all_changes(before.tokens, (_, old_token, new_token) => {
      not (new_token is some(token) and not token.is_first)
        or (old_token is none and new_token?.user == tx.user_id)
    })

    kept_full_by_user = tx.keeps_rule("a full token is new, and issued by its user", full_by_user)
    proved require kept_full_by_user

    // So it can be exchanged just once, and its user notices if someone else has done that.
    first_is_alone = tokens.all_changes(before.tokens, (_, _, new_token) => {
      token = new_token else return true
      own = tokens.all_with_key(it => it.user, token.user).values()
      own.size == 1 or not own.any(it => it.is_first)
    })

    tx.guard_rule("a first token is its user's only one", first_is_alone)

    // Otherwise an administrator could sign in as a member, and read the project's embargoed
    // tracks.
    no_way_in = tokens.all_new_values(
      before.tokens,
      token => token.user,
      id => { id == tx.user_id or not after.is_in_a_project(id) },
    )
    tx.guard_rule("nobody else gets a token for a project's member", no_way_in)

    // Otherwise an administrator could test guesses at the embargoed pings in that user's logs.
    counts_resets = users.all_changes(before.users, (_, old_user, new_user) => {
      (old_user?.resets else 0) <= (new_user?.resets else 0)
    })
      and tokens.all_new_values(
        before.tokens,
        token => token.user,
        id => {
          id == tx.user_id or before.users.get(id)?.resets != users.get(id)?.resets
        },
      )
    tx.guard_rule("a token from someone else makes its user a new uploader", counts_resets)

    by_members = projects.all_old_rows(before.projects, project => project.members.has(tx.user_id))
    kept_by_members = tx.keeps_rule("only its members change a project", by_members)
    proved require kept_by_members

    by_project = deployments.all_changes(before.deployments, (_, old_row, new_row) => {
      match (old_row, new_row) {
        (some(was), _) => (new_row?.project else was.project) == was.project
          and (before.has_member(was.project, tx.user_id)
            or (is_admin and not was.is_embargoed(tx.now)))
        (none, some(added)) => before.has_member(added.project, tx.user_id)
        (none, none) => true
      }
    })

    kept_by_project = tx.keeps_rule(
      "only its project changes a deployment, or an administrator if it's open",
      by_project,
    )
    proved require kept_by_project

    stays_owned = receivers.all_old_rows(before.receivers, _ => is_admin)
    tx.guard_rule("only an administrator transfers a receiver", stays_owned)

    by_owner = logs.all_changes(before.logs, ((serial, _), _, _) => {
      before.receivers.get(serial)?.owner == tx.user_id
    })

    kept_by_owner = tx.keeps_rule("only its owner changes a receiver's logs", by_owner)
    proved require kept_by_owner

    apart = logs.all_changes(before.logs, ((serial, _), _, log) => {
      not (log is some(added) and after.overlaps_another(serial, added.drift))
    })

    tx.guard_rule("a receiver's logs don't overlap", apart)

    plausible = logs.all_new_values(before.logs, log => log.drift, drift => drift.is_plausible())
    kept_plausible = tx.keeps_rule("no new log drifts beyond the limit", plausible)
    proved require kept_plausible

    has_happened = logs.all_new_values(
      before.logs,
      log => log.drift,
      drift => drift.end.true_time <= tx.now.ms() + 24h.ms(),
    )
    kept_happened = tx.keeps_rule("no new log ends more than 24 hours from now", has_happened)
    proved require kept_happened

    with_their_log = batches.all_changes(
      before.batches,
      ((_, _, serial, start), old_row, new_row) => {
        before.logs.has((serial, start)) == (old_row is not none)
          and logs.has((serial, start)) == (new_row is not none)
          and (old_row is none or new_row is none)
      },
    )
    tx.guard_rule("pings are only added or removed along with their log", with_their_log)

    is_whole = logs.all_changes(before.logs, (key, old_log, new_log) => {
      old_log is none or (new_log is none and batches.count_by(it => it.log, key) == 0)
    })

    tx.guard_rule("a log is never edited, and is removed with all of its pings", is_whole)

    if not tx.skips_proof {
      proved require if before.is_valid() { after.is_valid() }
      proved require if before.is_valid() { with_their_log and is_whole }
    }
  }
}
