// The stored data. Rows are kept in memory. Each change has to pass the rules in rules.stet, and is
// synced to disk before its response is sent.
part access
part archive
part batches
part contributions
part embargo
part held_pages
part routing
part rules
part sharing
part summing
part suspects
part validity
part walks

import error
import json { Json }
import time { Date }
import server/http
import server/saved_state { Tx }
import server/store
import ./calendar { Calendar, End, Span }
import ./drift { Drift, Millis, Reading }
import ./ledger { Contribution, Entry, Ledger }
import ./log_file { Batch, LogFile, Place }
import ./names { Code, Name }
import ./paging { Paging }
import ./period { Period }
import ./recent { Recent }
import ./totals { Counted, Grouping, is_unbroken, Totals }

// The ranks that signing in gives. Administrators come from a setting, and aren't in `users`.
pub const user_rank = 0
pub const admin_rank = 1

pub type Role = owner | researcher
pub Role is Json

// A user with no roles is suspended. `resets` is how often an administrator has replaced their
// tokens.
pub data User { name: Name, roles: List<Role>, resets: Int = 0 }

// A first token is one that an administrator was shown, and is only good for getting a full one.
// Those that were saved before there was a difference are full.
pub data Token { id: Text, user: Text, issued: Moment, is_first: Bool = false }
pub data TokenIndexes { user: store.Index<Text> }

pub TokenIndexes is store.Indexes<Text, Token> {
  fn add_keys(edit self, _hash: Text, token: Token) { @user.add(token.user) }
}

// A project is in its founder's quota, and gives them no other standing. One that was saved without
// a founder is in nobody's.
pub data Project { name: Name, members: List<Text>, founder: Text? = none }
pub data ProjectIndexes { member: store.Index<Text>, founder: store.Index<Text> }

pub ProjectIndexes is store.Indexes<Text, Project> {
  fn add_keys(edit self, _id: Text, project: Project) {
    for member in project.members { @member.add(member) }
    if project.founder is some(founder) { @founder.add(founder) }
  }
}

// The days are in UTC. A tag that's still in its animal has no `last_day`, and `embargo_until` is
// the first day on which the track is public.
pub data Deployment {
  project: Text,
  code: Code,
  animal: Name,
  species: Name,
  first_day: Date,
  last_day: Date?,
  embargo_until: Date?,
}

fn Deployment.is_active(self, day: Date) -> Bool { @first_day <= day <= (@last_day else day) }

fn Deployment.is_embargoed(self, now: Moment) -> Bool {
  @embargo_until is some(day) and now < day.start_of_day()
}

fn Deployment.span(self, id: Str, is_hidden: Bool) -> Span {
  Span { id, first_day: @first_day, end: End.of(@last_day), is_hidden }
}

data DeploymentIndexes {
  code: store.Index<Text>,
  project: store.Index<Text>,
  project_and_code: store.Index<(Text, Text)>,
  project_and_day: store.Index<(Text, Date)>,
}

DeploymentIndexes is store.Indexes<Text, Deployment> {
  fn add_keys(edit self, _id: Text, deployment: Deployment) {
    @code.add(deployment.code)
    @project.add(deployment.project)
    @project_and_code.add((deployment.project, deployment.code))
    @project_and_day.add((deployment.project, deployment.first_day))
  }
}

pub data Receiver { owner: Text }
pub data ReceiverIndexes { owner: store.Index<Text> }

pub ReceiverIndexes is store.Indexes<Text, Receiver> {
  fn add_keys(edit self, _serial: Text, receiver: Receiver) { @owner.add(receiver.owner) }
}

// A receiver's serial number, and the true time at which the log starts.
pub type LogKey = (Text, Int)

// A user's id and their `resets`. After a reset the account may be in other hands, so it counts as
// another uploader.
pub type Uploader = (Text, Int)

// `digest` and `bytes` depend on the log's pings, so only its Uploader's replies may depend on
// them.
pub type Log {
  pub readonly place: Place?,
  pub readonly drift: Drift,
  uploader: Text,
  uploader_resets: Int = 0,
  digest: [u8; 32],
  bytes: Size,
}

pub Log is store.Row

fn Log.sent_by(self) -> Uploader { (@uploader, @uploader_resets) }

pub data LogIndexes {
  uploader: store.Index<Uploader>,
  readings: store.Index<(Text, Reading, Reading)>,
}

pub LogIndexes is store.Indexes<LogKey, Log> {
  fn add_keys(edit self, key: LogKey, log: Log) {
    @uploader.add_amount(log.sent_by(), log.bytes)
    @readings.add_unique((key.0, log.drift.start.reading, log.drift.end.reading))
  }
}

// A tag's code and a corrected day, and then the two parts of a LogKey.
pub type BatchKey = (Text, Date, Text, Int)

data Heard { readings: List<Reading> }
data BatchIndexes { log: store.Index<LogKey> }

BatchIndexes is store.Indexes<BatchKey, Heard> {
  fn add_keys(edit self, key: BatchKey, _heard: Heard) { @log.add((key.2, key.3)) }
}

pub type State {
  pub users: store.Table<Text, User> = store.Table(),
  pub tokens: store.Table<Text, Token, store.InMemory, TokenIndexes> = store.Table(),  // by hash
  pub projects: store.Table<Text, Project, store.InMemory, ProjectIndexes> = store.Table(),
  deployments: store.Table<Text, Deployment, store.InMemory, DeploymentIndexes> = store.Table(),
  pub receivers: store.Table<Text, Receiver, store.InMemory, ReceiverIndexes> = store.Table(),
  pub readonly logs: store.Table<LogKey, Log, store.InMemory, LogIndexes> = store.Table(),
  batches: store.Table<BatchKey, Heard, store.InMemory, BatchIndexes> = store.Table(),
}

pub State is store.Tables

pub fn State.new() -> State { State {} }

pub const database = saved_state.Database<State>.new()

pub State is saved_state.Stored {
  // A token may be revoked while a request that used it is still running.
  fn check_caller(self, user: saved_state.AppUser, _now: Moment) {
    hash = user.key_hash else return
    if @live_token(hash) is none { fail error.new(401, code: "token_revoked") }
  }

  fn rules(before: State, after: State, edit tx: Tx) {
    // A new table won't compile until it's listed here. Give it a function in rules.stet too.
    State { users: _, tokens: _, projects: _, deployments: _, receivers: _, logs: _, batches: _ } =
      after

    // This has to stay here. A function only passes its helpers' `proved require` lines on to the
    // routes if it has one of its own.
    if not tx.skips_proof {
      proved require if before.is_valid() { after.is_valid() }
    }

    user_rules(before, after, edit tx)
    token_rules(before, after, edit tx)
    project_rules(before, after, edit tx)
    deployment_rules(before, after, edit tx)
    receiver_rules(before, after, edit tx)
    log_rules(before, after, edit tx)
    batch_rules(before, after, edit tx)
  }
}
