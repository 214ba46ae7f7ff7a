// These tests break each rule in `State.rules` on purpose. The routes never do, so nothing else
// would notice if a rule were weakened or removed.

import tasks
import ./drift { Comparison }

fn sample() -> State {
  var state = State {}
  for id in ["ann", "bo", "cy"] {
    state.users.put(id, User { name: id, roles: [:owner, :researcher] })
  }

  state.tokens.put("hash", token_of("ann"))
  state.tokens.put("first", Token { ..token_of("cy"), is_first: true })
  state.projects.put("eels", Project { name: "Eels", members: ["ann"] })
  state.receivers.put("R1", Receiver { owner: "ann" })
  state.logs.put(("R1", 0), log_from(0, 100))
  state.batches.put(batch_key("A", 0), Heard { readings: [Reading(5)] })
  state.deployments.put("open", eel(none))
  state.deployments.put("hidden", eel(Date.of(1970, 1, 2)))
  state
}

fn eel(embargo_until: Date?) -> Deployment {
  Deployment {
    project: "eels",
    code: "A",
    animal: "Eel 1",
    species: "Anguilla rostrata",
    first_day: time.date(Moment.epoch()),
    last_day: none,
    embargo_until,
  }
}

fn log_from(start: Millis, end: Millis) -> Log {
  drift = Drift {
    start: Comparison { reading: Reading(start), true_time: start },
    end: Comparison { reading: Reading(end), true_time: end },
  }

  Log { place: none, drift, uploader: "ann", digest: [0; 32], bytes: 0 }
}

fn batch_key(code: Str, start: Int) -> BatchKey { (code, time.date(Moment.epoch()), "R1", start) }

fn token_of(user: Str) -> Token { Token { id: "t", user, issued: Moment.epoch() } }

// Returns whether the rules let this user, or "admin", make this edit to the sample.
fn is_allowed(user_id: Str, make_edit: fn(edit State), now: Moment = Moment.epoch()) -> Bool {
  before = sample()
  rank = if user_id == "admin" { admin_rank } else { user_rank }
  var after = copy before, tx = saved_state.fake_tx(user_id, now, rank)
  make_edit(edit after)
  saved_state.run_rules(before, after, edit tx)
  tx.broken_rule is none
}

test "only an administrator changes users" {
  user = User { name: "Ann", roles: [:owner] }
  expect is_allowed("admin", state => state.users.put("ann", user))
  expect not is_allowed("ann", state => state.users.put("ann", user))
}

test "only its user or an administrator changes a token" {
  expect is_allowed(each("ann", "admin"), state => state.tokens.remove("hash"))
  expect not is_allowed("bo", state => state.tokens.remove("hash"))
  expect not is_allowed("bo", state => state.tokens.put("other", token_of("ann")))
}

test "nobody else gets a token for a project's member" {
  expect is_allowed("ann", state => state.tokens.put("other", token_of("ann")))
  expect is_allowed("admin", state => reset(edit state, "bo", 1))
  expect not is_allowed("admin", state => reset(edit state, "ann", 1))
}

fn reset(edit state: State, user: Str, resets: Int) {
  expect state.users.update(user, row => { row.resets = resets })
  for hash in state.tokens.all_with_key(it => it.user, user).keys() { state.tokens.remove(hash) }
  state.tokens.put("other", Token { ..token_of(user), is_first: true })
}

test "a full token is new, and issued by its user" {
  expect not is_allowed("admin", state => {
    reset(edit state, "bo", 1)
    state.tokens.put("other", token_of("bo"))
  })

  expect not is_allowed("cy", state => state.tokens.put("first", token_of("cy")))
}

test "a first token is its user's only one" {
  expect not is_allowed("cy", state => state.tokens.put("other", token_of("cy")))
  expect is_allowed("cy", state => {
    state.tokens.remove("first")
    state.tokens.put("other", token_of("cy"))
  })
}

test "a token from someone else makes its user a new uploader" {
  expect not is_allowed("admin", state => reset(edit state, "bo", each(0, -1)))
}

test "only its members change a project" {
  with_bo = Project { name: "Eels", members: ["ann", "bo"] }
  expect is_allowed("ann", state => state.projects.put("eels", with_bo))
  expect not is_allowed(each("bo", "admin"), state => state.projects.put("eels", with_bo))
}

test "only an administrator transfers a receiver" {
  expect is_allowed("admin", state => state.receivers.put("R1", Receiver { owner: "bo" }))
  expect not is_allowed("bo", state => state.receivers.put("R1", Receiver { owner: "bo" }))
}

test "only its owner changes a receiver's logs" {
  expect is_allowed("ann", state => state.logs.put(("R1", 100), log_from(100, 200)))
  stranger = each("bo", "admin")
  expect not is_allowed(stranger, state => state.logs.put(("R1", 100), log_from(100, 200)))
  expect not is_allowed(stranger, state => state.remove_log("R1", 0))
}

test "a receiver's logs don't overlap" {
  expect not is_allowed("ann", state => state.logs.put(("R1", 99), log_from(99, 200)))
  expect not is_allowed("ann", state => state.logs.put(("R1", -5), log_from(-5, 1)))
}

// The receiver's clock runs for a tenth of a second in this log's year.
fn stretched_log() -> Log {
  start = Comparison { reading: Reading(100), true_time: 100 }
  end = Comparison { reading: Reading(200), true_time: 100 + 365 * 24h.ms() }
  Log { ..log_from(100, 200), drift: Drift { start, end } }
}

test "no new log drifts beyond the limit" {
  later = Moment.epoch() + 24h * 400
  expect not is_allowed("ann", state => state.logs.put(("R1", 100), stretched_log()), later)
}

test "no new log ends more than 24 hours from now" {
  expect is_allowed("ann", state => state.logs.put(("R1", 100), log_from(100, 24h.ms())))
  expect not is_allowed("ann", state => state.logs.put(("R1", 100), log_from(100, 24h.ms() + 1)))
}

test "a log that was stored before the limit is still corrected and routed, and can be removed" {
  var before = sample(), tx = saved_state.fake_tx("ann", Moment.epoch(), user_rank)
  halfway = Moment.from_ms(100 + 365 * 12h.ms())
  before.logs.put(("R1", 100), stretched_log())
  before.batches.put(("A", time.date(halfway), "R1", 100), Heard { readings: [Reading(150)] })
  before.deployments.remove("hidden")

  viewer = before.writer(tx)
  var times = List<Moment>()
  before.walk_track(viewer, before.track(viewer, "open"), none, sighting => {
    times.push(sighting.first_time())
    true
  })

  expect times == [Moment.from_ms(5), halfway]

  var after = copy before
  after.remove_log("R1", 100)
  saved_state.run_rules(before, after, edit tx)
  expect tx.broken_rule is none
}

test "a log and its pings come and go together" {
  expect is_allowed("ann", state => state.remove_log("R1", 0))
  heard = Heard { readings: [Reading(6)] }
  expect not is_allowed("ann", state => state.batches.put(batch_key(each("A", "B"), 0), heard))
  expect not is_allowed("ann", state => state.batches.put(batch_key("A", 100), heard))
  expect not is_allowed("ann", state => state.batches.remove(batch_key("A", 0)))
  expect not is_allowed("ann", state => state.logs.remove(("R1", 0)))
  expect not is_allowed("ann", state => state.logs.put(("R1", 0), log_from(0, 50)))
}

test "an uploader has a quota" {
  var state = State {}
  state.logs.put(("R1", 0), Log { ..log_from(0, 100), bytes: max_bytes_per_uploader })
  file = log_file.parse(
    `{"start":{"receiver_time":"2027-01-01T00:00:00Z","true_time":"2027-01-01T00:00:00Z"},`
      + `"end":{"receiver_time":"2027-01-02T00:00:00Z","true_time":"2027-01-02T00:00:00Z"},`
      + `"pings":[]}`
  )
  now = Moment.from_ms(file.drift.end.true_time)
  expect state.add_log(("ann", 0), "R1", file, now) fails e and e.client_code() == "over_quota"

  // The room that's left would tell whoever holds the account after a reset how many pings it has.
  expect state.add_log(each(("bo", 0), ("ann", 1)), "R1", file, now) == :new
}

test "only its project changes a deployment, or an administrator if it's open" {
  expect is_allowed("ann", state => state.deployments.put(each("hidden", "new"), eel(none)))
  expect not is_allowed(each("bo", "admin"), state => state.deployments.put("hidden", eel(none)))
  expect not is_allowed(each("bo", "admin"), state => state.deployments.put("new", eel(none)))
  expect not is_allowed("bo", state => state.deployments.remove("open"))
  expect is_allowed("admin", state => state.deployments.remove("open"))

  moved = Deployment { ..eel(none), project: "another" }
  expect not is_allowed("ann", state => state.deployments.put("open", moved))
}

// What the pings of a crowded store are. Those of `unclaimed_days` are of deployed codes.
type Crowd = unclaimed_codes | unclaimed_days | contested | embargoed | assigned

const crowd_size = 150

// A store with 150 tags in the project "cod", and 150 daily logs of 150 pings each.
fn crowded(crowd: Crowd) -> State {
  var state = sample()
  state.projects.put("cod", Project { name: "Cod", members: ["bo"] })
  state.receivers.put("R2", Receiver { owner: "bo" })
  for tag in 0..crowd_size {
    var cod = Deployment { ..eel(none), project: "cod", code: "T{tag}" }
    if crowd == :unclaimed_days { cod.first_day = Date { year: 2000, month: 1, day: 1 } }
    if crowd == :embargoed and tag > 0 { cod.embargo_until = Date.of(2000, 1, 1) }
    if crowd == :contested { state.deployments.put("rival-{tag}", cod) }
    state.deployments.put("cod-{tag}", cod)
  }

  for day in 0..crowd_size {
    start = day * 24h.ms()
    state.logs.put(("R2", start), log_from(start, start + 1))
    for tag in 0..crowd_size {
      code = if crowd == :unclaimed_codes { "U{day}-{tag}" } else { "T{tag}" }
      key = (code, time.date(Moment.from_ms(start)), "R2", start)
      state.batches.put(key, Heard { readings: [Reading(start)] })
    }
  }

  state
}

// A request's limit is 4,096 times this one, which has room for 12 bytes for each ping.
test "a summary's memory doesn't grow with the pings, whatever they are and however it's asked for" {
  set_time_limit(5m)
  crowd = each(Crowd.all)
  state = Frozen.of(crowded(crowd))
  detections = match crowd {
    :assigned => crowd_size * crowd_size
    :embargoed => crowd_size
    else => 0
  }

  for subject in [Subject.everything, :project("cod"), :deployment("cod-0"), :receiver("R2")] {
    scope = Scope { subject, period: Period { from: none, to: none } }
    for by in [none] + Grouping.all.map(it => some(it)) {
      total = tasks.isolated(limits: tasks.Limits { memory: 256 << 10 }, () => {
        viewer = state.viewer_of("ann", user_rank, Moment.epoch())
        state.totals_of(viewer, scope, by).summary().total
      })

      expect total.detections
        == if subject is :deployment(_) { min(detections, crowd_size) } else { detections }
    }
  }
}
