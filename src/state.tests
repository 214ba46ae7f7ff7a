// These tests break each rule in `State.rules` on purpose. The routes never do, so nothing else
// would notice if a rule were weakened or removed.

fn sample() -> State {
  var state = State {}
  for id in ["ann", "bo"] {
    state.users.put(id, User { name: id, roles: [:owner, :researcher] })
  }

  state.tokens.put("hash", token_of("ann"))
  state.projects.put("eels", Project { name: "Eels", members: ["ann"] })
  state.receivers.put("R1", Receiver { owner: "ann" })
  state
}

fn token_of(user: Str) -> Token { Token { id: "t", user, issued: Moment.epoch() } }

// Returns whether the rules let this user, or "admin", make this edit to the sample.
fn is_allowed(user_id: Str, make_edit: fn(edit State)) -> Bool {
  before = sample()
  rank = if user_id == "admin" { admin_rank } else { user_rank }
  var after = copy before, tx = saved_state.fake_tx(user_id, Moment.epoch(), rank)
  make_edit(edit after)
  saved_state.run_rules(before, after, edit tx)
  tx.broken_rule is none
}

test "only an administrator changes users" {
  user = User { name: "Ann", roles: [:owner] }
  expect is_allowed("admin", state => state.users.put("ann", user))
  expect not is_allowed("ann", state => state.users.put("ann", user))
}

test "only its user or an administrator changes a token" {
  expect is_allowed(each("ann", "admin"), state => state.tokens.remove("hash"))
  expect not is_allowed("bo", state => state.tokens.remove("hash"))
  expect not is_allowed("bo", state => state.tokens.put("other", token_of("ann")))
}

test "nobody else gets a token for a project's member" {
  expect is_allowed("ann", state => state.tokens.put("other", token_of("ann")))
  expect is_allowed("admin", state => state.tokens.put("other", token_of("bo")))
  expect not is_allowed("admin", state => state.tokens.put("other", token_of("ann")))
}

test "only its members change a project" {
  with_bo = Project { name: "Eels", members: ["ann", "bo"] }
  expect is_allowed("ann", state => state.projects.put("eels", with_bo))
  expect not is_allowed(each("bo", "admin"), state => state.projects.put("eels", with_bo))
}

test "only an administrator transfers a receiver" {
  expect is_allowed("admin", state => state.receivers.put("R1", Receiver { owner: "bo" }))
  expect not is_allowed("bo", state => state.receivers.put("R1", Receiver { owner: "bo" }))
}
