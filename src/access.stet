// Who may do what. A handler asks here or in embargo.stet, or takes a `Staff` caller. There's one
// more test of the caller, in `writes.first_reply`, for which of an administrator's retries get a
// reply.
part of state

// The token with this hash, unless it's been revoked or its user is suspended.
pub fn State.live_token(self, token_hash: Str) -> Token? {
  claim every token: Token {
    (result == some(token))
      == (@tokens.row(token_hash) == some(token)
        and @users.row(token.user) is some(user)
        and user.roles.size > 0)
  }

  token = try @tokens.get(token_hash)
  user = try @users.get(token.user)
  if user.roles.is_empty() { none } else { token }
}

// The caller's own row, which an administrator doesn't have.
pub fn State.account(self, id: Str) -> User {
  @users.get(id) else fail error.forbidden("An administrator has no account.")
}

pub fn State.uploader(self, id: Str) -> Uploader { (id, @account(id).resets) }

// Who is asking, and when. It can't be saved, so each read or change looks the caller up afresh.
pub check Viewer { id: Text, is_admin: Bool, roles: List<Role>, now: Moment }

pub fn State.viewer(self, caller: http.SignedIn<Text>, now: Moment) -> Viewer {
  claim result.id == caller.id
    and result.now == now
    and result.is_admin == (caller.role == admin_rank)

  @viewer_of(caller.id, caller.role, now)
}

// The viewer whom a change is for.
pub fn State.writer(self, tx: Tx) -> Viewer { @viewer_of(tx.user_id, tx.role, tx.now) }

fn State.viewer_of(self, id: Str, rank: Int, now: Moment) -> Viewer {
  // An administrator has no roles, and so is in no project. Anyone else has those that are stored.
  claim result.id == id and result.now == now and result.is_admin == (rank == admin_rank)
  claim if result.is_admin {
    result.roles.is_empty()
  } else {
    @users.row(id)?.roles == some(result.roles)
  }

  if rank == admin_rank { return Viewer { id, is_admin: true, roles: [], now } }
  user = @users.get(id) else panic("a user is never removed")
  Viewer { id, is_admin: false, roles: user.roles, now }
}

pub fn Viewer.need_role(self, role: Role) {
  if not @roles.has(role) { fail error.forbidden("You don't have the role for that.") }
}

// A membership only counts while its holder is a researcher.
fn State.is_member(self, viewer: Viewer, project_id: Str) -> Bool {
  viewer.roles.has(:researcher) and @has_member(project_id, viewer.id)
}

fn State.has_member(self, project_id: Str, user: Str) -> Bool {
  @projects.read(project_id, project => project.members.has(user)) == true
}

pub fn State.is_in_a_project(self, user: Str) -> Bool {
  @projects.count_by(it => it.member, user) > 0
}

pub fn State.own_project(self, viewer: Viewer, id: Str) -> Project {
  project = error.found(@projects.get(id))
  if not @is_member(viewer, id) { fail error.forbidden("You aren't in that project.") }
  project
}

pub fn State.need_own_receiver(self, viewer: Viewer, serial: Str) {
  if error.found(@receivers.get(serial)).owner != viewer.id {
    fail error.forbidden("That isn't your receiver.")
  }

  viewer.need_role(:owner)
}
