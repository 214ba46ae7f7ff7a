// Who may do what. Handlers ask here, and don't test the caller themselves.
part of state

// The user whom this token signs in, unless it's been revoked or they're suspended.
pub fn State.holder_of(self, token_hash: Str) -> Text? {
  token = try @tokens.get(token_hash)
  user = try @users.get(token.user)
  if user.roles.is_empty() { none } else { token.user }
}

// The caller's own row, which an administrator doesn't have.
pub fn State.account(self, id: Str) -> User {
  @users.get(id) else fail error.forbidden("An administrator has no account.")
}
