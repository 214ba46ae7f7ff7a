// The routes for accounts and their tokens.
import codec
import error
import json { Json }
import server/auth
import server/http { Created, Reply, Request, Response, SignedIn, Staff }
import server/saved_state { Tx }
import server/verbs { Verbs }
import ./names { Name }
import ./paging { Listing, Paging }
import ./state { database, Role, State, Token, User }
import ./writes

const max_tokens_per_user = 20

pub fn add_routes(edit router: http.Router<Text>) {
  router.write("POST /users", create)
  router.read("GET /users", list)
  router.write("PUT /users/:id", change)
  router.write("POST /users/:id/token", reset_token)
  router.write("DELETE /me/tokens/:id", revoke_token)

  // No other route accepts a first token.
  router.with(http.Options { caller_kinds: ["_", "first"] }, group => {
    group.read("GET /me", show_own)
    group.write("POST /me/tokens", add_token)
  })
}

data UserFields is Json { name: Name, roles: List<Role> }
data UserReply is Json { id: Text, name: Text, roles: List<Role> }
data TokenReply is Json { id: Text, issued: Moment }
data NewTokenReply is Json { id: Text, issued: Moment, exchanged: Bool }
data OwnReply is Json { id: Text, name: Text, roles: List<Role>, tokens: List<TokenReply> }

fn UserFields.user(self) -> User {
  User { name: @name, roles: Role.all.filter(role => @roles.has(role)) }
}

fn reply(id: Str, user: User) -> UserReply { UserReply { id, name: user.name, roles: user.roles } }

// Saves a new token's hash, and adds the token to the response, which is the only time it's shown.
fn issue_token(edit state: State, take row: Token, take response: Response) -> Response {
  token = auth.new_token()
  state.tokens.insert(codec.hex(token.hash), row)
  response.with_token("token", token)
}

fn first_token(tx: Tx, user: Str) -> Token {
  Token { id: names.new_id(), user, issued: tx.now, is_first: true }
}

fn create(admin: Staff<Text>, request: Request, fields: UserFields) -> Response {
  database.write(request, admin, (state, tx) => {
    (id, user) = (names.new_id(), fields.user())
    state.users.insert(id, user)
    issue_token(edit state, first_token(tx, id), Created(reply(id, user)).respond())
  })
}

fn list(_: Staff<Text>, request: Request, paging: Paging) -> Listing<UserReply> {
  database.read(request, state => {
    Listing.of(state.users.all().page(paging.cursor, paging.limit, (id, user) => reply(id, user)))
  })
}

fn change(admin: Staff<Text>, request: Request, id: Str, fields: UserFields) -> Response {
  database.write(request, admin, (state, tx) => {
    user = User { ..fields.user(), resets: error.found(state.users.get(id)).resets }
    state.users.put(id, user)
    tx.withhold_stored_responses(id)
    http.json_of(200, reply(id, user))
  })
}

// Replaces all of a user's tokens with a first one, for when theirs is lost or stolen.
fn reset_token(admin: Staff<Text>, request: Request, id: Str) -> Response {
  response = database.write(request, admin, (state, tx) => {
    user = error.found(state.users.get(id))
    if state.is_in_a_project(id) {
      fail error.conflict("Their projects have to remove them first.", code: "in_a_project")
    }

    state.users.put(id, User { ..user, resets: user.resets + 1 })
    for hash in state.tokens.all_with_key(it => it.user, id).keys() { state.tokens.remove(hash) }
    tx.withhold_stored_responses(id)
    issue_token(edit state, first_token(tx, id), Created(reply(id, user)).respond())
  })

  // The account may be in other hands from now on, and a key may say what it was used for. There
  // can be too many for one change, but nobody has a token until they're gone.
  while database.change(admin, (_, tx) => tx.remove_idempotency_keys(id)) {}
  response
}

fn show_own(caller: SignedIn<Text>, request: Request) -> OwnReply {
  database.read(request, state => {
    user = state.account(caller.id)
    tokens = state.tokens.all_with_key(it => it.user, caller.id).values().sorted_by(it => it.issued)
    OwnReply {
      id: caller.id,
      name: user.name,
      roles: user.roles,
      tokens: tokens.map(token => TokenReply { id: token.id, issued: token.issued }),
    }
  })
}

// This revokes a first token, which is its user's only one, and so is the caller's. A full token
// works until it's revoked.
fn add_token(caller: SignedIn<Text>, request: Request) -> Response {
  writes.make(
    request,
    caller,
    (state, _) => state.account(caller.id),
    (state, tx, _) => {
      own = state.tokens.all_with_key(it => it.user, tx.user_id).to_list()
      if own.size >= max_tokens_per_user {
        fail error.conflict("You have too many tokens.", code: "over_quota")
      }

      (id, exchanged) = (names.new_id(), own.any(((_, token)) => token.is_first))
      response = issue_token(
        edit state,
        Token { id, user: tx.user_id, issued: tx.now },
        Created(NewTokenReply { id, issued: tx.now, exchanged }).respond(),
      )

      for (hash, token) in own {
        if token.is_first { state.tokens.remove(hash) }
      }

      response
    },
  )
}

fn hash_of_own_token(state: State, user: Str, id: Str) -> Text {
  own = state.tokens.all_with_key(it => it.user, user).to_list()
  error.found(own.first_where(((_, token)) => token.id == id)).0
}

fn revoke_token(caller: SignedIn<Text>, request: Request, id: Str) -> Response {
  writes.make(
    request,
    caller,
    (state, _) => hash_of_own_token(state, caller.id, id),
    (state, tx, hash) => {
      if state.tokens.count_by(it => it.user, tx.user_id) == 1 {
        fail error.conflict("That's your only token.", code: "last_token")
      }

      state.tokens.remove(hash)
      http.empty(204)
    },
  )
}
