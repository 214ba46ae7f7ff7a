// Makes a user's writes. The library answers a used idempotency key before it runs the change, and
// that answer says whether the request is the same as the first. So access is checked before that.
import error
import server/http { Request, Response, SignedIn }
import server/saved_state { Edit }
import ./state { admin_rank, database, State, Viewer }

// `need_access` has to fail as `change` would for a caller who may not make it. `change` checks
// again, since access may be lost in between.
pub fn make<T: Copy + Owned>(
  request: Request,
  caller: SignedIn<Text>,
  need_access: pure fn(State, Viewer) -> T fails error.Error,
  change: Edit<State, Response>,
) -> Response {
  now = Clock.now()
  _ = database.read(request, state => need_access(state, state.viewer(caller, now))) catch refusal {
    return first_reply(request, caller, refusal) else fail refusal
  }

  database.write(request, caller, change)
}

// What a retry names may be gone, as after a removal. It still gets its first reply, which is
// withheld from a user who has lost any access since. An administrator loses a deployment to an
// embargo without that, so only gets the reply to a removal.
fn first_reply(request: Request, caller: SignedIn<Text>, refusal: error.Error) -> Response? {
  if caller.role == admin_rank and request.method != "DELETE" { return none }
  database.write(request, caller, (_, _) => fail refusal) catch _ { none }
}
