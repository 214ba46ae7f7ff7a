// Makes a user's writes. The library answers a used idempotency key before it runs the change, and
// that answer says whether the request is the same as the first. So access is checked before that.
import error
import server/http { Request, Response, SignedIn }
import server/marks
import server/saved_state { Tx }
import ./state { admin_rank, database, State, Viewer }

// `need_access` fails for a caller who may not make the write. It runs before the key is looked at,
// and again in the change, since access may be lost in between. `change` gets what it returned the
// second time.
pub fn make<T: Copy + Owned>(
  request: Request,
  caller: SignedIn<Text>,
  need_access: pure fn(State, Viewer) -> T fails error.Error,
  change: pure fn(edit State, edit Tx, take T) -> Response fails error.Error allowing marks.InTx,
) -> Response {
  now = Clock.now()
  _ = database.read(request, state => need_access(state, state.viewer(caller, now))) catch refusal {
    return first_reply(request, caller, refusal) else fail refusal
  }

  database.write(request, caller, (state, tx) => {
    found = need_access(state, state.writer(tx))
    change(edit state, edit tx, found)
  })
}

// What a retry names may be gone, as after a removal. It still gets its first reply, which is
// withheld from a user who has lost any access since. An administrator loses a deployment to an
// embargo without that, so only gets the reply to a removal.
fn first_reply(request: Request, caller: SignedIn<Text>, refusal: error.Error) -> Response? {
  if caller.role == admin_rank and request.method != "DELETE" { return none }
  database.write(request, caller, (_, _) => fail refusal) catch _ { none }
}
