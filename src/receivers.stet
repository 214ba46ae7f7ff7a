// The routes for receivers. A receiver goes by its serial number, and can be registered only once,
// so that two colleagues can't each upload its log.
import error
import json { Json }
import server/http { Created, Reply, Request, Response, SignedIn, Staff }
import server/verbs { Verbs }
import ./names { Code }
import ./paging { Listing, Paging }
import ./state { database, Receiver }
import ./writes

const max_receivers_per_owner = 10_000

pub fn add_routes(edit router: http.Router<Text>) {
  router.write("POST /receivers", register)
  router.read("GET /receivers", list)
  router.write("PUT /receivers/:serial/owner", transfer)
}

data NewReceiver is Json { serial: Code }
data NewOwner is Json { owner: Text }
data ReceiverReply is Json { serial: Text, owner: Text }

fn register(caller: SignedIn<Text>, request: Request, new: NewReceiver) -> Response {
  serial = names.normalize(new.serial)
  writes.make(
    request,
    caller,
    (_, viewer) => viewer.need_role(:owner),
    (state, tx, _) => {
      if state.receivers.has(serial) {
        fail error.conflict("That receiver is already registered.", code: "taken")
      }

      if state.receivers.count_by(it => it.owner, tx.user_id) >= max_receivers_per_owner {
        fail error.conflict("You have too many receivers.", code: "over_quota")
      }

      state.receivers.insert(serial, Receiver { owner: tx.user_id })
      Created(ReceiverReply { serial, owner: tx.user_id }).respond()
    },
  )
}

fn list(_: SignedIn<Text>, request: Request, paging: Paging) -> Listing<ReceiverReply> {
  database.read(request, state => {
    Listing.of(state.receivers.all().page(paging.cursor, paging.limit, (serial, receiver) => {
      ReceiverReply { serial, owner: receiver.owner }
    }))
  })
}

// For a receiver that was sold, or registered by the wrong person.
fn transfer(admin: Staff<Text>, request: Request, serial: Code, new: NewOwner) -> Response {
  key = names.normalize(serial)
  database.write(request, admin, (state, tx) => {
    previous = error.found(state.receivers.get(key))
    if not (state.users.get(new.owner) is some(user) and user.roles.has(:owner)) {
      fail error.conflict("That isn't a user with the owner role.", code: "not_an_owner")
    }

    state.receivers.put(key, Receiver { ..previous, owner: new.owner })
    tx.withhold_stored_responses(previous.owner)
    http.json_of(200, ReceiverReply { serial: key, owner: new.owner })
  })
}
