// The routes that show held detections, so that someone can mend the deployments.
import json { Json }
import time { Date }
import server/http { Request, SignedIn, Staff }
import server/verbs { Verbs }
import ./names { Code }
import ./paging { Listing, Paging }
import ./state { database, Sighting }

pub fn add_routes(edit router: http.Router<Text>) {
  // This may read every batch to fill a page, so it gives way to other requests.
  router.with(http.Options { slow: :cut }, group => group.read("GET /held", list_all))
  router.read("GET /deployments/:id/held", list_contested)
}

type Reason = unclaimed | contested

data HeldReply is Json {
  code: Text,
  day: Date,
  receiver: Text,
  detections: Int,
  first: Moment,
  last: Moment,
  reason: Reason,
  deployments: List<Text>,
}

fn reply(sighting: Sighting) -> HeldReply? {
  deployments: List<Text> = match sighting.route {
    :assigned(_) => return none
    :unclaimed => []
    :contested(ids) => ids
  }

  HeldReply {
    code: sighting.code,
    day: sighting.day,
    receiver: sighting.receiver,
    detections: sighting.readings.size,
    first: sighting.first_time(),
    last: sighting.last_time(),
    reason: if deployments.is_empty() { :unclaimed } else { :contested },
    deployments,
  }
}

data OfCode is http.Query { code: Code? }

fn list_all(
  admin: Staff<Text>,
  request: Request,
  only: OfCode,
  paging: Paging,
) -> Listing<HeldReply> {
  (caller, now) = (http.caller_of_staff(admin), Clock.now())
  code = only.code.map(it => names.normalize(it))
  database.read(request, state => {
    Listing.of(state.sightings_of_code(state.viewer(caller, now), code, paging, reply))
  })
}

fn list_contested(
  caller: SignedIn<Text>,
  request: Request,
  id: Str,
  paging: Paging,
) -> Listing<HeldReply> {
  now = Clock.now()
  database.read(request, state => {
    Listing.of(state.sightings_during(state.viewer(caller, now), id, paging, reply))
  })
}
