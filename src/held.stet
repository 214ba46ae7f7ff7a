// The routes that show held detections, so that someone can mend the deployments.
import server/http { Request, SignedIn, Staff }
import server/verbs { Verbs }
import ./long_reads
import ./names { Code }
import ./paging { Listing, Paging }
import ./state { database, Held }

pub fn add_routes(edit router: http.Router<Text>) {
  // This may read every deployment and batch to fill a page.
  router.with(long_reads.limits, group => group.read("GET /held", list_all))
  router.read("GET /deployments/:id/held", list_contested)
}

data OfCode is http.Query { code: Code? }

fn list_all(admin: Staff<Text>, request: Request, only: OfCode, paging: Paging) -> Listing<Held> {
  (caller, now) = (http.caller_of_staff(admin), Clock.now())
  code = only.code.map(it => names.normalize(it))
  database.read(request, state => {
    Listing.of(state.held_of_code(state.viewer(caller, now), code, paging))
  })
}

fn list_contested(
  caller: SignedIn<Text>,
  request: Request,
  id: Str,
  paging: Paging,
) -> Listing<Held> {
  now = Clock.now()
  database.read(request, state => {
    Listing.of(state.held_during(state.viewer(caller, now), id, paging))
  })
}
