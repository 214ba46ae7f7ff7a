// The route that shows a project whom to settle a code with.
import server/http { Request, SignedIn }
import server/verbs { Verbs }
import ./long_reads
import ./names { Code }
import ./paging { Listing, Paging }
import ./state { database, Overlap, OverlapKey }

pub fn add_routes(edit router: http.Router<Text>) {
  // This may read every deployment of the project's codes.
  router.with(long_reads.limits, group => group.read("GET /projects/:id/overlaps", list))
}

// A cursor has nothing that its page's last item doesn't.
fn cursor_of(overlap: Overlap) -> Text { "{overlap.code}~{overlap.deployment}~{overlap.project}" }

fn parse_cursor(cursor: Str) -> OverlapKey? {
  [code, deployment, project] = cursor.split('~').list() else return none
  (try Code.of(code), deployment, project)
}

fn list(caller: SignedIn<Text>, request: Request, id: Str, paging: Paging) -> Listing<Overlap> {
  (after, now) = (paging.after(parse_cursor), Clock.now())
  database.read(request, state => {
    viewer = state.viewer(caller, now)
    Listing.fetch(paging.limit, count => state.overlaps(viewer, id, after, count), cursor_of)
  })
}
