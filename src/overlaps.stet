// The route that shows a project whom to settle a code with.
import server/http { Request, SignedIn }
import server/verbs { Verbs }
import ./long_reads
import ./names { Code }
import ./paging { bad_cursor, Listing, Paging }
import ./state { database, Overlap, OverlapKey }

pub fn add_routes(edit router: http.Router<Text>) {
  // This may read every deployment of the project's codes.
  router.with(long_reads.limits, group => group.read("GET /projects/:id/overlaps", list))
}

// A cursor has nothing that its page's last item doesn't.
fn cursor_of(overlap: Overlap) -> Text { "{overlap.code}~{overlap.deployment}~{overlap.project}" }

fn parse_cursor(cursor: Str) -> OverlapKey? {
  [code, deployment, project] = cursor.split('~').list() else return none
  (try Code.of(code), deployment, project)
}

fn list(caller: SignedIn<Text>, request: Request, id: Str, paging: Paging) -> Listing<Overlap> {
  after = parse_cursor(paging.cursor)
  if after is none and not paging.cursor.is_empty() { fail bad_cursor() }
  now = Clock.now()
  database.read(request, state => {
    // One more than a page shows whether there's another.
    var items = state.overlaps(state.viewer(caller, now), id, after, paging.limit + 1)
    next: Text? = if items.size > paging.limit { cursor_of(items[paging.limit - 1]) } else { none }
    items.truncate(paging.limit)
    Listing { items, next }
  })
}
