// The routes for visits, which say where an animal stayed and for how long.
import json { Json }
import server/http { Request, SignedIn }
import server/verbs { Verbs }
import ./names { Code }
import ./paging { bad_cursor, Listing, Paging }
import ./period { Period }
import ./state { database, State, Track, Viewer }
import ./stays { Gap, Search, Stay }
import ./tracks { Position }

// A visit may have any number of detections, so these give way to other requests.
const limits = http.Options { slow: :cut, memory: 1 << 30 }

pub fn add_routes(edit router: http.Router<Text>) {
  router.with(limits, group => {
    group.read("GET /deployments/:id/visits", of_deployment)
    group.read("GET /projects/:id/visits", of_project)
  })
}

type Suspects = keep

data Options is http.Query { gap: Gap = 3_600, suspects: Suspects? }

fn Options.search(self, period: Period) -> Search {
  Search { gap: @gap, keeps_suspects: @suspects is some(:keep), period }
}

data Visit {
  deployment: Text,
  code: Text,
  animal: Text,
  species: Text,
  station: Text?,
  latitude: F64?,
  longitude: F64?,
  receivers: List<Text>,
  arrived: Moment,
  left: Moment,
  detections: Int,
}

Visit is Json { writes_null = true }

fn Visit.of(track: Track, stay: Stay) -> Visit {
  Visit {
    deployment: track.id,
    code: track.deployment.code,
    animal: track.deployment.animal,
    species: track.deployment.species,
    station: stay.place?.station,
    latitude: stay.place?.latitude,
    longitude: stay.place?.longitude,
    receivers: stay.receivers.keys().sorted(),
    arrived: stay.arrived(),
    left: Moment.from_ms(stay.left),
    detections: stay.detections,
  }
}

// Where a page's last visit began. It's only compared and never looked up, so one that's made up
// can't tell an embargoed deployment from none.
data Cursor { code: Text, deployment: Text, first: Position }

fn Cursor.text(self) -> Text { "{@code}~{@deployment}~{tracks.cursor_of(@first)}" }

fn Cursor.parse(text: Str) -> Cursor? {
  (code, rest) = text.cut('~')
  (deployment, first) = (try rest).cut('~')
  Cursor { code: try Code.of(code), deployment, first: try tracks.parse_cursor(try first) }
}

fn Cursor.of(paging: Paging) -> Cursor? {
  if paging.cursor.is_empty() { return none }
  Cursor.parse(paging.cursor) else fail bad_cursor()
}

fn of_deployment(
  caller: SignedIn<Text>,
  request: Request,
  id: Str,
  options: Options,
  period: Period,
  paging: Paging,
) -> Listing<Visit> {
  after = Cursor.of(paging)
  if after is some(cursor) and cursor.deployment != id { fail bad_cursor() }
  now = Clock.now()
  database.read(request, state => {
    viewer = state.viewer(caller, now)
    page(state, viewer, [state.track(viewer, id)], options.search(period), after, paging.limit)
  })
}

fn of_project(
  caller: SignedIn<Text>,
  request: Request,
  id: Str,
  options: Options,
  period: Period,
  paging: Paging,
) -> Listing<Visit> {
  (after, now) = (Cursor.of(paging), Clock.now())
  database.read(request, state => {
    viewer = state.viewer(caller, now)
    among = state.tracks_of(viewer, id, after.map(it => (it.code, it.deployment)))
    page(state, viewer, among, options.search(period), after, paging.limit)
  })
}

fn page(
  state: State,
  viewer: Viewer,
  among: [Track],
  search: Search,
  after: Cursor?,
  limit: paging.PageSize,
) -> Listing<Visit> {
  proved require every track in among { state.is_track(viewer, track) }

  // One more than a page shows whether there's another.
  found = find(state, viewer, among, search, after, limit + 1)
  next: Text? = if found.size > limit {
    (at, stay) = found[limit - 1]
    Cursor { code: among[at].deployment.code, deployment: among[at].id, first: stay.first }.text()
  } else {
    none
  }

  Listing { items: found.first_items(limit).map(((at, stay)) => Visit.of(among[at], stay)), next }
}

// The first `count` stays, each with its track's position. The tracks begin at the cursor's, or
// later.
fn find(
  state: State,
  viewer: Viewer,
  among: [Track],
  search: Search,
  after: Cursor?,
  count: Size,
) -> List<(Size, Stay)> {
  proved require every track in among { state.is_track(viewer, track) }

  var found = List<(Size, Stay)>()
  for at, track in among {
    if found.size >= count { break }
    resumes = after?.deployment == track.id and after?.code == track.deployment.code
    position = if resumes { after?.first } else { none }
    for stay in take stays.find(state, viewer, track, search, position, count - found.size) {
      found.push((at, stay))
    }
  }

  found
}
