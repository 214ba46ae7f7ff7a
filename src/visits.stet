// The routes for visits, which say where an animal stayed and for how long.
import csv
import error
import json { Json }
import server/http { Request, Response, SignedIn }
import server/verbs { Verbs }
import ./long_reads
import ./names { Code }
import ./paging { bad_cursor, Listing, PageSize, Paging }
import ./period { Period }
import ./sheet { text_cell }
import ./state { database, State, Track, Viewer }
import ./stays { Gap, Search, Stay }
import ./tracks { Position }

const max_visits_per_file = 200_000

pub fn add_routes(edit router: http.Router<Text>) {
  router.with(long_reads.limits, group => {
    group.read("GET /deployments/:id/visits", of_deployment)
    group.read("GET /projects/:id/visits", of_project)
  })
}

data Visit {
  deployment: Text,
  code: Text,
  animal: Text,
  species: Text,
  station: Text?,
  latitude: F64?,
  longitude: F64?,
  receivers: List<Text>,
  arrived: Moment,
  left: Moment,
  detections: Int,
}

Visit is Json { writes_null = true }

fn Visit.of(track: Track, stay: Stay) -> Visit {
  Visit {
    deployment: track.id,
    code: track.deployment.code,
    animal: track.deployment.animal,
    species: track.deployment.species,
    station: stay.place?.station,
    latitude: stay.place?.latitude,
    longitude: stay.place?.longitude,
    receivers: stay.receivers.keys().sorted(),
    arrived: stay.arrived(),
    left: Moment.from_ms(stay.left),
    detections: stay.detections,
  }
}

const columns: List<Text> = [
  "deployment", "code", "animal", "species", "station", "latitude", "longitude", "receivers",
  "arrived", "left", "detections",
]

// Ids, codes and serials begin with a letter or a digit, so only the names could be formulas.
fn Visit.cells(self) -> List<Text> {
  [
    @deployment,
    @code,
    text_cell(@animal),
    text_cell(@species),
    text_cell(@station else ""),
    @latitude.map(it => "{it}") else "",
    @longitude.map(it => "{it}") else "",
    @receivers.join(" "),
    "{@arrived}",
    "{@left}",
    "{@detections}",
  ]
}

// Where a page's last visit began. It's only compared and never looked up, so one that's made up
// can't tell an embargoed deployment from none.
data Cursor { code: Text, deployment: Text, first: Position }

fn Cursor.of(track: Track, stay: Stay) -> Cursor {
  Cursor { code: track.deployment.code, deployment: track.id, first: stay.first }
}

fn Cursor.text(self) -> Text { "{@code}~{@deployment}~{tracks.cursor_of(@first)}" }

fn Cursor.parse(text: Str) -> Cursor? {
  (code, rest) = text.cut('~')
  (deployment, first) = (try rest).cut('~')
  Cursor { code: try Code.of(code), deployment, first: try tracks.parse_cursor(try first) }
}

type Suspects = keep
type Format = json | csv

data Options is http.Query { gap: Gap = 3_600, suspects: Suspects?, format: Format? }

// What a request asks for. A file has no `limit`, and starts at the beginning.
data Asked { search: Search, after: Cursor?, limit: PageSize? }

fn Asked.of(options: Options, period: Period, paging: Paging) -> Asked {
  search = Search { gap: options.gap, keeps_suspects: options.suspects is some(:keep), period }
  after = paging.after(Cursor.parse)
  match options.format else :json {
    :json => Asked { search, after, limit: paging.limit }
    :csv => Asked { search, after: none, limit: none }
  }
}

fn of_deployment(
  caller: SignedIn<Text>,
  request: Request,
  id: Str,
  options: Options,
  period: Period,
  paging: Paging,
) -> Response {
  (asked, now) = (Asked.of(options, period, paging), Clock.now())
  if asked.after is some(cursor) and cursor.deployment != id { fail bad_cursor() }
  database.read(request, state => {
    viewer = state.viewer(caller, now)
    respond(state, viewer, [state.track(viewer, id)], asked)
  })
}

fn of_project(
  caller: SignedIn<Text>,
  request: Request,
  id: Str,
  options: Options,
  period: Period,
  paging: Paging,
) -> Response {
  (asked, now) = (Asked.of(options, period, paging), Clock.now())
  database.read(request, state => {
    viewer = state.viewer(caller, now)
    among = state.tracks_of(viewer, id, asked.after.map(it => (it.code, it.deployment)))
    respond(state, viewer, among, asked)
  })
}

fn respond(state: State, viewer: Viewer, among: [Track], asked: Asked) -> Response {
  proved require every track in among { state.is_track(viewer, track) }

  if asked.limit is some(limit) {
    return http.json_of(200, page(state, viewer, among, asked.search, asked.after, limit))
  }

  text = file(state, viewer, among, asked.search)
  http.bytes(200, "text/csv; charset=utf-8", text.into_bytes())
}

fn file(state: State, viewer: Viewer, among: [Track], search: Search) -> Text {
  proved require every track in among { state.is_track(viewer, track) }

  found = find(state, viewer, among, search, none, max_visits_per_file + 1)
  if found.size > max_visits_per_file {
    fail error.bad_request(
      "That's more than 200,000 visits. Ask for fewer days, or for one deployment.",
      code: "too_many_visits",
    )
  }

  var writer = csv.Writer.for_programs(',')
  writer.write_row(columns)
  for (at, stay) in found { writer.write_row(Visit.of(among[at], stay).cells()) }
  writer.take_text()
}

fn page(
  state: State,
  viewer: Viewer,
  among: [Track],
  search: Search,
  after: Cursor?,
  limit: PageSize,
) -> Listing<Visit> {
  proved require every track in among { state.is_track(viewer, track) }

  found = Listing.fetch(
    limit,
    count => find(state, viewer, among, search, after, count),
    ((at, stay)) => Cursor.of(among[at], stay).text(),
  )
  Listing { items: found.items.map(((at, stay)) => Visit.of(among[at], stay)), next: found.next }
}

// The first `count` stays, each with its track's position. The tracks begin at the cursor's, or
// later.
fn find(
  state: State,
  viewer: Viewer,
  among: [Track],
  search: Search,
  after: Cursor?,
  count: Size,
) -> List<(Size, Stay)> {
  proved require every track in among { state.is_track(viewer, track) }

  var found = List<(Size, Stay)>()
  for at, track in among {
    if found.size >= count { break }
    resumes = after?.deployment == track.id and after?.code == track.deployment.code
    position = if resumes { after?.first } else { none }
    for stay in take stays.find(state, viewer, track, search, position, count - found.size) {
      found.push((at, stay))
    }
  }

  found
}
