// Has a stranger register a much-heard code thousands of times, in each of several ways, and checks
// that every route which reads detections or overlaps stays quick and right.
//
// This starts in an empty folder, with the program's path in PROGRAM and its address in URL.
import exec
import json { Json }
import settings
import time { Date }
import web

data Made is Json { id: Text }
data Joined is Json { token: Text }
data Total { detections: Int }
data Reply is Json { total: Total?, items: List<json.RawJson> = [] }  // a summary or a page

const admin_token = "the-administrators-token"

// Each code is heard once on each of these days, so it has as many batches as a log may.
const days = 50_000
const crowd = 3_000

// A read takes well under a second, and takes a minute if it tries each deployment for each batch.
const patience = 10s

fn start() -> exec.Child {
  program = settings.program("PROGRAM") else panic("PROGRAM isn't set")
  options = exec.Start {
    output: :pipe,
    error: :inherit,
    overrides: exec.any_environment(),
    env: [exec.Variable { name: "ADMIN_TOKENS", value: "root:{admin_token}" }],
  }

  :started(server) = exec.start(program, options) else panic("the server didn't start")
  if Exec.stream(server, :output)?.next() is none { panic("the server didn't start") }
  server
}

fn midnight(day: Int) -> Moment {
  (time.parse("1880-01-01T00:00:00Z") else panic("that's a time")) + 24h * day
}

fn date(day: Int) -> Date { time.date(midnight(day)) }

fn signed_in(token: Str) -> web.Client {
  url = settings.url("URL") else panic("URL isn't set")
  web.Client { site: web.site(url), auth: web.bearer_from_secret(token, url) }
}

data Person { api: web.Client, project: Text }

fn add_person(admin: web.Client) -> Person {
  joined = admin.post_json<Joined>("/users", `{"name":"Ann","roles":["owner","researcher"]}`)
  api = signed_in(signed_in(joined.token).post_json<Joined>("/me/tokens", "\{}").token)
  project = api.post_json<Made>("/projects", `{"name":"Salmon"}`).id
  Person { api, project }
}

fn Person.deploy(self, code: Str, first: Int, last: Int, is_hidden: Bool) -> Text {
  fields = json.object()
    .put("code", code)
    .put("animal", "Fish")
    .put("species", "Salmo salar")
    .put("first_day", date(first))
    .put("last_day", date(last))
    .put("embargo_until", if is_hidden { "9999-01-01" } else { "2000-01-01" })
  @api.post_json<Made>("/projects/{@project}/deployments", fields.finish()).id
}

data Comparison { receiver_time: Moment, true_time: Moment }
data Ping { code: Text, receiver_time: Moment }
data LogFile is Json { start: Comparison, end: Comparison, pings: List<Ping> }

fn comparison(day: Int) -> Comparison {
  Comparison { receiver_time: midnight(day), true_time: midnight(day) }
}

// The receiver is named after the code.
fn Person.upload(self, code: Str) {
  _ = @api.post("/receivers", :json(json.object().put("serial", code).finish()))
  pings = List.filled_by(days, day => Ping { code, receiver_time: midnight(day) })
  log = LogFile { start: comparison(0), end: comparison(days), pings }
  _ = @api.post("/receivers/{code}/logs", :json(json.encode(log)))
}

// Fails unless the read is quick, and finds that many detections or items.
fn expect_read(api: web.Client, path: Url, wanted: Int) {
  began = Clock.monotonic()
  reply = api.get_json<Reply>(path)
  if Clock.monotonic() - began > patience { panic("{path} is slow") }
  found = reply.total?.detections else reply.items.size
  if found != wanted { panic("{path} found {found}, and not {wanted}") }
}

// Where the stranger's deployments lie, and how many of Ann's days that leaves her or contests in
// the open. Each way has its own code.
table Crowding     | assigned: Int | contested: Int | overlaps: Int {
  hidden_elsewhere | days          | 0              | 0
  open_elsewhere   | days          | 0              | 0
  hidden_day_each  | days - crowd  | 0              | 1
  open_day_each    | days - crowd  | crowd          | 1
  open_throughout  | 0             | days           | 1
  one_hidden       | 0             | 0              | 1
}

fn Person.crowd_in(self, code: Str, crowding: Crowding, at: Int) -> Text {
  match crowding {
    :hidden_elsewhere => @deploy(code, -2 - at, -1, is_hidden: true)
    :open_elsewhere => @deploy(code, days + at, days + at, is_hidden: false)
    :hidden_day_each => @deploy(code, at, at, is_hidden: true)
    :open_day_each => @deploy(code, days - 1 - at, days - 1 - at, is_hidden: false)
    :open_throughout => @deploy(code, -at, days, is_hidden: false)
    :one_hidden => @deploy(code, -at, days, is_hidden: at == crowd / 2)
  }
}

fn main() {
  server = start()
  admin = signed_in(admin_token)
  var assigned = 0
  for crowding in Crowding.all {
    (ann, stranger, code) = (add_person(admin), add_person(admin), "C{Int(crowding)}")
    ann.upload(code)
    fish = ann.deploy(code, 0, days - 1, is_hidden: false)
    for at in 0..crowd { _ = stranger.crowd_in(code, crowding, at) }

    assigned += crowding.assigned
    expect_read(ann.api, "/summary", assigned)
    expect_read(ann.api, "/projects/{ann.project}/summary", crowding.assigned)
    expect_read(ann.api, "/projects/{stranger.project}/summary", 0)
    expect_read(ann.api, "/deployments/{fish}/summary", crowding.assigned)
    expect_read(ann.api, "/receivers/{code}/summary", crowding.assigned)
    expect_read(ann.api, "/deployments/{fish}/detections?limit=5", min(crowding.assigned, 5))
    visits = min(crowding.assigned, 5)
    expect_read(ann.api, "/deployments/{fish}/visits?suspects=keep&limit=5", visits)
    expect_read(ann.api, "/projects/{ann.project}/visits?suspects=keep&limit=5", visits)
    expect_read(ann.api, "/projects/{stranger.project}/visits?suspects=keep", 0)
    expect_read(ann.api, "/deployments/{fish}/held?limit=5", min(crowding.contested, 5))
    expect_read(ann.api, "/projects/{ann.project}/overlaps", crowding.overlaps)
    expect_read(admin, "/held?code={code}&limit=5", min(crowding.contested, 5))
  }

  expect_read(admin, "/held?limit=5", 5)
  if exec.stop(server, :term, 30s) is not :exited(0) { panic("the server didn't stop cleanly") }
}
