// Has a stranger register a much-heard code thousands of times, and checks that reads stay quick.
//
// This starts in an empty folder, with the program's path in PROGRAM and its address in URL.
import exec
import json { Json }
import settings
import time { Date }
import web

data Made is Json { id: Text }
data Joined is Json { token: Text }
data Total { detections: Int }
data Summary is Json { total: Total }

const admin_token = "the-administrators-token"

// The code is heard once on each of these days, so it has as many batches as a log may.
const days = 50_000
const crowd = 3_000

// A read takes well under a second, and takes a minute if it tries each deployment for each batch.
const patience = 10s

fn start() -> exec.Child {
  program = settings.program("PROGRAM") else panic("PROGRAM isn't set")
  options = exec.Start {
    output: :pipe,
    error: :inherit,
    overrides: exec.any_environment(),
    env: [exec.Variable { name: "ADMIN_TOKENS", value: "root:{admin_token}" }],
  }

  :started(server) = exec.start(program, options) else panic("the server didn't start")
  if Exec.stream(server, :output)?.next() is none { panic("the server didn't start") }
  server
}

fn midnight(day: Int) -> Moment {
  (time.parse("1880-01-01T00:00:00Z") else panic("that's a time")) + 24h * day
}

fn date(day: Int) -> Date { time.date(midnight(day)) }

fn signed_in(token: Str) -> web.Client {
  url = settings.url("URL") else panic("URL isn't set")
  web.Client { site: web.site(url), auth: web.bearer_from_secret(token, url) }
}

data Person { api: web.Client, project: Text }

fn add_person(admin: web.Client) -> Person {
  joined = admin.post_json<Joined>("/users", `{"name":"Ann","roles":["owner","researcher"]}`)
  api = signed_in(joined.token)
  project = api.post_json<Made>("/projects", `{"name":"Salmon"}`).id
  Person { api, project }
}

fn Person.deploy(self, code: Str, first: Int, last: Int, is_hidden: Bool) -> Text {
  fields = json.object()
    .put("code", code)
    .put("animal", "Fish")
    .put("species", "Salmo salar")
    .put("first_day", date(first))
    .put("last_day", date(last))
    .put("embargo_until", if is_hidden { "9999-01-01" } else { "2000-01-01" })
  @api.post_json<Made>("/projects/{@project}/deployments", fields.finish()).id
}

data Comparison { receiver_time: Moment, true_time: Moment }
data Ping { code: Text, receiver_time: Moment }
data LogFile is Json { start: Comparison, end: Comparison, pings: List<Ping> }

fn comparison(day: Int) -> Comparison {
  Comparison { receiver_time: midnight(day), true_time: midnight(day) }
}

// The receiver is named after the code.
fn Person.upload(self, code: Str) {
  _ = @api.post("/receivers", :json(json.object().put("serial", code).finish()))
  pings = List.filled_by(days, day => Ping { code, receiver_time: midnight(day) })
  log = LogFile { start: comparison(0), end: comparison(days), pings }
  _ = @api.post("/receivers/{code}/logs", :json(json.encode(log)))
}

fn expect_total(api: web.Client, path: Url, detections: Int) {
  began = Clock.monotonic()
  found = api.get_json<Summary>(path).total.detections
  if Clock.monotonic() - began > patience { panic("{path} is slow") }
  if found != detections { panic("{path} counted {found}, and not {detections}") }
}

fn main() {
  server = start()
  admin = signed_in(admin_token)
  (ann, stranger) = (add_person(admin), add_person(admin))
  ann.upload("A")
  _ = ann.deploy("A", 0, days, is_hidden: false)
  for _ in 0..crowd { _ = stranger.deploy("A", -20, -10, is_hidden: true) }

  expect_total(ann.api, "/summary", days)
  if exec.stop(server, :term, 30s) is not :exited(0) { panic("the server didn't stop cleanly") }
}
