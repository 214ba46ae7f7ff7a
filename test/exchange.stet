// The steps that the scripts here and in slow/ share. A script starts in an empty folder, with the
// built program's path in PROGRAM and its address in URL.
import exec
import json { Json }
import settings
import tasks
import time { Date }
import web

const admin_token = "the-administrators-token"

pub fn start() -> exec.Child {
  program = settings.program("PROGRAM") else panic("PROGRAM isn't set")
  options = exec.Start {
    output: :pipe,
    error: :inherit,
    overrides: exec.any_environment(),
    env: [exec.Variable { name: "ADMIN_TOKENS", value: "root:{admin_token}" }],
  }

  :started(server) = exec.start(program, options) else panic("the server didn't start")
  if Exec.stream(server, :output)?.next() is none { panic("the server didn't start") }
  server
}

pub fn stop(server: exec.Child) {
  if exec.stop(server, :term, 30s) is not :exited(0) { panic("the server didn't stop cleanly") }
}

pub fn with_server<E>(steps: fn() fails E) {
  server = start()
  steps()
  stop(server)
}

fn signed_in(token: Str) -> web.Client {
  url = settings.url("URL") else panic("URL isn't set")
  web.Client { site: web.site(url), auth: web.bearer_from_secret(token, url) }
}

pub fn admin() -> web.Client { signed_in(admin_token) }

data Made is Json { id: Text }
data Issued is Json { token: Text }

// Adds a user who has both roles, and signs in with their full token.
pub fn add_user() -> web.Client {
  first = admin().post_json<Issued>("/users", `{"name":"Ann","roles":["owner","researcher"]}`)
  signed_in(signed_in(first.token).post_json<Issued>("/me/tokens", "\{}").token)
}

pub fn add_project(api: web.Client) -> Text {
  api.post_json<Made>("/projects", `{"name":"Cod"}`).id
}

pub fn add_receiver(api: web.Client, serial: Str) {
  _ = api.post("/receivers", :json(json.object().put("serial", serial).finish()))
}

// Registers a deployment, and returns its id.
pub fn deploy(
  api: web.Client,
  project: Str,
  code: Str,
  first_day: Date,
  last_day: Date? = none,
  embargo_until: Date? = none,
) -> Text {
  fields = json.object()
    .put("code", code)
    .put("animal", "Fish {code}")
    .put("species", "Gadus morhua")
    .put("first_day", first_day)
    .put("last_day", last_day)
    .put("embargo_until", embargo_until)
  api.post_json<Made>("/projects/{project}/deployments", fields.finish()).id
}

// Registers each code from that day on, and returns the ids in the same order.
pub fn deploy_all(api: web.Client, project: Str, codes: [Text], first_day: Date) -> List<Text> {
  tasks.map_index(codes.size, max_tasks: 8, i => deploy(api, project, codes[i], first_day))
}

pub fn days_after(first: Date, days: Int) -> Date {
  first.plus_days(days) else panic("that isn't a day")
}

pub data Ping { code: Text, receiver_time: Moment }
data Place { station: Text, latitude: F64 = 44.5, longitude: F64 = -63.5 }
data Comparison { receiver_time: Moment, true_time: Moment }
data SentLog is Json { place: Place?, start: Comparison, end: Comparison, pings: List<Ping> }

// The body of a log of that many whole days. The receiver's clock is ahead by `lead` throughout.
pub fn log_of(
  first_day: Date,
  days: Int,
  take pings: List<Ping>,
  station: Str? = none,
  lead: Duration = 0s,
) -> Text {
  ends = [first_day, days_after(first_day, days)].map(day => {
    Comparison { receiver_time: day.start_of_day() + lead, true_time: day.start_of_day() }
  })

  place = station.map(name => Place { station: name })
  json.encode(SentLog { place, start: ends[0], end: ends[1], pings })
}

// Fails unless the upload gets that status.
pub fn upload(api: web.Client, serial: Str, log: Str, status: Int = 201) {
  request = web.Request { method: "POST", body: :bytes("application/json", log), timeout: 120s }
  :response(reply) = api.send("/receivers/{serial}/logs", request) else panic("no reply")
  if reply.status != status {
    panic("a log of {serial} got {reply.status}, and not {status}")
  }
}

// Returns the body, and fails unless the first try gets that status within `patience`.
pub fn get(api: web.Client, path: Url, patience: Duration, status: Int = 200) -> Text {
  began = Clock.monotonic()
  request = web.Request { timeout: 60s, max_body: 100 << 20 }
  :response(reply) = api.send(path, request) else panic("{path} got no reply")
  if Clock.monotonic() - began > patience { panic("{path} is slow") }
  body = reply.body.utf8_lossy()
  if reply.status != status { panic("{path} got {reply.status} {body.first_bytes(200)}") }
  body
}
