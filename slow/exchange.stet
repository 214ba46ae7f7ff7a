// The steps that this folder's scripts share. They're too slow for the gate, so slow/run runs them.
import exec
import json { Json }
import settings
import tasks
import time
import web

const admin_token = "the-administrators-token"

// Runs the steps against the built program, whose path is in PROGRAM and whose address is in URL.
pub fn with_server<E>(steps: fn() fails E) {
  program = settings.program("PROGRAM") else panic("PROGRAM isn't set")
  options = exec.Start {
    output: :pipe,
    error: :inherit,
    overrides: exec.any_environment(),
    env: [exec.Variable { name: "ADMIN_TOKENS", value: "root:{admin_token}" }],
  }

  :started(server) = exec.start(program, options) else panic("the server didn't start")
  if Exec.stream(server, :output)?.next() is none { panic("the server didn't start") }
  steps()
  if exec.stop(server, :term, 30s) is not :exited(0) { panic("the server didn't stop cleanly") }
}

fn signed_in(token: Str) -> web.Client {
  url = settings.url("URL") else panic("URL isn't set")
  web.Client { site: web.site(url), auth: web.bearer_from_secret(token, url) }
}

data Made is Json { id: Text }
data Issued is Json { token: Text }

// Adds a researcher who owns a receiver with this serial.
pub fn add_owner(serial: Str) -> web.Client {
  user = `{"name":"Ann","roles":["owner","researcher"]}`
  first = signed_in(admin_token).post_json<Issued>("/users", user)
  api = signed_in(signed_in(first.token).post_json<Issued>("/me/tokens", "\{}").token)
  _ = api.post("/receivers", :json(json.object().put("serial", serial).finish()))
  api
}

// Starts a project that has a deployment of each code, and returns its id.
pub fn add_project(api: web.Client, codes: [Text]) -> Text {
  project = api.post_json<Made>("/projects", `{"name":"Cod"}`).id
  _ = tasks.map_index(codes.size, max_tasks: 8, i => {
    fields = json.object()
      .put("code", codes[i])
      .put("animal", "Fish {i}")
      .put("species", "Gadus morhua")
      .put("first_day", "2020-01-01")
    api.post_json<Made>("/projects/{project}/deployments", fields.finish())
  })

  project
}

data Comparison { receiver_time: Moment, true_time: Moment }
data Ping { code: Text, receiver_time: Moment }
data LogFile is Json { start: Comparison, end: Comparison, pings: List<Ping> }

fn midnight(day: Int) -> Comparison {
  at = (time.parse("2020-01-01T00:00:00Z") else panic("that's a time")) + 24h * day
  Comparison { receiver_time: at, true_time: at }
}

// Uploads a one-day log that has one ping of each code.
pub fn upload(api: web.Client, serial: Str, day: Int, codes: [Text]) {
  (start, end) = (midnight(day), midnight(day + 1))
  pings = codes.map(code => Ping { code, receiver_time: start.receiver_time })
  _ = api.post("/receivers/{serial}/logs", :json(json.encode(LogFile { start, end, pings })))
}

pub data Counts { detections: Int, deployments: Int }
data Summary is Json { total: Counts, groups: List<Counts> }

// Fails unless the first try gets 200, with that total and those groups.
pub fn expect_summary(api: web.Client, path: Url, total: Counts, groups: [Counts]) {
  :response(reply) = api.send(path, web.Request { timeout: 60s }) else panic("no reply")
  if reply.status != 200 { panic("{path} got {reply.status} {reply.body.utf8_lossy()}") }
  summary = json.decode<Summary>(reply.body)
  if summary.total != total or summary.groups != groups { panic("{path} is wrong") }
}
