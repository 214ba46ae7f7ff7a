// Sends the built server a log at both of its limits, kills it, and reads the log back.
//
// This starts in an empty folder, with the program's path in PROGRAM and its address in URL.
import exec
import json { Json }
import settings
import time
import web

data Made is Json { id: Text }
data Joined is Json { token: Text }
data Total { detections: Int }
data Summary is Json { total: Total }
data Detection { time: Moment }
data Track is Json { items: List<Detection> }

const admin_token = "the-administrators-token"
const max_body = 64 << 20

// These make 50,000 batches and 950,000 pings.
const codes = 500
const days = 100
const pings_per_day = 19

fn start() -> exec.Child {
  program = settings.program("PROGRAM") else panic("PROGRAM isn't set")
  options = exec.Start {
    output: :pipe,
    error: :inherit,
    overrides: exec.any_environment(),
    env: [exec.Variable { name: "ADMIN_TOKENS", value: "root:{admin_token}" }],
  }

  :started(server) = exec.start(program, options) else panic("the server didn't start")
  if Exec.stream(server, :output)?.next() is none { panic("the server didn't start") }
  server
}

fn code(number: Int) -> Text { "A69-1601-{number.zero_pad(5)}" }

// The receiver's clock is an hour ahead. Spaces pad the log to `size` bytes.
fn largest_log(size: Int) -> Text {
  midnight = time.parse("2026-01-01T01:00:00Z") else panic("that's a time")
  var log = `{"start":{"receiver_time":"2026-01-01T01:00:00Z","true_time":"2026-01-01T00:00:00Z"},`
    + `"end":{"receiver_time":"2027-01-01T01:00:00Z","true_time":"2027-01-01T00:00:00Z"},"pings":[`
  for day in 0..days {
    for hour in 0..pings_per_day {
      for number in 0..codes {
        at = midnight + 24h * day + 1h * hour + 1s * number
        log.add("\{\"code\":\"{code(number)}\",\"receiver_time\":\"{at}\"},")
      }
    }
  }

  _ = log.pop()
  log.add("]}")
  log.pad_end(size)
}

fn upload(api: web.Client, log: Str) -> Int? {
  request = web.Request { method: "POST", body: :bytes("application/json", log), timeout: 120s }
  api.send("/receivers/R1/logs", request).status().map(status => Int(status))
}

fn main() {
  url = settings.url("URL") else panic("URL isn't set")
  var api = web.Client { site: web.site(url) }, server = start()
  api.auth = web.bearer_from_secret(admin_token, url)
  first = api.post_json<Joined>("/users", `{"name":"Ann","roles":["owner","researcher"]}`).token
  api.auth = web.bearer_from_secret(copy first, url)
  token = api.post_json<Joined>("/me/tokens", "\{}").token
  api.auth = web.bearer_from_secret(copy token, url)
  _ = api.post("/receivers", :json(`{"serial":"R1"}`))
  project = api.post_json<Made>("/projects", `{"name":"Salmon"}`).id
  deployments = List.filled_by(codes, number => {
    fields = json.object()
      .put("code", code(number))
      .put("animal", "Fish {number}")
      .put("species", "Salmo salar")
      .put("first_day", "2026-01-01")
    api.post_json<Made>("/projects/{project}/deployments", fields.finish()).id
  })

  log = largest_log(max_body)
  if upload(api, log.replace_first(code(0), "one-batch-more")) != 413 { panic("too many batches") }
  if upload(api, log) != 201 { panic("the largest log was refused") }

  _ = exec.stop(server, :kill, 0s)
  server = start()
  if upload(api, log) != 200 { panic("the log wasn't recognized") }
  paths: List<Url> = ["/summary?by=day", "/receivers/R1/summary", "/projects/{project}/summary"]
  for path in paths {
    if api.get_json<Summary>(path).total.detections != codes * days * pings_per_day {
      panic("the count is wrong")
    }
  }

  track = api.get_json<Track>("/deployments/{deployments[7]}/detections?limit=1000").items
  if track.size != 1_000 or "{track[0].time}" != "2026-01-01T00:00:07.000Z" {
    panic("the track is wrong")
  }

  _ = api.request("/receivers/R1/logs/2026-01-01T00:00:00Z", web.Request { method: "DELETE" })
  if api.get_json<Summary>("/summary").total.detections != 0 { panic("the log wasn't removed") }
  if exec.stop(server, :term, 30s) is not :exited(0) { panic("the server didn't stop cleanly") }
}
