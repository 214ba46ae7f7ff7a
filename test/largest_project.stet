// Gives a project 800 animals and five million detections, with a million in one visit, and checks
// that its visits are quick and right, up to the most that a CSV may have.
//
// This starts in an empty folder, with the program's path in PROGRAM and its address in URL.
import exec
import json { Json }
import settings
import time
import web

data Made is Json { id: Text }
data Issued is Json { token: Text }
data Visit { receivers: List<Text>, detections: Int }
data Page is Json { items: List<Visit>, next: Text? }

const admin_token = "the-administrators-token"

// A read takes about a second.
const patience = 10s

fn start() -> exec.Child {
  program = settings.program("PROGRAM") else panic("PROGRAM isn't set")
  options = exec.Start {
    output: :pipe,
    error: :inherit,
    overrides: exec.any_environment(),
    env: [exec.Variable { name: "ADMIN_TOKENS", value: "root:{admin_token}" }],
  }

  :started(server) = exec.start(program, options) else panic("the server didn't start")
  if Exec.stream(server, :output)?.next() is none { panic("the server didn't start") }
  server
}

fn signed_in(token: Str) -> web.Client {
  url = settings.url("URL") else panic("URL isn't set")
  web.Client { site: web.site(url), auth: web.bearer_from_secret(token, url) }
}

fn midnight(day: Int) -> Moment {
  (time.parse("2026-01-01T00:00:00Z") else panic("that's a time")) + 24h * day
}

data Place { station: Text, latitude: F64 = 44.5, longitude: F64 = -63.5 }
data Comparison { receiver_time: Moment, true_time: Moment }
data Ping { code: Text, receiver_time: Moment }
data LogFile is Json { place: Place, start: Comparison, end: Comparison, pings: List<Ping> }

fn upload(api: web.Client, serial: Str, station: Str, take pings: List<Ping>) {
  _ = api.post("/receivers", :json(json.object().put("serial", serial).finish()))
  [start, end] = [0, 365].map(day => {
    Comparison { receiver_time: midnight(day), true_time: midnight(day) }
  }) else panic("there are two")

  log = json.encode(LogFile { place: Place { station }, start, end, pings })
  request = web.Request { method: "POST", body: :bytes("application/json", log), timeout: 120s }
  _ = api.request("/receivers/{serial}/logs", request)
}

fn code(number: Int) -> Text { "T{number.zero_pad(3)}" }

// T000 is on two of a reef's receivers in turn, every 17 seconds for 197 days. The other animals
// make 199,999 visits of 20 detections in the first 251 days, and T001 has one more on day 300.
fn upload_all(api: web.Client) {
  for half in 0..2 {
    upload(api, "REEF{half}", "Reef", List.filled_by(500_000, i => {
      Ping { code: code(0), receiver_time: midnight(0) + 17s * (2 * i + half) }
    }))
  }

  for gate in 0..8 {
    var pings = List<Ping>()
    for visit in 25_000 * gate..25_000 * (gate + 1) {
      (animal, day) = if visit < 199_999 { (1 + visit % 799, visit / 799) } else { (1, 300) }
      for i in 0..20 {
        pings.push(Ping { code: code(animal), receiver_time: midnight(day) + 1m * i })
      }
    }

    upload(api, "GATE{gate}", "Gate {gate}", pings)
  }
}

// Returns the body, and fails unless it comes quickly with that status.
fn get(api: web.Client, path: Url, status: Int = 200) -> Text {
  began = Clock.monotonic()
  :response(reply) = api.send(path, web.Request { max_body: 100 << 20 }) else panic("no reply")
  if Clock.monotonic() - began > patience { panic("{path} is slow") }
  if reply.status != status { panic("{path} got {reply.status}") }
  reply.body.utf8_lossy()
}

fn main() {
  server = start()
  first = signed_in(admin_token).post_json<Issued>(
    "/users",
    `{"name":"Ann","roles":["owner","researcher"]}`,
  )
  api = signed_in(signed_in(first.token).post_json<Issued>("/me/tokens", "\{}").token)
  project = api.post_json<Made>("/projects", `{"name":"Cod"}`).id
  deployments = List.filled_by(800, number => {
    fields = json.object()
      .put("code", code(number))
      .put("animal", "Fish {number}")
      .put("species", "Gadus morhua")
      .put("first_day", "2026-01-01")
    api.post_json<Made>("/projects/{project}/deployments", fields.finish()).id
  })

  upload_all(api)

  page = json.decode<Page>(get(api, "/projects/{project}/visits?limit=1000"))
  if page.items.size != 1_000 or page.items[0].detections != 1_000_000 {
    panic("the page is wrong")
  }

  late = json.decode<Page>(get(api, "/deployments/{deployments[0]}/visits?from=2026-07-01"))
  if late.items != page.items[..1] { panic("the long visit was split") }

  // This passes every detection, and finds one visit.
  last = json.decode<Page>(get(api, "/projects/{project}/visits?gap=60&from=2026-10-01"))
  if last.items.size != 1 or last.next is not none { panic("the last visit is wrong") }

  rows = get(api, "/projects/{project}/visits?format=csv&to=2026-10-01").lines()
  detections = rows[1..].sum(row => row.cut_last(',').1?.to_int() else panic("that's a count"))
  if rows.size != 200_001 or detections != 5_000_000 - 20 { panic("the file is wrong") }

  refusal = get(api, "/projects/{project}/visits?format=csv", status: 400)
  if json.parse(refusal).at("error").text() != "too_many_visits" { panic("the refusal is wrong") }

  if exec.stop(server, :term, 30s) is not :exited(0) { panic("the server didn't stop cleanly") }
}
