// Gives one receiver 1,000 daily logs, with five million detections in a million batches, and
// checks that short and long pages of them are quick and right.
//
// This starts in an empty folder, with the program's path in PROGRAM and its address in URL.
import exec
import json { Json }
import settings
import time
import web

data Made is Json { id: Text }
data Issued is Json { token: Text }
data Figures { detections: Int, projects: List<Text>, last_detection: Moment? }
data Page is Json { items: List<Figures>, next: Text? }

const admin_token = "the-administrators-token"

// The longest page takes under half a second on an idle machine.
const patience = 5s

const logs = 1_000
const codes = 1_000
const pings_per_code = 5

fn start() -> exec.Child {
  program = settings.program("PROGRAM") else panic("PROGRAM isn't set")
  options = exec.Start {
    output: :pipe,
    error: :inherit,
    overrides: exec.any_environment(),
    env: [exec.Variable { name: "ADMIN_TOKENS", value: "root:{admin_token}" }],
  }

  :started(server) = exec.start(program, options) else panic("the server didn't start")
  if Exec.stream(server, :output)?.next() is none { panic("the server didn't start") }
  server
}

fn signed_in(token: Str) -> web.Client {
  url = settings.url("URL") else panic("URL isn't set")
  web.Client { site: web.site(url), auth: web.bearer_from_secret(token, url) }
}

fn midnight(day: Int) -> Moment {
  (time.parse("2020-01-01T00:00:00Z") else panic("that's a time")) + 24h * day
}

data Comparison { receiver_time: Moment, true_time: Moment }
data Ping { code: Text, receiver_time: Moment }
data LogFile is Json { start: Comparison, end: Comparison, pings: List<Ping> }

// The codes are heard in turn, a second apart.
fn upload(api: web.Client, day: Int) {
  ends =
    [midnight(day), midnight(day + 1)].map(at => Comparison { receiver_time: at, true_time: at })
  pings = List.filled_by(codes * pings_per_code, i => {
    Ping { code: "T{i % codes}", receiver_time: midnight(day) + 1s * i }
  })

  _ = api.post("/receivers/R1/logs", :json(json.encode(LogFile {
    start: ends[0],
    end: ends[1],
    pings,
  })))
}

fn main() {
  server = start()
  first = signed_in(admin_token).post_json<Issued>(
    "/users",
    `{"name":"Ann","roles":["owner","researcher"]}`,
  )
  api = signed_in(signed_in(first.token).post_json<Issued>("/me/tokens", "\{}").token)
  projects = List.filled_by(20, _ => api.post_json<Made>("/projects", `{"name":"Cod"}`).id)
  for number in 0..codes {
    fields = json.object()
      .put("code", "T{number}")
      .put("animal", "Fish {number}")
      .put("species", "Gadus morhua")
      .put("first_day", "2020-01-01")
    _ = api.post("/projects/{projects[number % projects.size]}/deployments", :json(fields.finish()))
  }

  _ = api.post("/receivers", :json(`{"serial":"R1"}`))
  for day in 0..logs { upload(api, day) }

  detections = codes * pings_per_code
  expected = List.filled_by(logs, day => {
    Figures {
      detections,
      projects: projects.sorted(),
      last_detection: midnight(day) + 1s * (detections - 1),
    }
  })

  for limit in [1, 100, 500, logs] {
    began = Clock.monotonic()
    page = api.get_json<Page>("/receivers/R1/logs?limit={limit}")
    if Clock.monotonic() - began > patience { panic("a page of {limit} is slow") }
    if page.items != expected[..limit] { panic("a page of {limit} is wrong") }
  }

  if exec.stop(server, :term, 30s) is not :exited(0) { panic("the server didn't stop cleanly") }
}
