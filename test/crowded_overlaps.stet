// Has a stranger register one code 100,000 times in 1,000 projects, and checks that the lists of
// overlaps stay quick and right.
//
// This starts in an empty folder, with the program's path in PROGRAM and its address in URL.
import exec
import json { Json }
import settings
import tasks
import time { Date }
import web

data Made is Json { id: Text }
data Issued is Json { token: Text }
data Overlap { deployment: Text, project: Text, first_day: Date, last_day: Date? }
data Page is Json { items: List<Overlap>, next: Text? }

const admin_token = "the-administrators-token"
const crowd = 100_000

// A page takes about a second, and takes minutes if it tries each pair of deployments.
const patience = 10s

fn start() -> exec.Child {
  program = settings.program("PROGRAM") else panic("PROGRAM isn't set")
  options = exec.Start {
    output: :pipe,
    error: :inherit,
    overrides: exec.any_environment(),
    env: [exec.Variable { name: "ADMIN_TOKENS", value: "root:{admin_token}" }],
  }

  :started(server) = exec.start(program, options) else panic("the server didn't start")
  if Exec.stream(server, :output)?.next() is none { panic("the server didn't start") }
  server
}

fn date(day: Int) -> Date { time.date(Moment.epoch() + 24h * day) }

fn signed_in(token: Str) -> web.Client {
  url = settings.url("URL") else panic("URL isn't set")
  web.Client { site: web.site(url), auth: web.bearer_from_secret(token, url) }
}

fn add_researcher() -> web.Client {
  first =
    signed_in(admin_token).post_json<Issued>("/users", `{"name":"Ann","roles":["researcher"]}`)
  signed_in(signed_in(first.token).post_json<Issued>("/me/tokens", "\{}").token)
}

fn add_project(api: web.Client) -> Text { api.post_json<Made>("/projects", `{"name":"Eels"}`).id }

fn deploy(api: web.Client, project: Str, first: Int, last: Int?) -> Text {
  fields = json.object()
    .put("code", "T1")
    .put("animal", "Fish")
    .put("species", "Salmo salar")
    .put("first_day", date(first))
    .put("last_day", last.map(day => date(day)))
    .put("embargo_until", "9999-01-01")
  api.post_json<Made>("/projects/{project}/deployments", fields.finish()).id
}

// Fails unless the first page is quick, and has that many items.
fn first_page(api: web.Client, project: Str, wanted: Int) -> Page {
  began = Clock.monotonic()
  page = api.get_json<Page>("/projects/{project}/overlaps?limit=1000")
  if Clock.monotonic() - began > patience { panic("the overlaps are slow") }
  if page.items.size != wanted { panic("found {page.items.size} overlaps, and not {wanted}") }
  page
}

fn main() {
  server = start()
  (ann, stranger) = (add_researcher(), add_researcher())
  (own, projects) = (add_project(ann), List.filled_by(1_000, _ => add_project(stranger)))

  // Each has a day to itself. The first project has the even days, and the rest share the odd ones.
  _ = tasks.map_index(crowd, max_tasks: 64, day => {
    deploy(stranger, projects[if day % 2 == 0 { 0 } else { 1 + day / 2 % 999 }], day, day)
  })

  _ = first_page(stranger, projects[0], 0)

  _ = deploy(ann, own, 0, none)
  page = first_page(ann, own, 1_000)
  largest = page.items.first_where(it => it.project == projects[0]) else panic("one is missing")
  if page.next is not none or largest.first_day != date(0) or largest.last_day != date(crowd - 2) {
    panic("the overlaps are wrong")
  }

  if first_page(stranger, projects[0], 1_000).items.any(it => it.project != own) {
    panic("the stranger's overlaps are wrong")
  }

  if exec.stop(server, :term, 30s) is not :exited(0) { panic("the server didn't stop cleanly") }
}
