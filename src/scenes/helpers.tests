// The steps that scenes share. A scene runs the real server on a simulated network, disk and clock,
// and starts on 2027-03-01.
import json { Json }
import time
import server/scenarios { Reply, TestClient, as_user }
import ../main
import ./plain { Place }

const admin_token = "the-administrators-token"

pub fn with_server(scene: fn()) {
  scenarios.run(main.main, settings: ["ADMIN_TOKENS=root:{admin_token}"], scene)
}

pub fn with_token(name: Str, token: Str) -> TestClient {
  as_user(name).with_header("authorization", "Bearer {token}")
}

pub fn admin() -> TestClient { with_token("admin", admin_token) }

pub data Person { id: Text, client: TestClient }

pub fn add_person(name: Str, roles: List<Text> = ["owner", "researcher"]) -> Person {
  reply = admin().post("/users", json.object().put("name", name).put("roles", roles).finish())
  Person { id: reply.text_at("id"), client: exchange(name, reply) }
}

// Exchanges the first token in an administrator's reply, and signs in with the full one.
pub fn exchange(name: Str, issued: Reply) -> TestClient {
  first = with_token(name, issued.text_at("token"))
  with_token(name, first.post("/me/tokens", "").text_at("token"))
}

pub fn add_project(founder: Person) -> Text {
  founder.client.post("/projects", `{"name":"Salmon"}`).text_at("id")
}

pub fn add_receiver(owner: Person, serial: Str) {
  body = json.object().put("serial", serial).finish()
  expect owner.client.post("/receivers", body).status() == 201
}

// A day or a time that begins with its month, as "01-31" does, is in 2027.
fn with_year(text: Str) -> Text {
  if text.get(2) == '-' { "2027-{text}" } else { text }
}

// Reads a UTC time such as "2026-06-02T10:00:00.001", "01-31T23:59" or "01-31", which is midnight.
pub fn moment(text: Str) -> Moment {
  given = with_year(text)
  zeros = "0000-00-00T00:00:00".slice(given.size, 19) else ""
  time.parse("{given}{zeros}Z") else panic("{text} isn't a time")
}

pub data Comparison { receiver_time: Moment, true_time: Moment }
pub data Ping { code: Text, receiver_time: Moment }

// A `place` of none is left out, and `some(none)` is sent as null.
pub data SentLog { place: Place??, start: Comparison, end: Comparison, pings: List<Ping> }
pub SentLog is Json

pub const weir = Place { station: "Weir", latitude: 44.5, longitude: -63.5 }

// The body of a log. Its ends are true times, and its pings' times are by the receiver's clock,
// which starts ahead by `lead` and has added `gain` by the end. Times are written as for `moment`.
pub fn log_of(
  start: Str,
  end: Str,
  pings: [(Str, Str)],
  place: Place? = weir,
  lead: Duration = 0s,
  gain: Duration = 0s,
) -> Text {
  json.encode(SentLog {
    place: if place is none { none } else { some(place) },
    start: Comparison { receiver_time: moment(start) + lead, true_time: moment(start) },
    end: Comparison { receiver_time: moment(end) + lead + gain, true_time: moment(end) },
    pings: pings.map(((code, at)) => Ping { code, receiver_time: moment(at) }),
  })
}

pub fn add_log(owner: Person, serial: Str, log: Str) {
  expect owner.client.post("/receivers/{serial}/logs", log).status() == 201
}

// Registers a receiver, and uploads its log for January and February.
pub fn upload(owner: Person, serial: Str, pings: [(Str, Str)]) {
  add_receiver(owner, serial)
  add_log(owner, serial, log_of("01-01", "03-01", pings))
}

// Registers a deployment, and returns its path. Its days are written as "2026-06-01" or "06-01".
pub fn deploy(
  member: Person,
  project: Str,
  code: Str,
  first_day: Str,
  last_day: Str? = none,
  embargo_until: Str? = none,
  animal: Str? = none,
  species: Str? = none,
) -> Text {
  body = deployment_of(code, first_day, last_day, embargo_until, animal, species)
  "/deployments/{member.client.post("/projects/{project}/deployments", body).text_at("id")}"
}

pub fn id_of(deployment: Str) -> Text { deployment.trim_prefix("/deployments/") }

pub fn deployment_of(
  code: Str,
  first_day: Str,
  last_day: Str? = none,
  embargo_until: Str? = none,
  animal: Str? = none,
  species: Str? = none,
) -> Text {
  json.object()
    .put("code", code)
    .put("animal", animal else "Fish {code}")
    .put("species", species else "Salmo salar")
    .put("first_day", with_year(first_day))
    .put("last_day", last_day.map(day => with_year(day)))
    .put("embargo_until", embargo_until.map(day => with_year(day)))
    .finish()
}

// Reads every page of a list, and expects all but the last to be full. The path ends in "?" or "&".
pub fn all_pages(client: TestClient, path: Str, limit: Int) -> List<Reply> {
  var pages = List<Reply>(), cursor = ""
  loop {
    page = client.get("{path}limit={limit}&cursor={cursor}")
    pages.push(page)
    if page.json_at("next") == "null" { return pages }
    expect page.int_at("items.size") == limit
    cursor = page.text_at("next")
  }
}

// The JSON of each item on those pages.
pub fn all_items(client: TestClient, path: Str, limit: Int = 2) -> List<Text> {
  all_pages(client, path, limit).flat_map(page => {
    List.filled_by(page.int_at("items.size"), i => page.json_at("items.{i}"))
  })
}

// All of a deployment's detections, each as in "01-31T23:59 R1".
pub fn track(client: TestClient, deployment: Str, limit: Int = 100) -> List<Text> {
  all_items(client, "{deployment}/detections?", limit).map(item => {
    detection = json.parse(item)
    "{detection.at("time").text()[5..16]} {detection.at("receiver").text()}"
  })
}

// Each group of a summary, as "key detections/deployments".
pub fn groups(client: TestClient, path: Str) -> List<Text> {
  reply = client.get(path)
  List.filled_by(reply.int_at("groups.size"), i => {
    counts = "{reply.int_at("groups.{i}.detections")}/{reply.int_at("groups.{i}.deployments")}"
    "{reply.text_at("groups.{i}.key")} {counts}"
  })
}
