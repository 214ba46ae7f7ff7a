// The owner's worked cases for the exchange as a whole. They run in order on one server, so each
// starts from what the earlier ones left.
import json
import server/scenarios { TestClient }
import ./helpers {
  Person, add_log, add_person, add_project, add_receiver, admin, all_items, deploy, deployment_of,
  exchange, groups, id_of, log_of, with_server,
}

with scenarios

// One field of each item in a list, as JSON.
fn column(client: TestClient, path: Str, field: Str, limit: Int = 100) -> List<Text> {
  all_items(client, path, limit).map(item => json.parse(item).at(field).json())
}

fn quoted(texts: [Text]) -> List<Text> { texts.map(text => json.quote(text)) }

// Returns the path of T2's deployment.
fn deployments_go_by_first_day(ann: Person, project: Str) -> Text {
  d1 = deploy(ann, project, "T1", "2026-06-06", species: "Eel")
  d2 = deploy(ann, project, "T2", "2026-06-03")
  d3 = deploy(ann, project, "T1", "2026-06-01", "2026-06-05")
  for limit in [100, 1] {
    expect column(ann.client, "/projects/{project}/deployments?", "id", limit)
      == quoted([id_of(d3), id_of(d2), id_of(d1)])
  }

  d2
}

fn an_upload_ignores_its_key(olga: Person) {
  first = log_of("2026-06-01", "2026-06-04T12:00", [
    ("T1", "2026-06-02T10:00"),
    ("T1", "2026-06-04T11:00"),
    ("T9", "2026-06-04T11:00"),
  ])
  second = log_of("2026-06-04T12:00", "2026-06-11", [
    ("T9", "2026-06-04T13:00"),
    ("T9", "2026-06-04T14:00"),
    ("T1", "2026-06-07T10:00"),
  ])
  keyed = olga.client.with_header("idempotency-key", "k")
  expect keyed.post("/receivers/R1/logs", first).status() == 201
  expect keyed.post("/receivers/R1/logs", second).status() == 201
  expect keyed.post("/receivers/R1/logs", first).status() == 200
  expect column(olga.client, "/receivers/R1/logs?", "detections") == ["2", "1"]
}

fn held_detections_go_by_log() {
  path = "/held?code=T9&"
  expect column(admin(), path, "reason") == quoted(["unclaimed", "unclaimed"])
  expect column(admin(), path, "receiver") == quoted(["R1", "R1"])
  expect column(admin(), path, "day") == quoted(["2026-06-04", "2026-06-04"])
  expect column(admin(), path, "detections") == ["1", "2"]
}

fn each_group_counts_its_own_deployments(olga: Person) {
  pings = [("T1", "2026-06-03T10:00"), ("T2", "2026-06-03T10:00")]
  add_log(olga, "R2", log_of("2026-06-01", "2026-06-11", pings))
  summary = olga.client.get("/summary?by=receiver")
  expect summary.int_at("total.detections") == 5 and summary.int_at("total.deployments") == 3
  expect groups(olga.client, "/summary?by=receiver") == ["R1 3/2", "R2 2/2"]
  expect olga.client.get("/summary?by=receiver&colour=red").body == summary.body
  expect groups(olga.client, "/receivers/R1/summary?by=species") == ["Eel 1/1", "Salmo salar 2/1"]
}

// The receiver's clock runs for ten minutes in one true millisecond.
fn tied_detections_keep_each_other_company(olga: Person, d2: Str) {
  pings = [("T2", "2026-06-08T00:01"), ("T2", "2026-06-08T00:02")]
  add_log(olga, "R3", log_of("2026-06-08", "2026-06-08T00:00:00.001", pings, gain: 10m - 1ms))
  (client, at) = (olga.client, json.quote("2026-06-08T00:00:00.000Z"))
  expect column(client, "{d2}/detections?from=2026-06-08&", "time") == [at, at]
  expect column(client, "{d2}/detections?from=2026-06-08&", "suspect") == ["false", "false"]
  expect column(client, "{d2}/visits?", "detections") == ["2"]
  for field in ["arrived", "left"] { expect column(client, "{d2}/visits?", field) == [at] }
}

fn a_bad_cursor_is_refused_before_an_unknown_id(ann: TestClient, project: Str, d2: Str) {
  for (kind, id, list) in [
    ("deployments", id_of(d2), "detections"),
    ("deployments", id_of(d2), "visits"),
    ("projects", project, "visits"),
    ("projects", project, "overlaps"),
  ] {
    (known, unknown) = ("/{kind}/{id}/{list}", "/{kind}/unknown/{list}")
    refusal = ann.get("{known}?cursor=zz")
    expect refusal.status() == 400 and refusal.text_at("field") == "cursor"
    same = ann.get("{unknown}?cursor=zz")
    expect same.status() == 400 and same.body == refusal.body
    expect ann.get(unknown).status() == 404
    for (limit, status) in [(0, 400), (1_000, 200), (1_001, 400)] {
      expect ann.get("{known}?limit={limit}").status() == status
    }
  }
}

fn a_future_log_that_is_too_large_is_refused_for_its_size(olga: Person) {
  for (count, status, error) in [(50_001, 413, "log_too_large"), (50_000, 400, "future_log")] {
    codes = List.filled_by(count, i => "C{i}")
    log = log_of("2062-06-01", "2062-06-11", codes.map(code => (code[..], "2062-06-02")))
    refusal = olga.client.post("/receivers/R4/logs", log)
    expect refusal.status() == status and refusal.text_at("error") == error
  }
}

fn a_request_after_a_reset_is_new(ann: Person, bob: Person, project: Text) {
  (members, register) = ("/projects/{project}/members", "/projects/{project}/deployments")
  fish = deployment_of("T3", "2026-06-01")
  first = ann.client.with_header("idempotency-key", "k1").post(register, fish).text_at("id")
  expect ann.client.put("{members}/{bob.id}", "").status() == 204
  expect bob.client.delete("{members}/{ann.id}").status() == 204
  client = exchange("ann", admin().post("/users/{ann.id}/token", ""))
  expect bob.client.put("{members}/{ann.id}", "").status() == 204

  again = client.with_header("idempotency-key", "k1").post(register, fish)
  expect again.status() == 201 and again.text_at("id") != first
  expect all_items(client, "/projects/{project}/overlaps?")
    == [first, again.text_at("id")].sorted().map(id => {
      "\{\"deployment\":\"{id}\",\"code\":\"T3\",\"project\":\"{project}\","
        + `"first_day":"2026-06-01","last_day":null}`
    })
}

test "the owner's eight cases get their answers, in order" {
  set_time_limit(5m)
  with_server(() => {
    (ann, bob) = (add_person("ann", ["researcher"]), add_person("bob", ["researcher"]))
    (olga, project) = (add_person("olga", ["owner"]), add_project(ann))
    for serial in ["R1", "R2", "R3", "R4"] { add_receiver(olga, serial) }

    d2 = deployments_go_by_first_day(ann, project)
    an_upload_ignores_its_key(olga)
    held_detections_go_by_log()
    each_group_counts_its_own_deployments(olga)
    tied_detections_keep_each_other_company(olga, d2)
    a_bad_cursor_is_refused_before_an_unknown_id(ann.client, project, d2)
    a_future_log_that_is_too_large_is_refused_for_its_size(olga)
    a_request_after_a_reset_is_new(ann, bob, project)
  })
}
