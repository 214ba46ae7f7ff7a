import json
import server/scenarios
import ./helpers {
  Person, add_person, add_project, add_receiver, admin, all_items, track, with_server,
}

with scenarios

// Registers a deployment, and returns its id.
fn register(
  member: Person,
  project: Str,
  code: Str,
  first_day: Str,
  last_day: Str? = none,
  embargo_until: Str? = none,
) -> Text {
  body = json.object()
    .put("code", code)
    .put("animal", "Smolt")
    .put("species", "Salmo salar")
    .put("first_day", first_day)
    .put("last_day", last_day)
    .put("embargo_until", embargo_until)
  member.client.post("/projects/{project}/deployments", body.finish()).text_at("id")
}

fn overlaps(member: Person, project: Str, limit: Int = 100) -> List<Text> {
  all_items(member.client, "/projects/{project}/overlaps?", limit)
}

fn item(deployment: Str, code: Str, project: Str, first_day: Str, last_day: Str?) -> Text {
  "\{\"deployment\":\"{deployment}\",\"code\":\"{code}\",\"project\":\"{project}\","
    + "\"first_day\":\"{first_day}\",\"last_day\":{json.encode(last_day)}}"
}

test "when two embargoed deployments overlap, both projects can find the clash" {
  with_server(() => {
    (ann, bob, olga) = (add_person("ann"), add_person("bob"), add_person("olga", ["owner"]))
    (a, b) = (add_project(ann), add_project(bob))
    log = `{"start":{"receiver_time":"2026-06-01T00:00:00Z","true_time":"2026-06-01T00:00:00Z"},`
      + `"end":{"receiver_time":"2026-06-11T00:24:24Z","true_time":"2026-06-11T00:00:00Z"},`
      + `"pings":[{"code":"T1","receiver_time":"2026-06-06T00:12:12Z"}]}`
    add_receiver(olga, "R1")
    expect olga.client.post("/receivers/R1/logs", log).status() == 201
    da = register(ann, a, "T1", "2026-05-01", "2026-12-31", "2099-01-01")
    expect track(ann.client, "/deployments/{da}") == ["06-06T00:00 R1"]

    db = register(bob, b, "T1", "2026-06-05", embargo_until: "9999-12-31")
    expect track(ann.client, "/deployments/{da}").is_empty()
    expect ann.client.get("/deployments/{da}/held").int_at("items.size") == 0
    expect overlaps(ann, a) == [item(da, "T1", b, "2026-06-05", "2026-12-31")]
    of_db = item(db, "T1", a, "2026-06-05", "2026-12-31")
    expect overlaps(bob, b) == [of_db]
    expect ann.client.get("/deployments/{db}").status() == 404
    for outsider in [bob.client, olga.client, admin()] {
      expect outsider.get("/projects/{a}/overlaps").status() == 403
      expect outsider.get("/projects/nobodys/overlaps").status() == 404
    }

    db2 = register(bob, b, "T1", "2026-04-01", "2026-05-01", "9999-12-31")
    expect overlaps(ann, a) == [item(da, "T1", b, "2026-05-01", "2026-12-31")]
    expect overlaps(bob, b) == [of_db, item(db2, "T1", a, "2026-05-01", "2026-05-01")].sorted()

    expect bob.client.patch("/deployments/{db2}", `{"last_day":"2026-04-30"}`).status() == 200
    expect bob.client.delete("/deployments/{db}").status() == 204
    expect overlaps(ann, a).is_empty() and overlaps(bob, b).is_empty()
    expect track(ann.client, "/deployments/{da}") == ["06-06T00:00 R1"]
  })
}

test "a project's own deployments overlap when one was never closed" {
  with_server(() => {
    ann = add_person("ann")
    a = add_project(ann)
    july = register(ann, a, "T2", "2026-07-01")
    expect overlaps(ann, a).is_empty()

    august = register(ann, a, "T2", "2026-08-01")
    expect overlaps(ann, a, limit: each(100, 1))
      == [july, august].sorted().map(id => item(id, "T2", a, "2026-08-01", none))
  })
}
