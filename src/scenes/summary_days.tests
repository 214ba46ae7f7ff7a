// The owner's worked cases for a summary's days.
import server/scenarios { TestClient }
import ./helpers {
  Person, add_log, add_person, add_project, add_receiver, admin, deploy, log_of, with_server,
}

with scenarios

// Registers a receiver, and uploads its log from June 1 to 11.
fn add_heard(owner: Person, serial: Str, code: Str, times: [Str], lead: Duration = 0s) {
  pings = times.map(at => (code, at))
  add_receiver(owner, serial)
  add_log(owner, serial, log_of("2026-06-01", "2026-06-11", pings, place: none, lead: lead))
}

// The detections and the deployments in a summary's total.
fn total(client: TestClient, path: Str) -> (Int, Int) {
  reply = client.get(path)
  (reply.int_at("total.detections"), reply.int_at("total.deployments"))
}

// Each receiver in the summary of everything for those days, with its detections.
fn receivers(client: TestClient, days: Str) -> List<Text> {
  reply = client.get("/summary?by=receiver&{days}")
  List.filled_by(reply.int_at("groups.size"), i => {
    "{reply.text_at("groups.{i}.key")} {reply.int_at("groups.{i}.detections")}"
  })
}

const the_2nd = "from=2026-06-02&to=2026-06-02"

test "a summary covers just its days, by corrected time, and no days show an embargoed track" {
  with_server(() => {
    (ann, bob) = (add_person("ann", ["researcher"]), add_person("bob", ["researcher"]))
    (olga, project) = (add_person("olga", ["owner"]), add_project(ann))
    da = deploy(ann, project, "T1", "2026-06-01")
    add_heard(olga, "R1", "T1", [
      "2026-06-02T00:00:00", "2026-06-02T10:00:00", "2026-06-02T23:59:59.999",
      "2026-06-03T00:00:00",
    ])
    paths = ["", "/projects/{project}", da, "/receivers/R1"].map(scope => "{scope}/summary")
    for path in paths {
      expect ann.client.get("{path}?{the_2nd}").json_at("total")
        == `{"detections":3,"deployments":1,"first":"2026-06-02T00:00:00.000Z",`
          + `"last":"2026-06-02T23:59:59.999Z"}`
      expect total(ann.client, "{path}?from=2026-06-03") == (1, 1)
      expect ann.client.get("{path}?to=2026-06-01&by=day").body
        == `{"total":{"detections":0,"deployments":0},"groups":[]}`
      expect total(ann.client, "{path}?from=&to=") == (4, 1)
    }

    add_heard(olga, "R2", "T1", ["2026-06-03T00:30:00"], lead: 1h)
    expect total(ann.client, "/summary?by=receiver&{the_2nd}") == (4, 1)
    expect receivers(ann.client, the_2nd) == ["R1 3", "R2 1"]
    expect receivers(ann.client, "from=2026-06-03&to=2026-06-03") == ["R1 1"]
    for days in ["from=junk", "to=2026-02-30", "from=2026-06-03&to=2026-06-02"] {
      refusal = ann.client.get("{da}/detections?{days}")
      expect refusal.status() == 400
      for path in paths {
        reply = ann.client.get("{path}?{days}")
        expect reply.status() == 400 and reply.body == refusal.body
      }
    }

    db = deploy(bob, add_project(bob), "T2", "2026-06-01", embargo_until: "9999-01-01")
    add_heard(olga, "R3", "T2", ["2026-06-02T12:00:00"])
    expect total(bob.client, "/summary?{the_2nd}") == (5, 2)
    for outsider in [ann.client, olga.client, admin()] {
      expect total(outsider, "/summary?{the_2nd}") == (4, 1)
      expect outsider.get("{db}/summary?{the_2nd}").status() == 404
    }
  })
}
