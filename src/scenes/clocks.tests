import json
import server/scenarios
import ./helpers { add_person, add_project, add_receiver, with_server }

with scenarios

// Each end is a receiver's time and a true time, and each ping is T1's.
fn log_between(start: (Str, Str), end: (Str, Str), pings: [Str] = []) -> Text {
  ends = [start, end].map(((reading, true_time)) => {
    json.object().put("receiver_time", "{reading}Z").put("true_time", "{true_time}Z").finish()
  })

  items = pings.map(at => json.object().put("code", "T1").put("receiver_time", "{at}Z").finish())
  "\{\"start\":{ends[0]},\"end\":{ends[1]},\"pings\":[{items.join(",")}]}"
}

test "a log with a mistyped year is refused, and one that drifts by just the limit isn't" {
  with_server(() => {
    (ann, olga) = (add_person("ann"), add_person("olga", ["owner"]))
    for serial in ["R1", "R2"] { add_receiver(olga, serial) }
    (june_1, june_11) = ("2026-06-01T00:00:00", "2026-06-11T00:00:00")
    for end in [
      ("2026-06-11T00:02:00", "2027-06-11T00:00:00"),
      ("2026-06-11T00:24:24.001", june_11),
      ("2026-06-10T23:35:35.999", june_11),
    ] {
      log = log_between((june_1, june_1), end, ["2026-06-06T00:01:00"])
      refusal = olga.client.post("/receivers/R1/logs", log)
      expect refusal.status() == 400 and refusal.text_at("error") == "implausible_drift"
    }

    expect olga.client.get("/receivers/R1/logs").int_at("items.size") == 0

    gaining =
      log_between((june_1, june_1), ("2026-06-11T00:24:24", june_11), ["2026-06-06T00:12:12"])
    expect olga.client.post("/receivers/R1/logs", gaining).status() == 201
    losing = log_between(("2000-01-01T00:00:00", june_1), ("2000-01-10T23:35:36", june_11))
    expect olga.client.post("/receivers/R2/logs", losing).status() == 201

    fish = `{"code":"T1","animal":"Smolt","species":"Salmo salar","first_day":"2026-05-01"}`
    id = ann.client.post("/projects/{add_project(ann)}/deployments", fish).text_at("id")
    detections = ann.client.get("/deployments/{id}/detections")
    expect detections.int_at("items.size") == 1
    expect detections.text_at("items.0.time") == "2026-06-06T00:00:00.000Z"
  })
}
