import json
import time
import server/scenarios { move_clock }
import ./helpers { add_person, add_project, add_receiver, deploy, track, with_server }

with scenarios

// Each end is a receiver's time and a true time, and each ping is T1's.
fn log_between(start: (Str, Str), end: (Str, Str), pings: [Str] = []) -> Text {
  ends = [start, end].map(((reading, true_time)) => {
    json.object().put("receiver_time", "{reading}Z").put("true_time", "{true_time}Z").finish()
  })

  items = pings.map(at => json.object().put("code", "T1").put("receiver_time", "{at}Z").finish())
  "\{\"start\":{ends[0]},\"end\":{ends[1]},\"pings\":[{items.join(",")}]}"
}

test "a log with a mistyped year is refused, and one that drifts by just the limit isn't" {
  with_server(() => {
    (ann, olga) = (add_person("ann"), add_person("olga", ["owner"]))
    for serial in ["R1", "R2"] { add_receiver(olga, serial) }
    (june_1, june_11) = ("2026-06-01T00:00:00", "2026-06-11T00:00:00")
    for end in [
      ("2026-06-11T00:02:00", "2027-06-11T00:00:00"),
      ("2026-06-11T00:24:24.001", june_11),
      ("2026-06-10T23:35:35.999", june_11),
    ] {
      log = log_between((june_1, june_1), end, ["2026-06-06T00:01:00"])
      refusal = olga.client.post("/receivers/R1/logs", log)
      expect refusal.status() == 400 and refusal.text_at("error") == "implausible_drift"
    }

    expect olga.client.get("/receivers/R1/logs").int_at("items.size") == 0

    gaining =
      log_between((june_1, june_1), ("2026-06-11T00:24:24", june_11), ["2026-06-06T00:12:12"])
    expect olga.client.post("/receivers/R1/logs", gaining).status() == 201
    losing = log_between(("2000-01-01T00:00:00", june_1), ("2000-01-10T23:35:36", june_11))
    expect olga.client.post("/receivers/R2/logs", losing).status() == 201

    fish = deploy(ann, add_project(ann), "T1", "2026-05-01")
    detections = ann.client.get("{fish}/detections")
    expect detections.int_at("items.size") == 1
    expect detections.text_at("items.0.time") == "2026-06-06T00:00:00.000Z"
  })
}

// A log of the ten days up to this time, from a receiver whose clock is right.
fn log_ending(at: Moment, pings: [Str] = []) -> Text {
  (start, end) = ("{at - 240h}".trim_suffix("Z"), "{at}".trim_suffix("Z"))
  log_between((start, start), (end, end), pings)
}

fn now() -> Moment {
  time.parse("2027-03-01T09:00:00Z") else panic("that's a time")
}

test "a log that ends over a day from now is refused, whatever its receiver's clock showed" {
  with_server(() => {
    olga = add_person("olga", ["owner"])
    for serial in ["R4", "R5"] { add_receiver(olga, serial) }
    (start, end) = ("2062-06-01T00:00:00", "2062-06-11T00:00:00")
    mistyped = log_between((start, start), (end, end), ["2062-06-02T00:00:00"])
    for log in [mistyped, log_ending(now() + 25h)] {
      refusal = olga.client.post("/receivers/R4/logs", log)
      expect refusal.status() == 400 and refusal.text_at("error") == "future_log"
    }

    expect olga.client.get("/receivers/R4/logs").int_at("items.size") == 0
    expect olga.client.post("/receivers/R4/logs", log_ending(now() + 23h)).status() == 201

    // It's refused as such even if it overlaps another log.
    expect olga.client.post("/receivers/R4/logs", log_ending(now() + 25h)).text_at("error")
      == "future_log"

    fast = log_between((start, "2026-06-01T00:00:00"), (end, "2026-06-11T00:00:00"))
    expect olga.client.post("/receivers/R5/logs", fast).status() == 201
  })
}

test "a log from the future that has another fault is refused for that" {
  with_server(() => {
    olga = add_person("olga", ["owner"])
    add_receiver(olga, "R1")
    (start, end) = ("2062-06-01T00:00:00", "2062-06-11T00:00:00")
    send = "/receivers/R1/logs"
    drifting = log_between((start, start), ("2062-06-12T00:00:00", end))
    expect olga.client.post(send, drifting).text_at("error") == "implausible_drift"
    expect olga.client.post(send, log_between((end, end), (start, start))).text_at("field") == "end"
    outside = log_between((start, start), (end, end), ["2026-06-02T00:00:00"])
    expect olga.client.post(send, outside).text_at("field") == "pings[0].receiver_time"
  })
}

test "a stored log from the future is still routed, listed and removable" {
  with_server(() => {
    ann = add_person("ann")
    fish = deploy(ann, add_project(ann), "T1", "01-01")
    add_receiver(ann, "R1")
    (logs, log) = ("/receivers/R1/logs", log_ending(now() + 240h, ["2027-03-09T00:00:00"]))
    move_clock(240h)
    expect ann.client.post(logs, log).status() == 201
    move_clock(-240h)

    expect track(ann.client, fish) == ["03-09T00:00 R1"]
    expect ann.client.get(logs).int_at("items.0.detections") == 1
    expect ann.client.post(logs, log).text_at("error") == "future_log"
    expect ann.client.delete("{logs}/{now()}").status() == 204
  })
}
