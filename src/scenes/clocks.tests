import server/scenarios { move_clock }
import ./helpers {
  add_log, add_person, add_project, add_receiver, deploy, log_of, moment, track, with_server,
}

with scenarios

const june_1 = "2026-06-01"
const june_11 = "2026-06-11"

// The most that a clock may gain or lose in those ten days.
const most_drift = 24m + 24s

// How far ahead a clock is that shows June 2062 in June 2026.
const to_2062 = moment("2062-06-01") - moment(june_1)

test "a log with a mistyped year is refused, and one that drifts by just the limit isn't" {
  with_server(() => {
    (ann, olga) = (add_person("ann"), add_person("olga", ["owner"]))
    for serial in ["R1", "R2"] { add_receiver(olga, serial) }
    pings = [("T1", "2026-06-06T00:01")]
    for log in [
      // The receiver's clock ends at 2026-06-11T00:02, a year short of the mistyped true time.
      log_of(june_1, "2027-06-11", pings, gain: 2m - 24h * 365),
      log_of(june_1, june_11, pings, gain: most_drift + 1ms),
      log_of(june_1, june_11, pings, gain: -most_drift - 1ms),
    ] {
      refusal = olga.client.post("/receivers/R1/logs", log)
      expect refusal.status() == 400 and refusal.text_at("error") == "implausible_drift"
    }

    expect olga.client.get("/receivers/R1/logs").int_at("items.size") == 0

    add_log(olga, "R1", log_of(june_1, june_11, [("T1", "2026-06-06T00:12:12")], gain: most_drift))
    to_2000 = moment("2000-01-01") - moment(june_1)
    add_log(olga, "R2", log_of(june_1, june_11, [], lead: to_2000, gain: -most_drift))

    fish = deploy(ann, add_project(ann), "T1", "2026-05-01")
    detections = ann.client.get("{fish}/detections")
    expect detections.int_at("items.size") == 1
    expect detections.text_at("items.0.time") == "2026-06-06T00:00:00.000Z"
  })
}

// Each scene starts just after 03-01T09:00, so these two logs end in 23 and in 25 hours.
const ends_in_time = log_of("02-20T08:00", "03-02T08:00", [])
const ends_too_late = log_of("02-20T10:00", "03-02T10:00", [])

test "a log that ends over a day from now is refused, whatever its receiver's clock showed" {
  with_server(() => {
    olga = add_person("olga", ["owner"])
    for serial in ["R4", "R5"] { add_receiver(olga, serial) }
    mistyped = log_of("2062-06-01", "2062-06-11", [("T1", "2062-06-02")])
    for log in [mistyped, ends_too_late] {
      refusal = olga.client.post("/receivers/R4/logs", log)
      expect refusal.status() == 400 and refusal.text_at("error") == "future_log"
    }

    expect olga.client.get("/receivers/R4/logs").int_at("items.size") == 0
    add_log(olga, "R4", ends_in_time)

    // It's refused as such even if it overlaps another log.
    expect olga.client.post("/receivers/R4/logs", ends_too_late).text_at("error") == "future_log"

    add_log(olga, "R5", log_of(june_1, june_11, [], lead: to_2062))
  })
}

test "a log from the future that has another fault is refused for that" {
  with_server(() => {
    olga = add_person("olga", ["owner"])
    add_receiver(olga, "R1")
    (start, end) = ("2062-06-01", "2062-06-11")
    send = "/receivers/R1/logs"
    drifting = log_of(start, end, [], gain: 24h)
    expect olga.client.post(send, drifting).text_at("error") == "implausible_drift"
    expect olga.client.post(send, log_of(end, start, [])).text_at("field") == "end"
    outside = log_of(start, end, [("T1", "2026-06-02")])
    expect olga.client.post(send, outside).text_at("field") == "pings[0].receiver_time"
  })
}

test "a stored log from the future is still routed, listed and removable" {
  with_server(() => {
    ann = add_person("ann")
    fish = deploy(ann, add_project(ann), "T1", "01-01")
    add_receiver(ann, "R1")
    (logs, log) = ("/receivers/R1/logs", log_of("03-01T09:00", "03-11T09:00", [("T1", "03-09")]))
    move_clock(240h)
    expect ann.client.post(logs, log).status() == 201
    move_clock(-240h)

    expect track(ann.client, fish) == ["03-09T00:00 R1"]
    expect ann.client.get(logs).int_at("items.0.detections") == 1
    expect ann.client.post(logs, log).text_at("error") == "future_log"
    expect ann.client.delete("{logs}/{moment("03-01T09:00")}").status() == 204
  })
}
