import server/scenarios { stored_rows }
import ./helpers { add_person, add_receiver, admin, log_of, with_server }

with scenarios

const logs = "/receivers/R1/logs"

test "the same log twice adds nothing" {
  with_server(() => {
    oz = add_person("oz")
    add_receiver(oz, "R1")
    first = ("A", "01-02T10:00")
    second = ("B", "01-03T10:00")
    expect oz.client.post(logs, log_of("01-01", "02-01", [first, second])).status() == 201
    stored = stored_rows("batches")
    expect stored.size == 2

    expect oz.client.post(logs, log_of("01-01", "02-01", [second, first, second])).status() == 200
    expect stored_rows("batches") == stored and oz.client.get(logs).int_at("items.size") == 1
  })
}

test "a log that repeats part of another is refused" {
  with_server(() => {
    oz = add_person("oz")
    add_receiver(oz, "R1")
    pings = [("A", "01-10T00:00"), ("A", "01-20T00:00")]
    log = log_of("01-10", "01-20", pings)
    expect oz.client.post(logs, log).status() == 201
    for other in [
      log_of("01-10", "01-20", pings[..1]),
      log_of("01-10", "01-30", pings),
      log_of("01-01", "01-30", []),
      log_of("01-01", "01-11", []),
      log_of("01-12", "01-13", []),
      log_of("01-19", "01-30", []),
      log_of("01-01", "01-10", pings[..1]),
      log_of("01-20", "01-30", pings[1..]),
      log.replace(`"true_time":"2027`, `"true_time":"2026`),
      log.replace("Weir", "Dam"),
    ] {
      expect oz.client.post(logs, other).text_at("error") == "overlaps"
    }

    // These only touch it, and the last is another receiver's.
    expect oz.client.post(logs, log_of("01-01", "01-10", [("B", "01-10T00:00")])).status() == 201
    expect oz.client.post(logs, log_of("01-20", "01-30", [("A", "01-20T00:01")])).status() == 201
    add_receiver(oz, "R2")
    expect oz.client.post("/receivers/R2/logs", log).status() == 201
  })
}

test "only its owner uploads, lists or removes a receiver's logs" {
  with_server(() => {
    oz = add_person("oz")
    add_receiver(oz, "R1")
    log = log_of("01-01", "02-01", [("A", "01-02T10:00")])
    expect oz.client.post("/receivers/R9/logs", log).status() == 404
    expect oz.client.post("/receivers/r1/logs", log).status() == 201
    for stranger in [add_person("pat").client, admin()] {
      expect stranger.post(logs, log).status() == 403 and stranger.get(logs).status() == 403
      expect stranger.delete("{logs}/2027-01-01T00:00:00Z").status() == 403
    }

    start = oz.client.get(logs).text_at("items.0.start.true_time")
    expect oz.client.delete("{logs}/{start}").status() == 204
    expect oz.client.delete("{logs}/{start}").status() == 404
    expect stored_rows("batches").is_empty() and oz.client.post(logs, log).status() == 201
  })
}
