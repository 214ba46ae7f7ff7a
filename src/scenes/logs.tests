import json
import server/scenarios { stored_rows }
import ./helpers {
  add_person, add_project, add_receiver, admin, deploy, log_of, upload, with_server, with_token,
}

with scenarios

const logs = "/receivers/R1/logs"

test "the same log twice adds nothing" {
  with_server(() => {
    oz = add_person("oz")
    add_receiver(oz, "R1")
    first = ("A", "01-02T10:00")
    second = ("B", "01-03T10:00")
    expect oz.client.post(logs, log_of("01-01", "02-01", [first, second])).status() == 201
    stored = stored_rows("batches")
    expect stored.size == 2

    expect oz.client.post(logs, log_of("01-01", "02-01", [second, first, second])).status() == 200
    expect stored_rows("batches") == stored and oz.client.get(logs).int_at("items.size") == 1
  })
}

test "a log that repeats part of another is refused" {
  with_server(() => {
    oz = add_person("oz")
    add_receiver(oz, "R1")
    pings = [("A", "01-10T00:00"), ("A", "01-20T00:00")]
    log = log_of("01-10", "01-20", pings)
    expect oz.client.post(logs, log).status() == 201
    for other in [
      log_of("01-10", "01-20", pings[..1]),
      log_of("01-10", "01-30", pings),
      log_of("01-01", "01-30", []),
      log_of("01-01", "01-11", []),
      log_of("01-12", "01-13", []),
      log_of("01-19", "01-30", []),
      log_of("01-01", "01-10", pings[..1]),
      log_of("01-20", "01-30", pings[1..]),
      log.replace(`"true_time":"2027`, `"true_time":"2026`),
      log.replace("Weir", "Dam"),
    ] {
      expect oz.client.post(logs, other).text_at("error") == "overlaps"
    }

    // These only touch it, and the last is another receiver's.
    expect oz.client.post(logs, log_of("01-01", "01-10", [("B", "01-10T00:00")])).status() == 201
    expect oz.client.post(logs, log_of("01-20", "01-30", [("A", "01-20T00:01")])).status() == 201
    add_receiver(oz, "R2")
    expect oz.client.post("/receivers/R2/logs", log).status() == 201
  })
}

test "only its owner uploads, lists or removes a receiver's logs" {
  with_server(() => {
    oz = add_person("oz")
    add_receiver(oz, "R1")
    log = log_of("01-01", "02-01", [("A", "01-02T10:00")])
    expect oz.client.post("/receivers/R9/logs", log).status() == 404
    expect oz.client.post("/receivers/r1/logs", log).status() == 201
    for stranger in [add_person("pat").client, admin()] {
      expect stranger.post(logs, log).status() == 403 and stranger.get(logs).status() == 403
      expect stranger.delete("{logs}/2027-01-01T00:00:00Z").status() == 403
    }

    start = oz.client.get(logs).text_at("items.0.start.true_time")
    expect oz.client.delete("{logs}/{start}").status() == 204
    expect oz.client.delete("{logs}/{start}").status() == 404
    expect stored_rows("batches").is_empty() and oz.client.post(logs, log).status() == 201
  })
}

// Returns what a receiver's new owner is told when they upload `guess`.
fn answer_to_guess(serial: Str, earlier_pings: [(Str, Str)], guess: Str) -> Text {
  (oz, pat) = (add_person("oz"), add_person("pat"))
  upload(oz, serial, earlier_pings)
  expect admin()
      .put("/receivers/{serial}/owner", json.object().put("owner", pat.id).finish())
      .status()
    == 200
  reply = pat.client.post("/receivers/{serial}/logs", guess)
  "{reply.status()} {reply.body}"
}

// An administrator could do the same, by giving the receiver to a user that they've made.
test "a receiver's new owner can't test a guess at what an earlier owner's log heard" {
  with_server(() => {
    ann = add_person("ann")
    _ = deploy(ann, add_project(ann), "SECRET", "01-01", embargo_until: "06-01")
    open = ("OPEN", "01-02T00:00")
    secret = ("SECRET", "03-01T00:00")
    guess = each(
      log_of("01-01", "03-01", [open]),
      log_of("01-01", "03-01", [open, secret]),
      log_of("03-01", "04-01", [secret]),
    )

    answer = answer_to_guess("R1", [open, secret], guess)
    expect answer == answer_to_guess("R2", [open], guess)
    expect answer.starts_with("409")

    // They can still carry on from where that log ended.
    next = log_of("03-01", "04-01", [("SECRET", "03-01T00:01")])
    expect answer_to_guess("R3", [open, secret], next).starts_with("201")
  })
}

test "an administrator who resets an owner's token can't tell which log heard an embargoed tag" {
  with_server(() => {
    (ann, oz) = (add_person("ann"), add_person("oz", ["owner"]))
    _ = deploy(ann, add_project(ann), "SECRET", "01-01", embargo_until: "06-01")
    open = ("OPEN", "01-02T00:00")
    upload(oz, "R1", [open, ("SECRET", "01-03T00:00")])
    upload(oz, "R2", [open])

    as_oz = with_token("as-oz", admin().post("/users/{oz.id}/token", "").text_at("token"))
    guess = log_of("01-01", "03-01", [open])
    expect as_oz.post(logs, guess).status() == as_oz.post("/receivers/R2/logs", guess).status()
  })
}
