import json
import server/scenarios { move_clock, stored_rows }
import ./helpers {
  add_person, add_project, add_receiver, admin, deploy, exchange, log_of, upload, weir, with_server,
  with_token,
}
import ./plain { Place }

with scenarios

const logs = "/receivers/R1/logs"

test "the same log twice adds nothing" {
  with_server(() => {
    oz = add_person("oz")
    add_receiver(oz, "R1")
    first = ("A", "01-02T10:00")
    second = ("B", "01-03T10:00")
    expect oz.client.post(logs, log_of("01-01", "02-01", [first, second])).status() == 201
    stored = stored_rows("batches")
    expect stored.size == 2

    expect oz.client.post(logs, log_of("01-01", "02-01", [second, first, second])).status() == 200
    expect stored_rows("batches") == stored and oz.client.get(logs).int_at("items.size") == 1
  })
}

test "a log that repeats part of another is refused" {
  with_server(() => {
    oz = add_person("oz")
    add_receiver(oz, "R1")
    pings = [("A", "01-10T00:00"), ("A", "01-20T00:00")]
    log = log_of("01-10", "01-20", pings)
    expect oz.client.post(logs, log).status() == 201
    for other in [
      log_of("01-10", "01-20", pings[..1]),
      log_of("01-10", "01-30", pings),
      log_of("01-01", "01-30", []),
      log_of("01-01", "01-11", []),
      log_of("01-12", "01-13", []),
      log_of("01-19", "01-30", []),
      log_of("01-01", "01-10", pings[..1]),
      log_of("01-20", "01-30", pings[1..]),
      log_of("2026-01-10", "2026-01-20", pings, lead: 24h * 365),
      log_of("01-10", "01-20", pings, Place { ..weir, station: "Dam" }),
    ] {
      expect oz.client.post(logs, other).text_at("error") == "overlaps"
    }

    // These only touch it, and the last is another receiver's.
    expect oz.client.post(logs, log_of("01-01", "01-10", [("B", "01-10T00:00")])).status() == 201
    expect oz.client.post(logs, log_of("01-20", "01-30", [("A", "01-20T00:01")])).status() == 201
    add_receiver(oz, "R2")
    expect oz.client.post("/receivers/R2/logs", log).status() == 201
  })
}

test "only its owner uploads, lists or removes a receiver's logs" {
  with_server(() => {
    oz = add_person("oz")
    add_receiver(oz, "R1")
    log = log_of("01-01", "02-01", [("A", "01-02T10:00")])
    expect oz.client.post("/receivers/R9/logs", log).status() == 404
    expect oz.client.post("/receivers/r1/logs", log).status() == 201
    for stranger in [add_person("pat").client, admin()] {
      expect stranger.post(logs, log).status() == 403 and stranger.get(logs).status() == 403
      expect stranger.delete("{logs}/2027-01-01T00:00:00Z").status() == 403
    }

    start = oz.client.get(logs).text_at("items.0.start.true_time")
    expect oz.client.delete("{logs}/{start}").status() == 204
    expect oz.client.delete("{logs}/{start}").status() == 404
    expect stored_rows("batches").is_empty() and oz.client.post(logs, log).status() == 201
  })
}

// What an administrator can do to a receiver, or to its owner's account.
type Move = transfer | transfer_back | reset_token | suspend_and_restore | change_token

// Oz uploads a log with these pings, and an administrator then makes these moves. Returns what
// they're told when they upload `guess`, or none if the moves don't leave them the receiver.
fn answer_to_guess(serial: Str, pings: [(Str, Str)], moves: [Move], guess: Str) -> Text? {
  (oz, pat) = (add_person("oz"), add_person("pat"))
  add_receiver(oz, serial)

  // The key is one that could be guessed too.
  send = "/receivers/{serial}/logs"
  first = oz.client.with_header("idempotency-key", "1").post(send, log_of("01-01", "03-01", pings))
  expect first.status() == 201

  // The administrator made Pat's account for themself.
  var owner = oz.id, taken = Map.of_pairs([(pat.id, pat.client)])
  for move in moves {
    match move {
      :transfer | :transfer_back => {
        owner = if move == :transfer { pat.id } else { oz.id }
        body = json.object().put("owner", owner).finish()
        expect admin().put("/receivers/{serial}/owner", body).status() == 200
      }
      :reset_token => taken[owner] = exchange("eve", admin().post("/users/{owner}/token", ""))
      :suspend_and_restore => for body in [
        `{"name":"Eve","roles":[]}`,
        `{"name":"Eve","roles":["owner"]}`,
      ] {
        expect admin().put("/users/{owner}", body).status() == 200
      }
      :change_token => if edit taken.get(owner) is some(client) {
        client = with_token("eve", client.post("/me/tokens", "").text_at("token"))
      }
    }
  }

  client = try taken.get(owner)
  replies = [client.with_header("idempotency-key", "1").post(send, guess), client.post(send, guess)]
  replies.map(reply => "{reply.status()} {reply.body}").join("\n")
}

test "whoever is handed a receiver or its owner's account can't test a guess at what it heard" {
  set_time_limit(5m)
  moves = [each(Move.all), each(Move.all), each(Move.all)]
  with_server(() => {
    move_clock(24h * 31)
    ann = add_person("ann")
    _ = deploy(ann, add_project(ann), "SECRET", "01-01", embargo_until: "06-01")
    open = ("OPEN", "01-02T00:00")
    secret = ("SECRET", "03-01T00:00")
    for i, guess in [
      log_of("01-01", "03-01", [open]),
      log_of("01-01", "03-01", [open, secret]),
      log_of("03-01", "04-01", [secret]),
    ] {
      answer = answer_to_guess("HEARD-{i}", [open, secret], moves, guess) else return
      expect answer == answer_to_guess("SILENT-{i}", [open], moves, guess)
      expect answer.starts_with("409")
    }

    // They can still carry on from where that log ended.
    next = log_of("03-01", "04-01", [("SECRET", "03-01T00:01")])
    expect answer_to_guess("R1", [open, secret], moves, next)?.starts_with("201") == true
  })
}

test "an owner's repeats are known under a token of their own, and from a reset on" {
  with_server(() => {
    move_clock(24h * 31)
    oz = add_person("oz")
    upload(oz, "R1", [])
    own = with_token("oz", oz.client.post("/me/tokens", "").text_at("token"))
    expect own.post(logs, log_of("01-01", "03-01", [])).status() == 200

    fresh = exchange("oz", admin().post("/users/{oz.id}/token", ""))
    later = log_of("03-01", "04-01", [("A", "03-02T00:00")])
    expect fresh.post(logs, later).status() == 201 and fresh.post(logs, later).status() == 200
    expect fresh.delete("{logs}/2027-01-01T00:00:00Z").status() == 204
  })
}

test "an administrator who resets an owner's token can't tell which log heard an embargoed tag" {
  with_server(() => {
    (ann, oz) = (add_person("ann"), add_person("oz", ["owner"]))
    _ = deploy(ann, add_project(ann), "SECRET", "01-01", embargo_until: "06-01")
    open = ("OPEN", "01-02T00:00")
    upload(oz, "R1", [open, ("SECRET", "01-03T00:00")])
    upload(oz, "R2", [open])

    as_oz = exchange("as-oz", admin().post("/users/{oz.id}/token", ""))
    guess = log_of("01-01", "03-01", [open])
    expect as_oz.post(logs, guess).status() == as_oz.post("/receivers/R2/logs", guess).status()
  })
}
