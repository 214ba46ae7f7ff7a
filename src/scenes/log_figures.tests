// Olga downloads two receivers in June 2026. These are the owner's worked cases for what each log
// contributed.
import json
import server/scenarios { kill, move_clock, start }
import ./helpers {
  Person, add_log, add_person, add_project, add_receiver, admin, all_items, deploy, log_of, moment,
  with_server,
}

with scenarios

const l1 = log_of(
  "2026-06-01",
  "2026-06-06T12:00",
  [
    ("T1", "2026-06-02T10:00"),
    ("T1", "2026-06-02T10:05"),
    ("T1", "2026-06-02T10:05"),
    ("T2", "2026-06-03T08:00"),
    ("T1", "2026-06-06T11:00"),
  ],
  place: none,
)

const l2 = log_of(
  "2026-06-06T12:00",
  "2026-06-16T12:00",
  [("T1", "2026-06-06T12:00"), ("T2", "2026-06-11T12:01")],
  place: none,
  gain: 2m,
)

const l3 = log_of("2026-06-17", "2026-06-20", [], place: none)
const l4 = log_of("2026-06-01", "2026-06-11", [("T1", "2026-06-04T09:00")], place: none)

// The members of a JSON object that give the log's comparisons.
fn comparisons(log: Str) -> Text {
  sent = json.parse(log)
  "\"start\":{sent.at("start").json()},\"end\":{sent.at("end").json()}"
}

// The log's whole item in a list of logs, if it has these figures.
fn item(log: Str, detections: Int, projects: [Text], last: Str?) -> Text {
  "\{{comparisons(log)},\"detections\":{detections},\"projects\":{json.encode(projects.sorted())},"
    + "\"last_detection\":{json.encode(last.map(at => moment(at)))}}"
}

fn Person.logs(self, serial: Str, limit: Int = 100) -> List<Text> {
  all_items(@client, "/receivers/{serial}/logs?", limit)
}

// `a` and `b` are Ann's and Bob's projects, and `da` and `db` are their deployments' paths.
data Season { ann: Person, bob: Person, olga: Person, a: Text, b: Text, da: Text, db: Text }

fn Season.new() -> Season {
  (ann, bob) = (add_person("ann", ["researcher"]), add_person("bob", ["researcher"]))
  (a, b) = (add_project(ann), add_project(bob))
  (da, db) = (deploy(ann, a, "T1", "2026-06-01"), deploy(bob, b, "T2", "2026-06-01"))
  olga = add_person("olga", ["owner"])
  for serial in ["R1", "R2"] { add_receiver(olga, serial) }
  for log in [l1, l2, l3] { add_log(olga, "R1", log) }
  add_log(olga, "R2", l4)
  Season { ann, bob, olga, a, b, da, db }
}

// R1's list, for an owner who may see both tracks.
fn Season.in_full(self) -> List<Text> {
  [
    item(l1, 4, [@a, @b], "2026-06-06T11:00"),
    item(l2, 2, [@a, @b], "2026-06-11T12:00"),
    item(l3, 0, [], none),
  ]
}

test "a log's figures are its own, and follow each change to a log or a deployment" {
  with_server(() => {
    season = Season.new()
    Season { ann, bob, olga, a, b, db, .. } = season
    at_r2 = [item(l4, 1, [a], "2026-06-04T09:00")]
    expect olga.logs("R1") == season.in_full() and olga.logs("R2") == at_r2

    // Neither paging, a repeat nor a restart changes them.
    expect olga.logs("R1", limit: 1) == season.in_full()
    repeat = olga.client.post("/receivers/R1/logs", l1)
    expect repeat.status() == 200 and repeat.body == "\{{comparisons(l1)}}"
    expect olga.logs("R1") == season.in_full()
    kill()
    start([])
    expect olga.logs("R1") == season.in_full() and olga.logs("R2") == at_r2

    // T2's ping on the 11th becomes unclaimed.
    expect bob.client.patch(db, `{"last_day":"2026-06-10"}`).status() == 200
    shortened = [
      item(l1, 4, [a, b], "2026-06-06T11:00"),
      item(l2, 1, [a], "2026-06-06T12:00"),
      item(l3, 0, [], none),
    ]
    expect olga.logs("R1") == shortened and olga.logs("R2") == at_r2

    // T1's pings on the 6th are contested for a while.
    rival = deploy(bob, b, "T1", "2026-06-06", "2026-06-06")
    expect olga.logs("R1")
      == [item(l1, 3, [a, b], "2026-06-03T08:00"), item(l2, 0, [], none), item(l3, 0, [], none)]
    expect bob.client.delete(rival).status() == 204
    expect olga.logs("R1") == shortened

    expect olga.client.delete("/receivers/R1/logs/{moment("2026-06-01")}").status() == 204
    expect olga.logs("R1") == shortened[1..] and olga.logs("R2") == at_r2
    for stranger in [ann.client, admin()] {
      expect stranger.get("/receivers/R1/logs").status() == 403
    }
  })
}

test "a log's figures leave out a track for as long as it's embargoed from the owner" {
  with_server(() => {
    season = Season.new()
    Season { ann, olga, a, b, da, .. } = season
    expect olga.logs("R1") == season.in_full()

    expect ann.client.patch(da, `{"embargo_until":"2027-03-02"}`).status() == 200
    just_bobs = [
      item(l1, 1, [b], "2026-06-03T08:00"),
      item(l2, 1, [b], "2026-06-11T12:00"),
      item(l3, 0, [], none),
    ]
    expect olga.logs("R1") == just_bobs and olga.logs("R2") == [item(l4, 0, [], none)]

    // Olga joins Ann's project, which only counts while she's a researcher.
    account = "/users/{olga.id}"
    expect admin().put(account, `{"name":"Olga","roles":["owner","researcher"]}`).status() == 200
    expect ann.client.put("/projects/{a}/members/{olga.id}", "").status() == 204
    expect olga.logs("R1") == season.in_full()
    expect admin().put(account, `{"name":"Olga","roles":["owner"]}`).status() == 200
    expect olga.logs("R1") == just_bobs

    move_clock(15h)
    expect olga.logs("R1") == season.in_full()
  })
}
