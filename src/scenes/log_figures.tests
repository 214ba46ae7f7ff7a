// Olga downloads two receivers in June 2026. These are the owner's worked cases for what each log
// contributed, and times are written as in "06T11:00".
import json
import time
import server/scenarios { kill, move_clock, start }
import ./helpers {
  Person, add_person, add_project, add_receiver, admin, all_items, deploy, with_server,
}

with scenarios

fn in_june(at: Str) -> Moment { time.parse("2026-06-{at}:00Z") else panic("that's a time") }

// The receiver's clock is right at the start, and ahead by `gain` at the end.
data Trip { serial: Text, start: Text, end: Text, gain: Duration = 0s, pings: List<(Text, Text)> }

const l1 = Trip {
  serial: "R1",
  start: "01T00:00",
  end: "06T12:00",
  pings: [
    ("T1", "02T10:00"),
    ("T1", "02T10:05"),
    ("T1", "02T10:05"),
    ("T2", "03T08:00"),
    ("T1", "06T11:00"),
  ],
}

const l2 = Trip {
  serial: "R1",
  start: "06T12:00",
  end: "16T12:00",
  gain: 2m,
  pings: [("T1", "06T12:00"), ("T2", "11T12:01")],
}

const l3 = Trip { serial: "R1", start: "17T00:00", end: "20T00:00", pings: [] }
const l4 = Trip { serial: "R2", start: "01T00:00", end: "11T00:00", pings: [("T1", "04T09:00")] }

// The members of a JSON object that give its comparisons.
fn Trip.comparisons(self) -> Text {
  ends = [(in_june(@start), 0s), (in_june(@end), @gain)].map(((at, lead)) => {
    json.object().put("receiver_time", at + lead).put("true_time", at).finish()
  })

  "\"start\":{ends[0]},\"end\":{ends[1]}"
}

fn Trip.body(self) -> Text {
  pings = @pings.map(((code, at)) => {
    json.object().put("code", code).put("receiver_time", in_june(at)).finish()
  })

  "\{{@comparisons()},\"pings\":[{pings.join(",")}]}"
}

// Its whole item in a list of logs, if it has these figures.
fn Trip.item(self, detections: Int, projects: [Text], last: Str?) -> Text {
  "\{{@comparisons()},\"detections\":{detections},\"projects\":{json.encode(projects.sorted())},"
    + "\"last_detection\":{json.encode(last.map(at => in_june(at)))}}"
}

fn Person.logs(self, serial: Str, limit: Int = 100) -> List<Text> {
  all_items(@client, "/receivers/{serial}/logs?", limit)
}

// `a` and `b` are Ann's and Bob's projects, and `da` and `db` are their deployments' paths.
data Season { ann: Person, bob: Person, olga: Person, a: Text, b: Text, da: Text, db: Text }

fn Season.new() -> Season {
  (ann, bob) = (add_person("ann", ["researcher"]), add_person("bob", ["researcher"]))
  (a, b) = (add_project(ann), add_project(bob))
  (da, db) = (deploy(ann, a, "T1", "2026-06-01"), deploy(bob, b, "T2", "2026-06-01"))
  olga = add_person("olga", ["owner"])
  for serial in ["R1", "R2"] { add_receiver(olga, serial) }
  for trip in [l1, l2, l3, l4] {
    expect olga.client.post("/receivers/{trip.serial}/logs", trip.body()).status() == 201
  }

  Season { ann, bob, olga, a, b, da, db }
}

// R1's list, for an owner who may see both tracks.
fn Season.in_full(self) -> List<Text> {
  [l1.item(4, [@a, @b], "06T11:00"), l2.item(2, [@a, @b], "11T12:00"), l3.item(0, [], none)]
}

test "a log's figures are its own, and follow each change to a log or a deployment" {
  with_server(() => {
    season = Season.new()
    Season { ann, bob, olga, a, b, db, .. } = season
    at_r2 = [l4.item(1, [a], "04T09:00")]
    expect olga.logs("R1") == season.in_full() and olga.logs("R2") == at_r2

    // Neither paging, a repeat nor a restart changes them.
    expect olga.logs("R1", limit: 1) == season.in_full()
    repeat = olga.client.post("/receivers/R1/logs", l1.body())
    expect repeat.status() == 200 and repeat.body == "\{{l1.comparisons()}}"
    expect olga.logs("R1") == season.in_full()
    kill()
    start([])
    expect olga.logs("R1") == season.in_full() and olga.logs("R2") == at_r2

    // T2's ping on the 11th becomes unclaimed.
    expect bob.client.patch(db, `{"last_day":"2026-06-10"}`).status() == 200
    shortened = [l1.item(4, [a, b], "06T11:00"), l2.item(1, [a], "06T12:00"), l3.item(0, [], none)]
    expect olga.logs("R1") == shortened and olga.logs("R2") == at_r2

    // T1's pings on the 6th are contested for a while.
    rival = deploy(bob, b, "T1", "2026-06-06", "2026-06-06")
    expect olga.logs("R1")
      == [l1.item(3, [a, b], "03T08:00"), l2.item(0, [], none), l3.item(0, [], none)]
    expect bob.client.delete(rival).status() == 204
    expect olga.logs("R1") == shortened

    expect olga.client.delete("/receivers/R1/logs/{in_june(l1.start)}").status() == 204
    expect olga.logs("R1") == shortened[1..] and olga.logs("R2") == at_r2
    for stranger in [ann.client, admin()] {
      expect stranger.get("/receivers/R1/logs").status() == 403
    }
  })
}

test "a log's figures leave out a track for as long as it's embargoed from the owner" {
  with_server(() => {
    season = Season.new()
    Season { ann, olga, a, b, da, .. } = season
    expect olga.logs("R1") == season.in_full()

    expect ann.client.patch(da, `{"embargo_until":"2027-03-02"}`).status() == 200
    just_bobs = [l1.item(1, [b], "03T08:00"), l2.item(1, [b], "11T12:00"), l3.item(0, [], none)]
    expect olga.logs("R1") == just_bobs and olga.logs("R2") == [l4.item(0, [], none)]

    // Olga joins Ann's project, which only counts while she's a researcher.
    account = "/users/{olga.id}"
    expect admin().put(account, `{"name":"Olga","roles":["owner","researcher"]}`).status() == 200
    expect ann.client.put("/projects/{a}/members/{olga.id}", "").status() == 204
    expect olga.logs("R1") == season.in_full()
    expect admin().put(account, `{"name":"Olga","roles":["owner"]}`).status() == 200
    expect olga.logs("R1") == just_bobs

    move_clock(15h)
    expect olga.logs("R1") == season.in_full()
  })
}
