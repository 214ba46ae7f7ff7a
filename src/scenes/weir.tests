// A smolt and an eel pass four receivers in June 2026. These are the owner's worked cases for
// suspect detections and visits, and times are written as in "02T23:30:00".
import json
import time
import server/scenarios { TestClient }
import ./helpers { Person, add_person, add_project, add_receiver, all_items, with_server }

with scenarios

fn in_june(at: Str) -> Moment { time.parse("2026-06-{at}Z") else panic("that's a time") }

// The times are corrected ones, and the receiver's clock is ahead by `lead` throughout.
fn Person.send_log(
  self,
  serial: Str,
  place: Str,
  days: (Str, Str),
  pings: [(Str, Str)],
  lead: Duration = 0s,
) {
  ends = [days.0, days.1].map(day => {
    at = in_june("{day}T00:00:00")
    json.object().put("receiver_time", at + lead).put("true_time", at).finish()
  })

  items = pings.map(((code, at)) => {
    json.object().put("code", code).put("receiver_time", in_june(at) + lead).finish()
  })

  body = "\{\"place\":{place},\"start\":{ends[0]},\"end\":{ends[1]},\"pings\":[{items.join(",")}]}"
  expect @client.post("/receivers/{serial}/logs", body).status() == 201
}

fn Person.register(self, project: Str, body: Str) -> Text {
  @client.post("/projects/{project}/deployments", body).text_at("id")
}

const weir = `{"station":"Weir","latitude":44.5,"longitude":-63.5}`
const upper_weir = `{"station":"Weir","latitude":44.75,"longitude":-63.5}`
const bay = `{"station":"=Bay","latitude":44.25,"longitude":-63.25}`

// `smolt` is a deployment in Ann's `project`.
data River { ann: Person, bob: Person, olga: Person, project: Text, smolt: Text }

fn River.new() -> River {
  (ann, bob) = (add_person("ann", ["researcher"]), add_person("bob", ["researcher"]))
  olga = add_person("olga", ["owner"])
  for serial in ["R1", "R2", "R3", "R4"] { add_receiver(olga, serial) }
  olga.send_log("R1", weir, ("01", "03"), [("T1", "02T23:30:00")])
  olga.send_log("R1", weir, ("03", "11"), [
    ("T1", "03T00:30:00"),
    ("T1", "05T23:50:00"),
    ("T1", "06T00:10:00"),
  ])
  olga.send_log("R2", upper_weir, ("01", "11"), [("T1", "03T00:40:00"), ("T1", "03T00:42:00")], 2h)
  olga.send_log("R3", bay, ("01", "11"), [
    ("T1", "03T00:41:00"),
    ("T0", "07T08:00:00"),
    ("T0", "07T08:05:00"),
  ])
  olga.send_log("R4", "null", ("01", "11"), [
    ("T1", "04T10:00:00"),
    ("T1", "04T11:00:00.001"),
    ("T1", "04T15:00:00"),
    ("T1", "04T15:02:00"),
  ])

  project = add_project(ann)
  smolt = ann.register(
    project,
    `{"code":"T1","animal":"Smolt 7","species":"Salmo salar",`
      + `"first_day":"2026-06-01","last_day":"2026-06-05"}`,
  )
  River { ann, bob, olga, project, smolt }
}

// The positions of the suspect detections in the smolt's track, and how many it has in all.
fn River.suspects(self, client: TestClient, query: Str = "") -> (List<Int>, Int) {
  items = all_items(client, "/deployments/{@smolt}/detections?{query}&")
  (
    List.filled_by(items.size, at => at).filter(at => items[at].contains(`"suspect":true`)),
    items.size,
  )
}

fn River.expect_track(self, client: TestClient) {
  expect @suspects(client) == ([3, 5, 6, 9], 10)
  expect @suspects(client, "from=2026-06-03&to=2026-06-03") == ([2], 4)
  expect client.get("/deployments/{@smolt}/summary").int_at("total.detections") == 10
}

test "the smolt's track has four suspect detections" {
  with_server(() => {
    river = River()
    river.expect_track(river.ann.client)
  })
}

test "a bad option gets 400" {
  with_server(() => {
    river = River()
    for query in ["cursor=zz", "from=2026-02-30", "to=6", "from=2026-06-04&to=2026-06-03"] {
      expect river.ann.client.get("/deployments/{river.smolt}/detections?{query}").status() == 400
    }
  })
}
