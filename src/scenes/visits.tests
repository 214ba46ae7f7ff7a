// A smolt and an eel pass four receivers in June 2026. These are the owner's worked cases for
// suspect detections and visits.
import csv
import json { Json }
import server/scenarios { TestClient }
import ./helpers {
  Person, add_log, add_person, add_project, add_receiver, admin, all_items, deploy, id_of, log_of,
  weir, with_server,
}
import ./plain { Place }

with scenarios

const upper_weir = Place { station: "Weir", latitude: 44.75, longitude: -63.5 }
const bay = Place { station: "=Bay", latitude: 44.25, longitude: -63.25 }

const june_1 = "2026-06-01"
const june_3 = "2026-06-03"
const june_11 = "2026-06-11"

// `smolt` is the path of a deployment in Ann's `project`.
data River { ann: Person, bob: Person, olga: Person, project: Text, smolt: Text }

fn River.new() -> River {
  (ann, bob) = (add_person("ann", ["researcher"]), add_person("bob", ["researcher"]))
  olga = add_person("olga", ["owner"])
  for serial in ["R1", "R2", "R3", "R4"] { add_receiver(olga, serial) }
  add_log(olga, "R1", log_of(june_1, june_3, [("T1", "2026-06-02T23:30")], weir))
  later = [("T1", "2026-06-03T00:30"), ("T1", "2026-06-05T23:50"), ("T1", "2026-06-06T00:10")]
  add_log(olga, "R1", log_of(june_3, june_11, later, weir))

  // R2's clock is two hours ahead, so these are corrected to 00:40 and 00:42.
  upstream = [("T1", "2026-06-03T02:40"), ("T1", "2026-06-03T02:42")]
  add_log(olga, "R2", log_of(june_1, june_11, upstream, upper_weir, lead: 2h))

  in_bay = [("T1", "2026-06-03T00:41"), ("T0", "2026-06-07T08:00"), ("T0", "2026-06-07T08:05")]
  add_log(olga, "R3", log_of(june_1, june_11, in_bay, bay))
  unplaced = [
    ("T1", "2026-06-04T10:00"),
    ("T1", "2026-06-04T11:00:00.001"),
    ("T1", "2026-06-04T15:00"),
    ("T1", "2026-06-04T15:02"),
  ]
  add_log(olga, "R4", log_of(june_1, june_11, unplaced, place: none))

  project = add_project(ann)
  smolt = deploy(ann, project, "T1", "2026-06-01", "2026-06-05", animal: "Smolt 7")
  River { ann, bob, olga, project, smolt }
}

// The positions of the suspect detections in the smolt's track, and how many it has in all.
fn River.suspects(self, client: TestClient, query: Str = "") -> (List<Int>, Int) {
  items = all_items(client, "{@smolt}/detections?{query}&")
  (
    List.filled_by(items.size, at => at).filter(at => items[at].contains(`"suspect":true`)),
    items.size,
  )
}

fn River.expect_track(self, client: TestClient) {
  expect @suspects(client) == ([3, 5, 6, 9], 10)
  expect @suspects(client, "from=2026-06-03&to=2026-06-03") == ([2], 4)
  expect client.get("{@smolt}/summary").int_at("total.detections") == 10
}

test "the smolt's track has four suspect detections" {
  with_server(() => {
    river = River()
    river.expect_track(river.ann.client)
  })
}

data Visit {
  station: Text?,
  latitude: F64?,
  receivers: List<Text>,
  arrived: Moment,
  left: Moment,
  detections: Int,
}

Visit is Json

// A list of visits, which has to be the same for each size of page.
fn visits(client: TestClient, scope: Str, query: Str = "") -> List<Text> {
  items = all_items(client, "{scope}/visits?{query}&", limit: 100)
  expect all_items(client, "{scope}/visits?{query}&", limit: 1) == items
  items.map(item => {
    it = json.decode<Visit>(item)
    (arrived, left) = ("{it.arrived}"[8..].trim_suffix(":00.000Z"), "{it.left}"[8..16])
    place = "{it.station else "-"} {json.encode(it.latitude)}"
    "{place} {it.receivers.join("+")} {arrived} to {left}: {it.detections}"
  })
}

const at_weir = "Weir 44.5 R1+R2 02T23:30 to 03T00:42: 4"
const at_r4 = "- null R4 04T15:00 to 04T15:02: 2"

fn River.expect_visits(self, client: TestClient) {
  expect visits(client, @smolt) == [at_weir, at_r4]
  expect visits(client, @smolt, "gap=86400") == [at_weir, at_r4]
  expect visits(client, @smolt, "from=2026-06-03&to=2026-06-03") == [at_weir]
  expect visits(client, @smolt, "to=2026-06-02") == [at_weir]
  expect visits(client, @smolt, "from=2026-06-05").is_empty()
  expect visits(client, @smolt, "gap=3599")
    == ["Weir 44.5 R1 02T23:30 to 02T23:30: 1", "Weir 44.5 R1+R2 03T00:30 to 03T00:42: 3", at_r4]

  expect visits(client, @smolt, "suspects=keep") == [
    "Weir 44.5 R1+R2 02T23:30 to 03T00:40: 3",
    "=Bay 44.25 R3 03T00:41 to 03T00:41: 1",
    "Weir 44.75 R2 03T00:42 to 03T00:42: 1",
    "- null R4 04T10:00 to 04T10:00: 1",
    "- null R4 04T11:00:00.001Z to 04T11:00: 1",
    at_r4,
    "Weir 44.5 R1 05T23:50 to 05T23:50: 1",
  ]
}

test "the smolt has two visits, or seven with its suspect detections" {
  with_server(() => {
    river = River()
    river.expect_visits(river.ann.client)

    smolt = "\{\"deployment\":\"{id_of(river.smolt)}\","
      + `"code":"T1","animal":"Smolt 7","species":"Salmo salar",`
    expect all_items(river.olga.client, "{river.smolt}/visits?") == [
      smolt
        + `"station":"Weir","latitude":44.5,"longitude":-63.5,"receivers":["R1","R2"],`
        + `"arrived":"2026-06-02T23:30:00.000Z","left":"2026-06-03T00:42:00.000Z","detections":4}`,
      smolt
        + `"station":null,"latitude":null,"longitude":null,"receivers":["R4"],`
        + `"arrived":"2026-06-04T15:00:00.000Z","left":"2026-06-04T15:02:00.000Z","detections":2}`,
    ]
  })
}

test "the smolt gains a visit with another day, and loses it when that day is held" {
  with_server(() => {
    river = River()
    (ann, bob, path) = (river.ann.client, river.bob.client, river.smolt)
    expect ann.patch(path, `{"last_day":"2026-06-06"}`).status() == 200
    expect river.suspects(ann) == ([3, 5, 6], 11)
    expect visits(ann, path) == [at_weir, at_r4, "Weir 44.5 R1 05T23:50 to 06T00:10: 2"]

    day = "2026-06-06"
    rival =
      deploy(river.bob, add_project(river.bob), "T1", day, day, "2099-01-01", "Cod", "Gadus morhua")
    for client in [ann, bob] {
      river.expect_track(client)
      river.expect_visits(client)
    }

    expect visits(bob, rival, "suspects=keep").is_empty()
  })
}

fn River.add_eel(self) -> Text {
  deploy(
    @ann,
    @project,
    "T0",
    "2026-06-01",
    embargo_until: "2099-01-01",
    animal: "Eel, large",
    species: "Anguilla rostrata",
  )
}

test "a project's visits go by code, and only its members get the embargoed eel's" {
  with_server(() => {
    river = River()
    (eel, path) = (river.add_eel(), "/projects/{river.project}")
    expect visits(river.ann.client, path)
      == ["=Bay 44.25 R3 07T08:00 to 07T08:05: 2", at_weir, at_r4]

    for outsider in [river.bob.client, river.olga.client, admin()] {
      expect visits(outsider, path) == [at_weir, at_r4]
      refusal = outsider.get("{eel}/visits")
      expect refusal.status() == 404
      for unknown in ["/deployments/unknown/visits", "/projects/unknown/visits"] {
        reply = outsider.get(unknown)
        expect reply.status() == 404 and reply.body == refusal.body
      }
    }
  })
}

const header = "deployment,code,animal,species,station,latitude,longitude,receivers,"
  + "arrived,left,detections\r\n"

test "a CSV has every visit that its viewer may see, whatever the limit and the cursor" {
  with_server(() => {
    river = River()
    (ann, path) = (river.ann.client, "/projects/{river.project}/visits")
    embargoed = river.add_eel()
    eel = "{id_of(embargoed)},T0,\"Eel, large\",Anguilla rostrata,'=Bay,44.25,-63.25,R3,"
      + "2026-06-07T08:00:00.000Z,2026-06-07T08:05:00.000Z,2\r\n"
    smolt = "{id_of(river.smolt)},T1,Smolt 7,Salmo salar,Weir,44.5,-63.5,R1 R2,"
      + "2026-06-02T23:30:00.000Z,2026-06-03T00:42:00.000Z,4\r\n"
      + "{id_of(river.smolt)},T1,Smolt 7,Salmo salar,,,,R4,"
      + "2026-06-04T15:00:00.000Z,2026-06-04T15:02:00.000Z,2\r\n"

    file = ann.get("{path}?format=csv&limit=1")
    expect file.header("content-type") == "text/csv; charset=utf-8"
    expect file.body == header + eel + smolt
    next = ann.get("{path}?format=json&limit=2").text_at("next")
    expect ann.get("{path}?format=csv&cursor={next}").body == file.body
    expect ann.get("{path}?format=csv&cursor=zz").status() == 400
    expect ann.get("{path}?format=csv&from=2026-06-08").body == header

    for outsider in [river.bob.client, river.olga.client, admin()] {
      expect outsider.get("{path}?format=csv").body == header + smolt
      expect outsider.get("{river.smolt}/visits?format=csv").body == header + smolt
      expect outsider.get("{embargoed}/visits?format=csv").status() == 404
    }
  })
}

test "no name runs as a formula, or breaks out of its cell" {
  with_server(() => {
    river = River()
    station = "=A1\",\r\n\"x"
    add_receiver(river.olga, "R5")
    place = Place { station, latitude: -1.0, longitude: 0.0 }
    pings = [("T1", "2026-06-01T09:00"), ("T1", "2026-06-01T09:01")]
    add_log(river.olga, "R5", log_of(june_1, june_11, pings, place))
    path = river.smolt
    expect river.ann.client.patch(path, `{"animal":"+1+1","species":"@A1"}`).status() == 200

    rows = csv.rows(river.ann.client.get("{path}/visits?format=csv").body, ',')
    expect rows.size == 4 and rows[1][2..8] == ["'+1+1", "'@A1", "'{station}", "-1", "0", "R5"]
    expect river.ann.client.get("{path}/visits").text_at("items.0.station") == station
  })
}

test "a visit that grows past a page's cursor doesn't come again in part" {
  with_server(() => {
    river = River()
    (ann, path) = (river.ann.client, "{river.smolt}/visits?gap=86400")
    add_receiver(river.olga, "R5")
    next = ann.get("{path}&limit=1").text_at("next")
    pings = [("T1", "2026-06-02T09:00"), ("T1", "2026-06-02T09:01")]
    add_log(river.olga, "R5", log_of(june_1, june_11, pings, weir))
    expect ann.get(path).int_at("items.0.detections") == 6

    rest = ann.get("{path}&cursor={next}")
    expect rest.int_at("items.size") == 1 and rest.json_at("items.0.receivers") == `["R4"]`
  })
}

test "a bad option gets 400" {
  with_server(() => {
    river = River()
    (ann, path) = (river.ann.client, river.smolt)
    for query in ["cursor=zz", "from=2026-02-30", "to=6", "from=2026-06-04&to=2026-06-03"] {
      expect ann.get("{path}/detections?{query}").status() == 400
      expect ann.get("{path}/visits?{query}").status() == 400
      expect ann.get("/projects/{river.project}/visits?{query}").status() == 400
    }

    for query in [
      "gap=0", "gap=86401", "gap=1.5", "suspects=yes", "format=xml", "cursor=T1~another~0~R1~0",
    ] {
      expect ann.get("{path}/visits?{query}").status() == 400
    }
  })
}
