import json
import server/scenarios
import ./helpers {
  Person, add_log, add_person, add_project, add_receiver, admin, all_items, all_pages, deploy,
  id_of, log_of, track, with_server,
}
import ./plain

with scenarios

fn overlaps(member: Person, project: Str, limit: Int = 100) -> List<Text> {
  all_items(member.client, "/projects/{project}/overlaps?", limit)
}

// An item in the list, for the deployment that has this path.
fn item(deployment: Str, code: Str, project: Str, first_day: Str, last_day: Str?) -> Text {
  "\{\"deployment\":\"{id_of(deployment)}\",\"code\":\"{code}\",\"project\":\"{project}\","
    + "\"first_day\":\"{first_day}\",\"last_day\":{json.encode(last_day)}}"
}

test "when two embargoed deployments overlap, both projects can find the clash" {
  with_server(() => {
    (ann, bob, olga) = (add_person("ann"), add_person("bob"), add_person("olga", ["owner"]))
    (a, b) = (add_project(ann), add_project(bob))
    log = log_of("2026-06-01", "2026-06-11", [("T1", "2026-06-06T00:12:12")], gain: 24m + 24s)
    add_receiver(olga, "R1")
    add_log(olga, "R1", log)
    da = deploy(ann, a, "T1", "2026-05-01", "2026-12-31", "2099-01-01")
    expect track(ann.client, da) == ["06-06T00:00 R1"]

    db = deploy(bob, b, "T1", "2026-06-05", embargo_until: "9999-12-31")
    expect track(ann.client, da).is_empty()
    expect ann.client.get("{da}/held").int_at("items.size") == 0
    expect overlaps(ann, a) == [item(da, "T1", b, "2026-06-05", "2026-12-31")]
    of_db = item(db, "T1", a, "2026-06-05", "2026-12-31")
    expect overlaps(bob, b) == [of_db]
    expect ann.client.get(db).status() == 404
    for outsider in [bob.client, olga.client, admin()] {
      expect outsider.get("/projects/{a}/overlaps").status() == 403
      expect outsider.get("/projects/nobodys/overlaps").status() == 404
    }

    db2 = deploy(bob, b, "T1", "2026-04-01", "2026-05-01", "9999-12-31")
    expect overlaps(ann, a) == [item(da, "T1", b, "2026-05-01", "2026-12-31")]
    expect overlaps(bob, b) == [of_db, item(db2, "T1", a, "2026-05-01", "2026-05-01")].sorted()

    expect bob.client.patch(db2, `{"last_day":"2026-04-30"}`).status() == 200
    expect bob.client.delete(db).status() == 204
    expect overlaps(ann, a).is_empty() and overlaps(bob, b).is_empty()
    expect track(ann.client, da) == ["06-06T00:00 R1"]
  })
}

test "a project's own deployments overlap when one was never closed" {
  with_server(() => {
    ann = add_person("ann")
    a = add_project(ann)
    july = deploy(ann, a, "T2", "2026-07-01")
    expect overlaps(ann, a).is_empty()

    august = deploy(ann, a, "T2", "2026-08-01")
    expect overlaps(ann, a, limit: each(100, 1))
      == [july, august].sorted().map(path => item(path, "T2", a, "2026-08-01", none))
    expect ann.client.get("/projects/{a}/overlaps?cursor=nonsense").text_at("field") == "cursor"
  })
}

// These include the first and last days that can be written. A sharing that reaches the last still
// ends.
const days: List<Text> = [
  "0000-01-01", "2026-01-01", "2026-01-02", "2026-01-03", "2026-02-01", "2027-01-01", "9999-12-30",
  "9999-12-31",
]

type Day = Int where 0 <= it <= 7
type Trio = Int where 0 <= it <= 2

data Tagging { project: Trio, is_other_code: Bool, from: Day, to: Day?, is_embargoed: Bool }

test "every page of overlaps is what the model says" (taggings: [Tagging; 9], page_size: Trio) {
  set_time_limit(5m)
  with_server(() => {
    people = ["ann", "bo", "cy"].map(name => add_person(name))
    projects = people.map(person => add_project(person))
    var model = plain.Model {}
    for it in taggings {
      fields = plain.Fields {
        code: if it.is_other_code { "T1.2" } else { "t1" },
        animal: "Smolt",
        species: "Salmo salar",
        first_day: days[min(it.from, it.to else it.from)],
        last_day: it.to.map(to => copy days[max(it.from, to)]),
        embargo_until: if it.is_embargoed { "2099-01-01" } else { none },
      }

      project = projects[it.project]
      reply = people[it.project].client.post("/projects/{project}/deployments", json.encode(fields))
      model.deployments.push(plain.Deployment { id: reply.text_at("id"), project, fields })
    }

    for i, project in projects {
      expect overlaps(people[i], project, limit: page_size + 1) == model.overlaps(project)
    }
  })
}

test "no page or cursor of overlaps tells more of an embargoed deployment than the days it shares" {
  with_server(() => {
    (ann, bo) = (add_person("ann"), add_person("bo"))
    (a, b) = (add_project(ann), add_project(bo))
    for _ in 0..2 { _ = deploy(ann, a, "T1", "2027-01-10", "2027-01-20") }
    add_receiver(bo, "R1")
    path = "/projects/{a}/overlaps?"
    hidden = deploy(bo, b, "T1", "2027-01-15", "2027-01-25", "2099-01-01")
    pages = all_pages(ann.client, path, limit: 1).map(page => page.body)
    expect pages.size == 4

    // Its id, animal, species, embargo, other days and detections all change, and so does the
    // count.
    expect bo.client.delete(hidden).status() == 204
    _ = deploy(bo, b, "T1", "2027-01-15", "2027-01-15")
    other = deploy(bo, b, "T1", "2027-01-18", embargo_until: "2028-02-02")
    expect bo.client.patch(other, `{"animal":"Elver","species":"Eel"}`).status() == 200
    log = log_of("01-01", "02-01", [("T1", "01-19T00:00")])
    expect bo.client.post("/receivers/R1/logs", log).status() == 201
    expect all_pages(ann.client, path, limit: 1).map(page => page.body) == pages
  })
}
