// Each `two_worlds` test runs a scene with a secret and without it. The outsiders then try every
// route, and it fails if they're sent anything different.
import server/access_test { Customer }
import server/request_search
import server/scenarios { Reply, anonymous, move_clock }
import server/two_worlds
import ./helpers {
  Person, add_person, add_project, add_receiver, admin, all_items, deploy, deployment_of, id_of,
  log_of, track, upload, with_server,
}

with scenarios

test "neither a receiver's owner nor a researcher can tell an embargoed tag from an unknown one" {
  set_time_limit(5m)
  two_worlds.run(with_server, worlds => {
    (ann, bo, oz) = (add_person("ann"), add_person("bo"), add_person("oz"))
    project = add_project(ann)
    _ = deploy(ann, project, "OPEN", "01-01")
    upload(oz, "R1", [("OPEN", "01-02T00:00"), ("SECRET", "01-03T00:00")])
    _ = worlds.secretly(owner: ann.client, outsiders: [bo.client, oz.client, anonymous()], () => {
      ann.client.post(
        "/projects/{project}/deployments",
        deployment_of("SECRET", "01-01", none, "06-01"),
      )
    })

    for outsider in [bo, oz] {
      expect outsider.client.delete("/projects/{project}/members/{ann.id}").status() == 403
    }

    worlds.also_get([
      "/projects/{project}/deployments?limit=1",
      "/receivers/R1/summary?by=day",
      "/receivers/R1/logs?limit=1",
    ])
  })
}

test "neither an administrator nor a rival for the code can tell that an embargoed tag was heard" {
  set_time_limit(5m)
  two_worlds.run(with_server, worlds => {
    (ann, bo) = (add_person("ann"), add_person("bo"))
    _ = deploy(ann, add_project(ann), "SECRET", "01-01", embargo_until: "06-01")
    rival = deploy(bo, add_project(bo), "SECRET", "01-15")
    add_receiver(ann, "R1")
    without = [("OTHER", "01-02T00:00")]
    heard = [("OTHER", "01-02T00:00"), ("SECRET", "01-03T00:00"), ("SECRET", "01-20T00:00")]
    _ = worlds.secretly_either(
      owner: ann.client,
      outsiders: [admin(), bo.client],
      () => ann.client.post("/receivers/R1/logs", log_of("01-01", "02-01", heard)),
      () => ann.client.post("/receivers/R1/logs", log_of("01-01", "02-01", without)),
    )

    worlds.also_get(["/held?limit=1", "/held?code=SECRET", "{rival}/held", "/summary?by=receiver"])
  })
}

// Each of the open animal's pings is minutes from a secret one, across midnight, which would keep
// it from being suspect. The secret days are another animal's, or are contested by one.
test "no flag, visit or cursor shows an embargoed detection that's next to an open track" {
  set_time_limit(5m)
  open_until = each("01-09", "01-31")
  two_worlds.run(with_server, worlds => {
    (ann, bo) = (add_person("ann"), add_person("bo"))
    project = add_project(ann)
    open = deploy(ann, project, "SECRET", "01-01", open_until)
    _ = deploy(ann, project, "SECRET", "01-10", "01-10", "06-01")
    secret = deploy(ann, project, "TAIL", "01-01", embargo_until: "06-01")
    add_receiver(ann, "R1")
    seen = ["01-02T00:00", "01-09T23:55", "01-11T00:05"]
    hidden = [("SECRET", "01-10T00:05"), ("SECRET", "01-10T23:55"), ("TAIL", "01-02T00:00")]
    _ = worlds.secretly_either(
      owner: ann.client,
      outsiders: [admin(), bo.client],
      () => send_heard(ann, seen, also: hidden),
      () => send_heard(ann, seen),
    )

    visits = "/projects/{project}/visits?suspects=keep&gap=86400"
    worlds.also_get(
      List.filled_by(3, i => "{visits}&limit={i + 1}") + [
        "{open}/detections?from=2027-01-09",
        "{open}/visits?gap=86400",
        "{visits}&format=csv",
        "{visits}&cursor=TAIL~{id_of(secret)}~0~R1~0",
      ]
    )
  })
}

// Uploads a log in which the tag SECRET was heard at these times, among other tags.
fn send_heard(owner: Person, times: [Str], also: [(Str, Str)] = []) -> Reply {
  others = [("OPEN", "01-12T12:00"), ("UNCLAIMED", "01-12T12:00")] + also
  pings = others + times.map(at => ("SECRET", at))
  owner.client.post("/receivers/R1/logs", log_of("01-01", "02-01", pings))
}

// What's asked for besides each route's plain form.
const closer_looks: List<Text> = [
  "/held?limit=1", "/held?code=SECRET", "/summary?by=day", "/summary?by=species",
  "/summary?by=project", "/summary?by=deployment", "/receivers/R1/summary?by=receiver",
  "/summary?from=2027-01-10&to=2027-01-10", "/receivers/R1/summary?by=day&from=2027-01-13",
]

// How a track that has already been heard comes to be embargoed until June.
type Hiding = set | moved_in_time | moved_once_ended | registered_late | dates_corrected

test "an embargo that's set or moved later hides what had already been heard" {
  set_time_limit(10m)
  hiding = each(Hiding.all)

  // The secret is whether the animal was heard, or when.
  other_times: List<Str> = each([], ["01-11T06:00", "01-11T07:00"])
  two_worlds.run(with_server, worlds => {
    (ann, bo) = (add_person("ann"), add_person("bo"))
    project = add_project(ann)
    _ = deploy(ann, project, "OPEN", "01-01")
    add_receiver(ann, "R1")
    path = match hiding {
      :set => deploy(ann, project, "SECRET", "01-10", "01-20")
      :moved_in_time | :moved_once_ended =>
        deploy(ann, project, "SECRET", "01-10", "01-20", "03-02")
      :registered_late => ""
      :dates_corrected => deploy(ann, project, "SECRET", "01-15", "01-15", "06-01")
    }

    _ = worlds.secretly_either(
      owner: ann.client,
      outsiders: [admin(), bo.client],
      () => send_heard(ann, ["01-10T00:00", "01-20T23:59"]),
      () => send_heard(ann, other_times),
    )

    // This would fill any cache of totals while the track is still open.
    expect ann.client.get("/summary?by=day").status() == 200

    if hiding == :moved_once_ended { move_clock(24h) }
    if hiding == :registered_late {
      _ = deploy(ann, project, "SECRET", "01-10", "01-20", "06-01")
    } else {
      change = if hiding == :dates_corrected {
        `{"first_day":"2027-01-10","last_day":"2027-01-20"}`
      } else {
        `{"embargo_until":"2027-06-01"}`
      }

      expect ann.client.patch(path, change).status() == 200
    }

    move_clock(24h)
    worlds.also_get(closer_looks)
  })
}

test "two embargoed deployments of one code keep their detections from each other's project" {
  set_time_limit(10m)

  // Ann's animal has the code from the 10th to the 20th. Bo's has it just after, for some of those
  // days or for all of them, and Bo's embargo may end before hers.
  bo_from = each("01-21", "01-15", "01-01")
  bo_until = each("06-01", "03-02")
  two_worlds.run(with_server, worlds => {
    (ann, bo, cy) = (add_person("ann"), add_person("bo"), add_person("cy"))
    project = add_project(ann)
    _ = deploy(ann, project, "SECRET", "01-10", "01-20", "06-01")
    rival = deploy(bo, add_project(bo), "SECRET", bo_from, embargo_until: bo_until)
    add_receiver(ann, "R1")

    // Bo's embargo hides the days that they share from Ann too, so she needs another tag to tell
    // the two worlds apart by.
    _ = deploy(ann, project, "ANNS", "01-01", embargo_until: "06-01")
    heard = ["01-10T00:00", "01-15T12:00", "01-20T23:59", "01-21T00:00"]
    _ = worlds.secretly_either(
      owner: ann.client,
      outsiders: [admin(), bo.client, cy.client],
      () => send_heard(ann, heard, also: [("ANNS", "01-02T00:00")]),
      () => send_heard(ann, ["01-21T00:00"]),
    )

    // Bo still has the day that's his alone, and others see it only once his embargo has ended.
    move_clock(24h)
    expect bo.client.get("{rival}/summary").int_at("total.detections") == 1
    expect cy.client.get("/summary").int_at("total.detections")
      == if bo_until == "03-02" { 1 } else { 0 }
    worlds.also_get(closer_looks + ["{rival}/held?limit=1"])
  })
}

// A customer is a researcher with a project, an embargoed track and a receiver. The set-up sends a
// request to each route that the tests below couldn't make one up for.
fn set_up_customer(name: Str) -> Customer {
  // The spare isn't an owner, or the administrator would give them the receiver, and they'd rightly
  // keep that when they leave the project.
  (person, spare) = (add_person(name), add_person("{name}-spare", ["researcher"]))
  project = add_project(person)
  membership = "/projects/{project}/members/{spare.id}"
  expect person.client.put(membership, "").status() == 204
  expect person.client.post("/me/tokens", "").status() == 201

  code = "{name}-tag"
  path = deploy(person, project, code, "01-01", embargo_until: "12-31")
  _ = deploy(person, project, code, "01-15", embargo_until: "12-31")
  upload(person, "{name}-receiver", [
    (code, "01-02T00:00"),
    (code, "01-03T00:00"),
    (code, "01-20T00:00"),
  ])
  expect track(person.client, path, limit: 1).size == 2
  for scope in [path, "/projects/{project}"] {
    expect all_items(person.client, "{scope}/visits?suspects=keep&", limit: 1).size == 2
  }

  Customer {
    people: [person.client],
    staff: [admin()],
    staff_only: ["/users/*", "/held", "/receivers/:serial/owner"],
    leavers: [(spare.client, person.client.new_request("DELETE", membership, ""))],
  }
}

test "each route keeps projects and owners apart" {
  set_time_limit(5m)
  access_test.run(with_server, set_up_customer, [
    // Everyone may see which projects and receivers there are.
    :shared_reply("GET /projects"),
    :shared_input("GET /projects/:id", "id"),
    :shared_reply("GET /receivers"),

    // A project may add any researcher, which shows it nothing of their other projects.
    :shared_input("PUT /projects/:id/members/:user", "user"),

    // These answer everyone. The `two_worlds` tests show that they leave out what's embargoed.
    :shared_input("GET /projects/:id/deployments", "id"),
    :shared_input("GET /projects/:id/summary", "id"),
    :shared_input("GET /projects/:id/visits", "id"),
    :shared_input("GET /receivers/:serial/summary", "serial"),

    // So they answer someone who has left, too. deployments.tests checks what that person is shown.
    :outlives_removal("GET /projects/:id"),
    :outlives_removal("GET /projects/:id/deployments"),
    :outlives_removal("GET /projects/:id/summary"),
    :outlives_removal("GET /projects/:id/visits"),
    :outlives_removal("GET /receivers/:serial/summary"),

    // Someone who leaves a project keeps their account.
    :outlives_removal("GET /me"),

    // Anyone may register any code, and the spec has detections held when two deployments cover
    // them.
    :shared_input("POST /projects/:id/deployments", "code"),
    :shared_input("PATCH /deployments/:id", "code"),
  ])
}

// This fails if a generated request breaks one of `State.rules`, causes a panic or gets a 500.
test "no sequence of requests breaks a rule" (seed: request_search.Seed) {
  request_search.run(with_server, seed, set_up_customer)
}
