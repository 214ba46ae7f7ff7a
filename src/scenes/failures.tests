// `simulate` runs these many times, with crashes, power failures and a bad disk, and with the
// server's tasks in other orders.
import tasks
import server/scenarios { Reply, power_loss, start }
import ./helpers { Person, add_person, add_project, add_receiver, deploy, log_of, with_server }

with scenarios

// Sends the log for one of the year's first months, which has three pings on two days.
fn send_month(owner: Person, month: Int) -> Reply {
  pings = ["0{month}-02T10:00", "0{month}-02T11:00", "0{month}-03T10:00"]
  log = log_of("0{month}-01", "0{month + 1}-01", pings.map(at => ("A", at[..])))
  owner.client.post("/receivers/R1/logs", log)
}

fn set_up() -> Person {
  ann = add_person("ann")
  _ = deploy(ann, add_project(ann), "A", "01-01")
  add_receiver(ann, "R1")
  ann
}

fn detections(viewer: Person) -> Int { viewer.client.get("/summary").int_at("total.detections") }

test "whatever fails, an accepted log is kept whole, and sending it again adds nothing" {
  set_time_limit(5m)
  with_server(() => {
    ann = set_up()
    replies = simulate(() => tasks.map_index(2, i => send_month(ann, i + 1)))
    kept = ann.client.get("/receivers/R1/logs").int_at("items.size")
    expect detections(ann) == 3 * kept

    // The second try gets 200 only if the first was saved.
    for i, first in replies {
      status = send_month(ann, i + 1).status()
      expect status == 200 or (status == 201 and first.end is not :status(201))
    }

    power_loss()
    start([])
    expect detections(ann) == 6
  })
}

test "when a log is sent three times at once, it's stored once" {
  with_server(() => {
    ann = set_up()
    statuses = simulate(only: [], () => tasks.map_index(3, _ => send_month(ann, 1).status()))
    expect statuses.sorted() == [200, 200, 201] and detections(ann) == 3
  })
}

test "when two logs that overlap are sent at once, one is refused" {
  with_server(() => {
    ann = set_up()
    statuses = simulate(only: [], () => tasks.map_index(2, i => {
      log = log_of("01-0{i + 1}", "02-01", [("A", "01-10T00:00")])
      ann.client.post("/receivers/R1/logs", log).status()
    }))

    expect statuses.sorted() == [201, 409] and detections(ann) == 1
  })
}

test "whatever fails, a log is removed whole, and an embargo that was accepted holds" {
  set_time_limit(5m)
  with_server(() => {
    (ann, bo) = (add_person("ann"), add_person("bo"))
    path = deploy(ann, add_project(ann), "A", "01-01")
    add_receiver(ann, "R1")
    for month in 1..=2 { expect send_month(ann, month).status() == 201 }

    replies = simulate(() => tasks.map_index(3, i => match i {
      0 => ann.client.delete("/receivers/R1/logs/2027-01-01T00:00:00Z")
      1 => ann.client.patch(path, `{"embargo_until":"2028-01-01"}`)
      else => bo.client.get("/summary")
    }))

    // A summary that's read meanwhile never has part of a log.
    if replies[2].end is :status(200) { expect replies[2].int_at("total.detections") is 0 | 3 | 6 }

    power_loss()
    start([])
    kept = ann.client.get("/receivers/R1/logs").int_at("items.size")
    expect kept == 1 or (kept == 2 and replies[0].end is not :status(204))
    expect detections(ann) == 3 * kept

    is_embargoed = ann.client.get(path).json_at("embargo_until") != "null"
    expect is_embargoed or replies[1].end is not :status(200)
    expect detections(bo) == if is_embargoed { 0 } else { 3 * kept }
  })
}
