import server/scenarios { TestClient }
import ./helpers {
  add_log, add_person, add_project, add_receiver, all_items, deploy, log_of, upload, with_server,
}

with scenarios

// A track's flags, which have to be the same for each size of page.
fn flags(client: TestClient, deployment: Str) -> List<Bool> {
  items = all_items(client, "{deployment}/detections?", limit: 100)
  expect all_items(client, "{deployment}/detections?", limit: 1) == items
  items.map(item => item.contains(`"suspect":true`))
}

test "a detection is suspect unless its receiver has another within an hour" {
  // The two are in one batch, on either side of midnight, in two logs, or both.
  (first, between, hour_later) = each(
    ("01-10T10:00", "01-10T10:30", "01-10T11:00"),
    ("01-10T23:00", "01-10T23:30", "01-11T00:00"),
  )
  has_two_logs = each(false, true)
  is_too_late = each(false, true)
  with_server(() => {
    ann = add_person("ann")
    fish = deploy(ann, add_project(ann), "A", "01-01")
    add_receiver(ann, "R1")
    second = if is_too_late { "{hour_later}:00.001" } else { "{hour_later}:00" }
    if has_two_logs {
      add_log(ann, "R1", log_of("01-01", between, [("A", first)]))
      add_log(ann, "R1", log_of(between, "02-01", [("A", second)]))
    } else {
      add_log(ann, "R1", log_of("01-01", "02-01", [("A", first), ("A", second)]))
    }

    expect flags(ann.client, fish) == [is_too_late, is_too_late]
  })
}

test "another receiver or another tag is no company" {
  with_server(() => {
    ann = add_person("ann")
    project = add_project(ann)
    fish = deploy(ann, project, "A", "01-01")
    _ = deploy(ann, project, "AB", "01-01")
    upload(ann, "R1", [("A", "01-10T23:50"), ("AB", "01-10T23:55"), ("AB", "01-11T00:05")])
    upload(ann, "R10", [("A", "01-11T00:10")])
    expect flags(ann.client, fish) == [true, true]
  })
}

test "a detection that's held, or in another animal's track, is no company" {
  with_server(() => {
    (ann, bo) = (add_person("ann"), add_person("bo"))
    fish = deploy(ann, add_project(ann), "A", "01-01")
    times = ["01-09T23:50", "01-10T00:10", "01-10T23:50", "01-11T00:10"]
    upload(ann, "R1", times.map(at => ("A", at)))
    expect flags(ann.client, fish) == [false, false, false, false]

    rival = deploy(bo, add_project(bo), "A", "01-10", "01-10", each(none, "06-01"))
    expect flags(ann.client, fish) == [true, true]

    expect ann.client.patch(fish, `{"last_day":"2027-01-09"}`).status() == 200
    expect flags(ann.client, fish) == [true] and flags(bo.client, rival) == [true, true]
  })
}
