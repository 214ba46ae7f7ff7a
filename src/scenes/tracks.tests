import server/scenarios { move_clock }
import ./helpers {
  add_log, add_person, add_project, add_receiver, admin, all_items, deploy, log_of, moment, track,
  upload, with_server,
}

with scenarios

test "a detection goes by its corrected time, and not the receiver's" {
  with_server(() => {
    (ann, oz) = (add_person("ann"), add_person("oz"))
    project = add_project(ann)
    (early, late) =
      (deploy(ann, project, "A", "01-01", "01-05"), deploy(ann, project, "A", "01-06"))

    // The receiver gains twenty minutes in ten days, so it's ten ahead when January 6 begins.
    log = log_of("01-01", "01-11", [("a", "01-06T00:05"), ("a", "01-06T00:10")], gain: 20m)
    add_receiver(oz, "R1")
    add_log(oz, "R1", log)

    expect track(ann.client, early) == ["01-05T23:55 R1"]
    expect ann.client.get("{late}/detections").json_at("items")
      == `[{"time":"2027-01-06T00:00:00.000Z","receiver":"R1",`
        + `"receiver_time":"2027-01-06T00:10:00.000Z",`
        + `"place":{"station":"Weir","latitude":44.5,"longitude":-63.5},"suspect":true}]`
  })
}

test "a held detection gets another look whenever a deployment changes" {
  with_server(() => {
    (ann, bo) = (add_person("ann"), add_person("bo"))
    upload(add_person("oz"), "R1", [
      ("A", "01-10T00:00"),
      ("A", "01-20T23:59"),
      ("AB", "01-10T00:00"),
    ])
    first = deploy(ann, add_project(ann), "A", "01-10")
    expect track(ann.client, first) == ["01-10T00:00 R1", "01-20T23:59 R1"]

    second = deploy(bo, add_project(bo), "A", "01-20", "01-20")
    expect track(ann.client, first) == ["01-10T00:00 R1"] and track(bo.client, second).is_empty()

    expect ann.client.patch(first, `{"last_day":"2027-01-19"}`).status() == 200
    expect track(bo.client, second) == ["01-20T23:59 R1"]
  })
}

test "a track merges its receivers in time order, whatever the size of a page" {
  with_server(() => {
    (ann, oz) = (add_person("ann"), add_person("oz"))
    path = deploy(ann, add_project(ann), "A", "01-01")
    upload(oz, "R1", [("A", "01-02T09:00"), ("A", "01-02T11:00"), ("A", "01-04T00:00")])
    upload(oz, "R2", [("A", "01-02T08:00"), ("A", "01-02T09:00"), ("A", "01-03T00:00")])
    for limit in 1..=7 {
      expect track(ann.client, path, limit) == [
        "01-02T08:00 R2", "01-02T09:00 R1", "01-02T09:00 R2", "01-02T11:00 R1", "01-03T00:00 R2",
        "01-04T00:00 R1",
      ]
    }

    expect ann.client.get("{path}/detections?cursor=nonsense").status() == 400
  })
}

test "a track gives the detections from its first day to its last, with a cursor from any day" {
  with_server(() => {
    ann = add_person("ann")
    path = deploy(ann, add_project(ann), "A", "01-01")
    times = ["01-01T12:00", "01-02T23:59", "01-03T00:00", "01-04T23:59", "01-05T00:00"]
    upload(ann, "R1", times.map(at => ("A", at)))
    all = all_items(ann.client, "{path}/detections?")

    (query, first, end) = each(
      ("from=2027-01-03&to=2027-01-04", 2, 4),
      ("from=2027-01-03", 2, 5),
      ("to=2027-01-02", 0, 2),
      ("from=0000-01-01&to=9999-12-31", 0, 5),
      ("from=2027-01-06", 0, 0),
      ("to=2026-12-31", 0, 0),
    )
    expect all_items(ann.client, "{path}/detections?{query}&", limit: 1) == all[first..end]

    early = ann.client.get("{path}/detections?limit=1").text_at("next")
    expect ann.client.get("{path}/detections?from=2027-01-05&cursor={early}").json_at("items")
      == "[{all[4]}]"
  })
}

test "an embargoed track can't be had by registering the same code" {
  with_server(() => {
    (ann, bo) = (add_person("ann"), add_person("bo"))
    secret = deploy(ann, add_project(ann), "A", "01-01", embargo_until: "03-02")
    upload(bo, "R1", [("A", "01-10T00:00")])
    expect track(ann.client, secret) == ["01-10T00:00 R1"]
    for outsider in [bo.client, admin()] {
      expect outsider.get("{secret}/detections").status() == 404
    }

    rival = deploy(bo, add_project(bo), "a", "01-01")
    expect track(bo.client, rival).is_empty()

    expect bo.client.delete(rival).status() == 204
    move_clock(15h)
    expect track(bo.client, secret) == ["01-10T00:00 R1"]
  })
}

// A scene can't upload a log of the year 9999, so src/tracks.tests has that case.
test "a track can be paged in any year, with pings that are corrected to the same millisecond" {
  with_server(() => {
    year = each("0000", "1969")
    ann = add_person("ann")
    fish = deploy(ann, add_project(ann), "A", "{year}-12-30", "{year}-12-31", "{year}-12-31")

    // The receiver's clock runs for ten minutes in one true millisecond.
    (start, end) = ("{year}-12-30T23:59:59.999", "{year}-12-31")
    pings = [("A", "01-01T00:01"), ("A", "01-01T00:02"), ("A", "01-01T00:10")]
    log = log_of(start, end, pings, lead: moment("01-01") - moment(start), gain: 10m - 1ms)
    add_receiver(ann, "R1")
    add_log(ann, "R1", log)

    expect track(ann.client, fish, limit: 1)
      == ["12-30T23:59 R1", "12-30T23:59 R1", "12-31T00:00 R1"]
    expect admin().get("/summary").int_at("total.detections") == 3

    // A cursor from after the last day is at the end of the track.
    next = ann.client.get("{fish}/detections?limit=2").text_at("next")
    expect ann.client.patch(fish, "\{\"first_day\":\"{year}-01-01\",\"last_day\":\"{year}-01-02\"}")
        .status()
      == 200
    expect ann.client.get("{fish}/detections?cursor={next}").int_at("items.size") == 0
  })
}
