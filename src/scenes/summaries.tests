import server/scenarios { move_clock }
import ./helpers { add_person, add_project, admin, deploy, groups, id_of, upload, with_server }

with scenarios

test "a summary counts assigned detections, in each scope and grouping" {
  with_server(() => {
    (ann, oz) = (add_person("ann"), add_person("oz"))
    (salmon, eels) = (add_project(ann), add_project(ann))
    a = deploy(ann, salmon, "A", "01-01")
    b = deploy(ann, eels, "B", "01-01")
    expect ann.client.patch(b, `{"species":"Eel"}`).status() == 200
    upload(oz, "R1", [("A", "01-03T08:00"), ("A", "01-03T09:00"), ("B", "01-02T00:00")])
    upload(oz, "R2", [("A", "01-02T12:00"), ("UNCLAIMED", "01-09T00:00")])

    client = oz.client
    expect client.get("/summary").body
      == `{"total":{"detections":4,"deployments":2,"first":"2027-01-02T00:00:00.000Z",`
        + `"last":"2027-01-03T09:00:00.000Z"},"groups":[]}`
    expect groups(client, "/summary?by=species") == ["Eel 1/1", "Salmo salar 3/1"]
    expect groups(client, "/summary?by=day") == ["2027-01-02 2/2", "2027-01-03 2/1"]
    expect groups(client, "/projects/{eels}/summary?by=project") == ["{eels} 1/1"]
    expect groups(client, "{a}/summary?by=receiver") == ["R1 2/1", "R2 1/1"]
    expect groups(client, "/receivers/r2/summary?by=deployment") == ["{id_of(a)} 1/1"]

    expect client.get("/summary?by=color").status() == 400
    for kind in ["projects", "deployments", "receivers"] {
      expect client.get("/{kind}/nothing/summary").status() == 404
    }
  })
}

test "an embargoed track is in no outsider's totals, not even the receiver's owner's" {
  with_server(() => {
    (ann, oz) = (add_person("ann"), add_person("oz"))
    project = add_project(ann)
    secret = deploy(ann, project, "A", "01-01", embargo_until: "03-02")
    upload(oz, "R1", [("A", "01-03T08:00")])

    paths = ["/summary", "/projects/{project}/summary", "/receivers/R1/summary"]
    for path in paths { expect ann.client.get(path).int_at("total.detections") == 1 }
    for outsider in [oz.client, admin()] {
      expect outsider.get("{secret}/summary").status() == 404
      for path in paths {
        expect outsider.get("{path}?by=deployment").body
          == `{"total":{"detections":0,"deployments":0},"groups":[]}`
      }
    }

    move_clock(15h)
    for path in paths { expect oz.client.get(path).int_at("total.detections") == 1 }
  })
}
