import server/scenarios { move_clock }
import ./helpers { add_person, add_project, admin, deploy, id_of, upload, with_server }

with scenarios

test "an administrator sees unclaimed detections until someone claims them" {
  with_server(() => {
    (ann, oz) = (add_person("ann"), add_person("oz"))
    upload(oz, "R1", [("A", "01-10T08:00"), ("A", "01-10T09:00"), ("B", "01-11T00:00")])
    expect oz.client.get("/held").status() == 403
    expect admin().get("/held?code=a").json_at("items")
      == `[{"code":"A","day":"2027-01-10","receiver":"R1","detections":2,`
        + `"first":"2027-01-10T08:00:00.000Z","last":"2027-01-10T09:00:00.000Z",`
        + `"reason":"unclaimed","deployments":[]}]`

    next = admin().get("/held?limit=1").text_at("next")
    expect admin().get("/held?limit=1&cursor={next}").text_at("items.0.code") == "B"

    _ = deploy(ann, add_project(ann), "A", "01-10")
    held = admin().get("/held")
    expect held.int_at("items.size") == 1 and held.text_at("items.0.code") == "B"
  })
}

test "a project sees whose deployment contests its detections" {
  with_server(() => {
    (ann, bo) = (add_person("ann"), add_person("bo"))
    upload(ann, "R1", [("A", "01-10T00:00"), ("A", "01-20T00:00")])
    first = deploy(ann, add_project(ann), "A", "01-01")
    second = deploy(bo, add_project(bo), "A", "01-15")
    for held in [
      ann.client.get("{first}/held"),
      bo.client.get("{second}/held"),
      admin().get("/held"),
    ] {
      expect held.int_at("items.size") == 1 and held.text_at("items.0.reason") == "contested"
      expect [first, second].all(path => held.contains(id_of(path)))
    }
  })
}

test "a held detection that may be an embargoed animal's is hidden too" {
  with_server(() => {
    (ann, bo) = (add_person("ann"), add_person("bo"))
    upload(bo, "R1", [("A", "01-20T00:00")])
    secret = deploy(ann, add_project(ann), "A", "01-01", embargo_until: "03-02")
    rival = deploy(bo, add_project(bo), "A", "01-15")
    expect ann.client.get("{secret}/held").int_at("items.size") == 1
    expect bo.client.get("{secret}/held").status() == 404
    expect bo.client.get("{rival}/held").int_at("items.size") == 0
    expect admin().get("/held").int_at("items.size") == 0

    move_clock(15h)
    expect bo.client.get("{rival}/held").int_at("items.size") == 1
  })
}
