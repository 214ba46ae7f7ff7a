import server/scenarios { move_clock }
import ./helpers { add_person, add_project, admin, deploy, upload, with_server }

with scenarios

test "a member registers, corrects and withdraws a deployment" {
  with_server(() => {
    ann = add_person("ann")
    path = deploy(ann, add_project(ann), "a69-1", "01-10", embargo_until: "06-01")
    expect ann.client.get(path).text_at("code") == "A69-1"

    ended = ann.client.patch(path, `{"last_day":"2027-01-10"}`)
    expect ended.text_at("last_day") == "2027-01-10"
    expect ended.text_at("embargo_until") == "2027-06-01"
    expect ann.client.patch(path, `{"last_day":"2027-01-09"}`).text_at("field") == "last_day"
    expect ann.client.patch(path, `{"embargo":null}`).status() == 400
    expect ann.client.patch(path, `{"project":"another"}`).status() == 400

    expect ann.client.delete(path).status() == 204 and ann.client.get(path).status() == 404
  })
}

test "a stranger can read an open deployment, but only an administrator can mend it" {
  with_server(() => {
    (ann, bo) = (add_person("ann"), add_person("bo").client)
    project = add_project(ann)
    path = deploy(ann, project, "A", "01-10")
    expect bo.get(path).status() == 200
    expect bo.patch(path, `{"code":"B"}`).status() == 403 and bo.delete(path).status() == 403

    body = `{"code":"B","animal":"Bob","species":"Eel","first_day":"2027-01-01"}`
    for stranger in [bo, admin()] {
      expect stranger.post("/projects/{project}/deployments", body).status() == 403
    }

    expect admin().patch(path, `{"last_day":"2027-02-01"}`).status() == 200
    expect admin().delete(path).status() == 204
  })
}

test "an embargoed deployment doesn't exist for outsiders until its day begins" {
  with_server(() => {
    (ann, bo) = (add_person("ann"), add_person("bo").client)
    project = add_project(ann)
    path = deploy(ann, project, "A", "01-10", embargo_until: "03-02")
    move_clock(14h + 58m)
    for outsider in [bo, admin()] {
      expect outsider.get(path).status() == 404 and outsider.delete(path).status() == 404
      expect outsider.patch(path, `{"embargo_until":null}`).status() == 404
      expect outsider.get("/projects/{project}/deployments").body == `{"items":[],"next":null}`
    }

    move_clock(2m)
    expect bo.get(path).status() == 200
    expect bo.get("/projects/{project}/deployments").int_at("items.size") == 1
  })
}

test "someone who leaves the project or stops being a researcher is an outsider" {
  with_server(() => {
    (ann, bo) = (add_person("ann"), add_person("bo"))
    project = add_project(ann)
    path = deploy(ann, project, "A", "01-10", embargo_until: "06-01")
    expect ann.client.put("/projects/{project}/members/{bo.id}", "").status() == 204
    upload(ann, "R1", [("A", "01-10T00:00")])
    summaries = ["/projects/{project}/summary", "/receivers/R1/summary"]
    expect summaries.all(summary => bo.client.get(summary).int_at("total.detections") == 1)
    repeater = bo.client.with_header("idempotency-key", "k")
    expect repeater.patch(path, "\{}").contains("Salmo salar")

    if each(true, false) {
      expect ann.client.delete("/projects/{project}/members/{bo.id}").status() == 204
    } else {
      expect admin().put("/users/{bo.id}", `{"name":"bo","roles":["owner"]}`).status() == 200
    }

    expect bo.client.get(path).status() == 404
    expect bo.client.get("/projects/{project}/deployments").int_at("items.size") == 0
    expect summaries.all(summary => bo.client.get(summary).int_at("total.detections") == 0)
    expect not repeater.patch(path, "\{}").contains("Salmo salar")
  })
}
