import tasks
import server/scenarios
import ./helpers { add_person, add_project, admin, with_server }

with scenarios

test "only a researcher starts a project, and everyone can list it" {
  with_server(() => {
    owner = add_person("oz", ["owner"]).client
    expect owner.post("/projects", `{"name":"Eels"}`).status() == 403
    expect admin().post("/projects", `{"name":"Eels"}`).status() == 403

    ann = add_person("ann", ["researcher"])
    project = add_project(ann)
    expect owner.get("/projects").text_at("items.0.id") == project
    expect owner.get("/projects/{project}").json_at("members") == "[\"{ann.id}\"]"
  })
}

test "only members add and remove members" {
  with_server(() => {
    (ann, bo, oz) = (add_person("ann"), add_person("bo"), add_person("oz", ["owner"]))
    members = "/projects/{add_project(ann)}/members"
    for stranger in [bo.client, admin()] {
      expect stranger.put("{members}/{bo.id}", "").status() == 403
      expect stranger.delete("{members}/{ann.id}").status() == 403
    }

    expect ann.client.put("{members}/{oz.id}", "").text_at("error") == "not_a_researcher"
    expect ann.client.put("{members}/{bo.id}", "").status() == 204
    expect bo.client.delete("{members}/{ann.id}").status() == 204
    expect ann.client.put("{members}/{ann.id}", "").status() == 403
    expect bo.client.delete("{members}/{bo.id}").text_at("error") == "last_member"
  })
}

test "when two members remove each other at once, one stays" {
  with_server(() => {
    people = [add_person("ann"), add_person("bo")]
    members = "/projects/{add_project(people[0])}/members"
    expect people[0].client.put("{members}/{people[1].id}", "").status() == 204
    statuses = simulate(only: [], () => tasks.map_index(2, i => {
      people[i].client.delete("{members}/{people[1 - i].id}").status()
    }))

    expect statuses.sorted() == [204, 403]
  })
}

test "an administrator can't get a token for a project's member" {
  with_server(() => {
    (ann, bo) = (add_person("ann"), add_person("bo"))
    members = "/projects/{add_project(ann)}/members"
    expect ann.client.put("{members}/{bo.id}", "").status() == 204
    expect admin().post("/users/{bo.id}/token", "").text_at("error") == "in_a_project"

    // Nor by suspending them first.
    expect admin().put("/users/{bo.id}", `{"name":"bo","roles":[]}`).status() == 200
    expect admin().post("/users/{bo.id}/token", "").text_at("error") == "in_a_project"

    expect ann.client.delete("{members}/{bo.id}").status() == 204
    expect admin().post("/users/{bo.id}/token", "").status() == 201
  })
}

test "when a token is reset just as it starts a project, only one of the two happens" {
  with_server(() => {
    ann = add_person("ann")
    statuses = simulate(
      only: [],
      () => tasks.all(
        () => admin().post("/users/{ann.id}/token", "").status(),
        () => ann.client.post("/projects", `{"name":"Eels"}`).status(),
      ),
    )

    expect statuses == (201, 401) or statuses == (409, 201)
  })
}

test "a stranger can't stop a researcher from starting a project" {
  set_time_limit(5m)
  with_server(() => {
    (ann, eve) = (add_person("ann"), add_person("eve"))
    for _ in 0..1_000 {
      members = "/projects/{add_project(eve)}/members"
      expect eve.client.put("{members}/{ann.id}", "").status() == 204
      expect eve.client.delete("{members}/{eve.id}").status() == 204
    }

    expect ann.client.post("/projects", `{"name":"Eels"}`).status() == 201
  })
}

// Who is in a project once its founder has done with it.
type Members = founder | both | other

test "each researcher can start 1,000 projects, whoever joins or leaves them" {
  set_time_limit(5m)
  left = each(Members.all)
  with_server(() => {
    (ann, bo) = (add_person("ann"), add_person("bo"))
    for (founder, other) in [(ann, bo), (bo, ann)] {
      for _ in 0..1_000 {
        members = "/projects/{add_project(founder)}/members"
        if left != :founder {
          expect founder.client.put("{members}/{other.id}", "").status() == 204
        }

        if left == :other {
          expect other.client.delete("{members}/{founder.id}").status() == 204
        }
      }

      refusal = founder.client.post("/projects", `{"name":"Eels"}`)
      expect refusal.status() == 409 and refusal.text_at("error") == "over_quota"
    }
  })
}
