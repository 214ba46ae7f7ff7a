// A first token is one that an administrator issues, and so has seen.
import json
import tasks
import server/scenarios { Reply, TestClient, fill_in_path, kill, served_routes, start, stored_rows }
import ./helpers {
  Person, add_person, add_project, admin, deploy, id_of, upload, with_server, with_token,
}

with scenarios

fn holder(issued: Reply) -> TestClient { with_token("holder", issued.text_at("token")) }

fn create_ann() -> Reply {
  admin().post("/users", `{"name":"Ann","roles":["owner","researcher"]}`)
}

fn is_refused_as_first(reply: Reply) -> Bool {
  reply.status() == 403 and reply.text_at("error") == "first_token"
}

test "an administrator can't read an embargoed track with the token that they issued" {
  with_server(() => {
    (bo, created) = (add_person("bo"), create_ann())
    project = add_project(bo)
    fish = deploy(bo, project, "A", "01-01", embargo_until: "06-01")
    upload(bo, "R1", [("A", "01-02T00:00")])
    expect bo.client.put("/projects/{project}/members/{created.text_at("id")}", "").status() == 204
    expect is_refused_as_first(holder(created).get("{fish}/detections"))

    own = holder(holder(created).post("/me/tokens", ""))
    expect own.get("{fish}/detections").int_at("items.size") == 1
    expect holder(created).get("{fish}/detections").status() == 401
  })
}

test "a new user exchanges their first token for a full one" {
  with_server(() => {
    first = holder(create_ann())
    expect first.get("/me").status() == 200
    expect is_refused_as_first(first.get("/summary"))
    expect is_refused_as_first(first.post("/projects", `{"name":"A"}`))

    exchange = first.post("/me/tokens", "")
    expect exchange.status() == 201
    expect first.get("/me").status() == 401
    kill()
    start([])
    expect first.get("/me").status() == 401 and first.post("/me/tokens", "").status() == 401

    full = holder(exchange)
    expect full.get("/me").int_at("tokens.size") == 1
    expect full.post("/projects", `{"name":"A"}`).status() == 201
    second = holder(full.post("/me/tokens", ""))
    expect full.get("/summary").status() == 200 and second.get("/summary").status() == 200
  })
}

test "a new token's reply says whether it revoked a first token" {
  with_server(() => {
    created = create_ann()
    exchange = holder(created).post("/me/tokens", "")
    expect exchange.json_at("exchanged") == "true"

    // This is what a user sees who was handed a full token as if it were their first.
    expect holder(exchange).post("/me/tokens", "").json_at("exchanged") == "false"

    reset = admin().post("/users/{created.text_at("id")}/token", "")
    expect holder(reset).post("/me/tokens", "").json_at("exchanged") == "true"
  })
}

test "an administrator can't have their own exchange's reply replayed to the user" {
  with_server(() => {
    exchange = holder(create_ann()).with_header("idempotency-key", "1").post("/me/tokens", "")
    again = holder(exchange).with_header("idempotency-key", "1").post("/me/tokens", "")
    expect not again.contains(`"exchanged":true`)
  })
}

test "after a reset, just one of ten simultaneous exchanges succeeds" {
  with_server(() => {
    olga = add_person("olga", ["owner"])
    upload(olga, "R1", [])
    first = holder(admin().post("/users/{olga.id}/token", ""))
    expect olga.client.get("/me").status() == 401
    expect is_refused_as_first(first.get("/receivers/R1/logs"))

    sender = each(first, first.with_header("idempotency-key", "1"))
    replies = simulate(only: [], () => tasks.map_index(10, _ => sender.post("/me/tokens", "")))
    expect replies.map(reply => reply.status()).sorted() == [201] + List.filled(9, 401)

    full = holder(replies.first_where(reply => reply.status() == 201) else panic("one succeeded"))
    expect full.get("/receivers/R1/logs").int_at("items.size") == 1
    expect full.get("/me").int_at("tokens.size") == 1
  })
}

// This asks the server for its routes, so it covers any that are added later.
test "a first token works for two routes and no others, and gets 401 from all once it's exchanged" {
  is_reset = each(false, true)
  with_server(() => {
    (bo, created) = (add_person("bo"), create_ann())
    id = created.text_at("id")
    first = holder(if is_reset { admin().post("/users/{id}/token", "") } else { created })

    // Ann has a project, an embargoed deployment and a receiver with a log.
    project = add_project(bo)
    fish = id_of(deploy(bo, project, "A", "01-01", embargo_until: "06-01"))
    upload(bo, "R1", [("A", "01-02T00:00")])
    expect bo.client.put("/projects/{project}/members/{id}", "").status() == 204
    expect admin().put("/receivers/R1/owner", json.object().put("owner", id).finish()).status()
      == 200

    token = first.get("/me").text_at("tokens.0.id")
    values: List<Text> = [id, project, fish, token, "R1", "2027-01-01T00:00:00Z"]
    var requests = List<(Text, Text)>()
    for (method, pattern) in served_routes() {
      if pattern == "/healthz" { continue }
      for path in fill_in_path(pattern, values) { requests.push((method, path)) }
    }

    expect requests.has(("GET", "/deployments/{fish}/detections"))
    stored = stored_rows()
    for (method, path) in requests {
      if "{method} {path}" is "GET /me" | "POST /me/tokens" { continue }
      expect is_refused_as_first(first.call(method, path, ""))
    }

    expect stored_rows() == stored and first.post("/me/tokens", "").status() == 201
    for (method, path) in requests { expect first.call(method, path, "").status() == 401 }
  })
}
