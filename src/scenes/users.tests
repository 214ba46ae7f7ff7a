import server/scenarios { anonymous, count_writes_containing, power_loss, start }
import ./helpers { add_person, admin, with_server, with_token }

with scenarios

test "only an administrator adds a user" {
  with_server(() => {
    body = `{"name":"Ann","roles":["researcher","owner","owner"]}`
    expect anonymous().post("/users", body).status() == 401
    expect with_token("eve", "a-token-that-nobody-issued").post("/users", body).status() == 401
    expect admin().post("/users", body).json_at("roles") == `["owner","researcher"]`
    expect admin().post("/users", `{"name":"Ann","roles":["admin"]}`).status() == 400
    expect admin().post("/users", `{"name":" ","roles":[]}`).status() == 400
  })
}

test "a token outlasts a power failure, and is never written to disk" {
  with_server(() => {
    token = admin().post("/users", `{"name":"Ann Lee","roles":["owner"]}`).text_at("token")
    power_loss()
    start([])
    expect with_token("ann", token).get("/me").text_at("name") == "Ann Lee"
    expect count_writes_containing("Ann Lee") > 0 and count_writes_containing(token) == 0
  })
}

test "a user can't manage users" {
  with_server(() => {
    ann = add_person("ann")
    expect ann.client.get("/users").status() == 403
    expect ann.client.post("/users", `{"name":"Eve","roles":[]}`).status() == 403
    expect ann.client.put("/users/{ann.id}", `{"name":"Ann","roles":[]}`).status() == 403
    expect ann.client.post("/users/{ann.id}/token", "").status() == 403
    expect admin().get("/users").text_at("items.0.id") == ann.id
  })
}

test "a user with no roles is suspended" {
  with_server(() => {
    ann = add_person("ann")
    expect admin().put("/users/{ann.id}", `{"name":"Ann","roles":[]}`).status() == 200
    expect ann.client.get("/me").status() == 401
    expect admin().put("/users/{ann.id}", `{"name":"Ann","roles":["owner"]}`).status() == 200
    expect ann.client.get("/me").status() == 200
  })
}

test "a user replaces a token, but can't revoke their only one or have more than 20" {
  with_server(() => {
    first = add_person("ann").client
    first_id = first.get("/me").text_at("tokens.0.id")
    expect first.delete("/me/tokens/{first_id}").text_at("error") == "last_token"

    second = with_token("ann", first.post("/me/tokens", "").text_at("token"))
    expect add_person("bo").client.delete("/me/tokens/{first_id}").status() == 404
    expect second.delete("/me/tokens/{first_id}").status() == 204
    expect first.get("/me").status() == 401 and second.get("/me").status() == 200

    for _ in 1..20 { expect second.post("/me/tokens", "").status() == 201 }
    expect second.post("/me/tokens", "").text_at("error") == "over_quota"
  })
}

test "an administrator's reset revokes the old tokens" {
  with_server(() => {
    ann = add_person("ann")
    fresh = with_token("ann", admin().post("/users/{ann.id}/token", "").text_at("token"))
    expect ann.client.get("/me").status() == 401 and fresh.get("/me").text_at("id") == ann.id
  })
}
