import server/scenarios { anonymous }
import ./helpers { admin, with_server, with_token }

with scenarios

test "only an administrator adds a user" {
  with_server(() => {
    body = `{"name":"Ann","roles":["researcher","owner","owner"]}`
    expect anonymous().post("/users", body).status() == 401
    expect with_token("eve", "a-token-that-nobody-issued").post("/users", body).status() == 401
    expect admin().post("/users", body).json_at("roles") == `["owner","researcher"]`
    expect admin().post("/users", `{"name":"Ann","roles":["admin"]}`).status() == 400
    expect admin().post("/users", `{"name":" ","roles":[]}`).status() == 400
  })
}
