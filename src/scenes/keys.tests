// What a write gets when its idempotency key has been used before.
import server/scenarios { Reply, TestClient }
import ./helpers { add_person, add_project, admin, deployment_of, exchange, with_server }

with scenarios

fn under(client: TestClient, key: Str) -> TestClient { client.with_header("idempotency-key", key) }

fn answer(reply: Reply) -> Text { "{reply.status()} {reply.body}" }

test "whoever is given a former member's account can't confirm a guess at her deployment" {
  with_server(() => {
    (ann, bob) = (add_person("ann", ["researcher"]), add_person("bob", ["researcher"]))
    project = "/projects/{add_project(ann)}"
    (register, fish) = ("{project}/deployments", deployment_of("T3", "01-01", none, "12-31"))
    id = under(ann.client, "k1").post(register, fish).text_at("id")
    retry = under(ann.client, "k1").post(register, fish)
    expect retry.status() == 201 and retry.text_at("id") == id
    (path, correction) = ("/deployments/{id}", `{"animal":"Fish 2"}`)
    expect under(ann.client, "k2").patch(path, correction).status() == 200

    expect ann.client.put("{project}/members/{bob.id}", "").status() == 204
    expect bob.client.delete("{project}/members/{ann.id}").status() == 204
    holder = exchange("holder", admin().post("/users/{ann.id}/token", ""))
    for guess in [fish, fish.replace("Fish", "Eel")] {
      refusal = under(holder, "k3").post(register, guess)
      expect refusal.status() == 403
      expect answer(under(holder, "k1").post(register, guess)) == answer(refusal)
    }

    for guess in [correction, correction.replace("Fish", "Eel")] {
      refusal = under(holder, "k4").patch(path, guess)
      expect refusal.status() == 404
      expect answer(under(holder, "k2").patch(path, guess)) == answer(refusal)
    }

    expect bob.client.get(register).int_at("items.size") == 1
  })
}
