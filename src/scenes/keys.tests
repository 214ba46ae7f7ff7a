// What a write gets when its idempotency key has been used before.
import json
import tasks
import server/scenarios { Reply, TestClient }
import ./helpers {
  Person, add_person, add_project, admin, deploy, deployment_of, exchange, upload, with_server,
}

with scenarios

fn under(client: TestClient, key: Str) -> TestClient { client.with_header("idempotency-key", key) }

fn answer(reply: Reply) -> Text { "{reply.status()} {reply.body}" }

test "whoever is given a former member's account can't confirm a guess at her deployment" {
  with_server(() => {
    (ann, bob) = (add_person("ann", ["researcher"]), add_person("bob", ["researcher"]))
    project = "/projects/{add_project(ann)}"
    (register, fish) = ("{project}/deployments", deployment_of("T3", "01-01", none, "12-31"))
    id = under(ann.client, "k1").post(register, fish).text_at("id")
    retry = under(ann.client, "k1").post(register, fish)
    expect retry.status() == 201 and retry.text_at("id") == id
    (path, correction) = ("/deployments/{id}", `{"animal":"Fish 2"}`)
    expect under(ann.client, "k2").patch(path, correction).status() == 200

    expect ann.client.put("{project}/members/{bob.id}", "").status() == 204
    expect bob.client.delete("{project}/members/{ann.id}").status() == 204
    holder = exchange("holder", admin().post("/users/{ann.id}/token", ""))
    for guess in [fish, fish.replace("Fish", "Eel")] {
      refusal = under(holder, "k3").post(register, guess)
      expect refusal.status() == 403
      expect answer(under(holder, "k1").post(register, guess)) == answer(refusal)
    }

    for guess in [correction, correction.replace("Fish", "Eel")] {
      refusal = under(holder, "k4").patch(path, guess)
      expect refusal.status() == 404
      expect answer(under(holder, "k2").patch(path, guess)) == answer(refusal)
    }

    expect bob.client.get(register).int_at("items.size") == 1
  })
}

// Ann shares a project with Bob and Cy, and has an embargoed deployment, a log and a spare token.
data Desk { ann: Person, bob: Person, cy: Person, project: Text, fish: Text, spare: Text }

fn Desk.new() -> Desk {
  (ann, bob, cy) = (add_person("ann"), add_person("bob"), add_person("cy"))
  id = add_project(ann)
  for other in [bob, cy] {
    expect ann.client.put("/projects/{id}/members/{other.id}", "").status() == 204
  }

  upload(ann, "R1", [("T1", "01-02T00:00")])
  Desk {
    ann,
    bob,
    cy,
    project: "/projects/{id}",
    fish: deploy(ann, id, "T1", "01-01", embargo_until: "12-31"),
    spare: ann.client.post("/me/tokens", "").text_at("id"),
  }
}

// Each write that a user can make and that takes a key, and a bad body for the two that judge one.
type Write =
  | register
  | correct
  | withdraw
  | add_member
  | remove_member
  | start_project
  | add_receiver
  | remove_log
  | revoke_token
  | add_token
  | register_badly
  | correct_badly

fn Desk.send(self, client: TestClient, write: Write) -> Reply {
  deployments = "{@project}/deployments"
  match write {
    :register => client.post(deployments, deployment_of("T2", "01-02", none, "12-31"))
    :correct => client.patch(@fish, `{"animal":"Smolt"}`)
    :withdraw => client.delete(@fish)
    :add_member => client.put("{@project}/members/{@cy.id}", "")
    :remove_member => client.delete("{@project}/members/{@cy.id}")
    :start_project => client.post("/projects", `{"name":"Eels"}`)
    :add_receiver => client.post("/receivers", `{"serial":"R2"}`)
    :remove_log => client.delete("/receivers/R1/logs/2027-01-01T00:00:00Z")
    :revoke_token => client.delete("/me/tokens/{@spare}")
    :add_token => client.post("/me/tokens", "")
    :register_badly => client.post(deployments, deployment_of("T2", "01-02", "01-01", "12-31"))
    :correct_badly => client.patch(@fish, `{"last_day":"2026-01-01"}`)
  }
}

const good_writes = Write.all.filter(it => it is not (:register_badly | :correct_badly))

// Sends each write that the client is refused under the used key "k" too, and expects no
// difference.
fn Desk.expect_same_refusals(self, client: TestClient) {
  for write in Write.all {
    fresh = @send(under(client, "new-{write}"), write)
    is_refused = match write {
      // A 404 is only for someone who may make these, if the member or the log is already gone.
      :remove_member | :remove_log => fresh.status() == 403
      :register_badly => true
      else => fresh.status() is 403 | 404
    }

    if is_refused {
      expect answer(@send(under(client, "k"), write)) == answer(fresh)
    }
  }
}

type Loss = membership | researcher_role | owner_role | receiver | account

// Returns whoever then holds Ann's account.
fn Desk.take_away(self, loss: Loss) -> TestClient {
  user = "/users/{@ann.id}"
  reply = match loss {
    :membership => @bob.client.delete("{@project}/members/{@ann.id}")
    :account => return @reset_ann()
    :researcher_role => admin().put(user, `{"name":"Ann","roles":["owner"]}`)
    :owner_role => admin().put(user, `{"name":"Ann","roles":["researcher"]}`)
    :receiver => admin().put("/receivers/R1/owner", json.object().put("owner", @bob.id).finish())
  }

  expect reply.status() is 200 | 204
  @ann.client
}

// She has to be out of all of her projects first.
fn Desk.reset_ann(self) -> TestClient {
  projects = admin().get("/projects")
  for i in 0..projects.int_at("items.size") {
    members = "/projects/{projects.text_at("items.{i}.id")}/members"
    expect @ann.client.put("{members}/{@bob.id}", "").status() == 204
    expect @bob.client.delete("{members}/{@ann.id}").status() == 204
  }

  exchange("holder", admin().post("/users/{@ann.id}/token", ""))
}

test "whoever may not make a write gets the refusal of a new key, whatever the key was used for" {
  set_time_limit(5m)
  (write, loss) = (each(good_writes), each(Loss.all))
  with_server(() => {
    desk = Desk.new()
    expect desk.send(under(desk.ann.client, "k"), write).status() < 300
    desk.expect_same_refusals(desk.take_away(loss))
  })
}

test "an administrator's key doesn't tell a deployment that's been embargoed from one that's gone" {
  is_withdrawn = each(true, false)
  with_server(() => {
    desk = Desk.new()
    ann = desk.ann.client
    expect ann.patch(desk.fish, `{"embargo_until":null}`).status() == 200
    expect desk.send(under(admin(), "k"), :correct).status() == 200
    expect ann.patch(desk.fish, `{"embargo_until":"2027-12-31"}`).status() == 200
    if is_withdrawn { expect ann.delete(desk.fish).status() == 204 }
    desk.expect_same_refusals(admin())
  })
}

// A client may make its keys from what it sends, such as a tag's code.
test "an account's new holder can't tell which keys it has used" {
  write = each(good_writes)
  with_server(() => {
    desk = Desk.new()
    expect desk.send(under(desk.ann.client, "k"), write).status() < 300
    reply = under(desk.take_away(:account), "k").post("/projects", `{"name":"Mine"}`)
    expect reply.status() == 201
  })
}

test "a reset forgets every key, however many batches that takes" {
  set_time_limit(5m)
  with_server(() => {
    desk = Desk.new()
    for i in 0..1_200 {
      expect desk.send(under(desk.ann.client, "k{i}"), :correct).status() == 200
    }

    holder = desk.reset_ann()
    for i in 0..1_200 by 100 {
      expect under(holder, "k{i}").post("/projects", `{"name":"Mine"}`).status() == 201
    }
  })
}

test "a member's retry gets its first reply, even once what it names is gone" {
  write = each(good_writes.filter(it => it != :add_token))  // A token is never shown twice.
  with_server(() => {
    desk = Desk.new()
    keyed = under(desk.ann.client, "k")
    first = desk.send(keyed, write)
    expect first.status() < 300 and answer(desk.send(keyed, write)) == answer(first)
    expect keyed.post("/projects", `{"name":"Other"}`).text_at("error") == "key_reused"

    _ = desk.bob.client.delete(desk.fish)
    expect answer(desk.send(keyed, write)) == answer(first)
  })
}

test "an administrator's retry of a withdrawal gets its first reply" {
  with_server(() => {
    desk = Desk.new()
    expect desk.ann.client.patch(desk.fish, `{"embargo_until":null}`).status() == 200
    for _ in 0..2 {
      expect desk.send(under(admin(), "k"), :withdraw).status() == 204
    }
  })
}

test "a registration is made once, if it's retried at the same time or after rejoining" {
  with_server(() => {
    desk = Desk.new()
    keyed = under(desk.ann.client, "k")
    replies = simulate(only: [], () => tasks.map_index(3, _ => desk.send(keyed, :register)))
    expect replies.all(it => it.status() == 201 and it.body == replies[0].body)

    _ = desk.take_away(:membership)
    expect desk.bob.client.put("{desk.project}/members/{desk.ann.id}", "").status() == 204
    expect desk.send(keyed, :register).text_at("error") == "already_done"
    expect desk.bob.client.get("{desk.project}/deployments").int_at("items.size") == 2
  })
}
