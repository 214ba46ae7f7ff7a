import json
import server/scenarios
import ./helpers { add_person, add_receiver, admin, with_server }

with scenarios

test "an owner registers a receiver once, however its serial is spelled" {
  with_server(() => {
    (oz, pat) = (add_person("oz", ["owner"]).client, add_person("pat", ["owner"]).client)
    expect oz.post("/receivers", `{"serial":"vr2w-1"}`).text_at("serial") == "VR2W-1"
    expect pat.post("/receivers", `{"serial":"Vr2w-1"}`).text_at("error") == "taken"
    expect pat.get("/receivers").int_at("items.size") == 1

    for serial in ["", "..", "a/b", " a", "é", "a".repeat(65)] {
      expect oz.post("/receivers", json.object().put("serial", serial).finish()).status() == 400
    }

    for other in [add_person("ann", ["researcher"]).client, admin()] {
      expect other.post("/receivers", `{"serial":"VR2W-2"}`).status() == 403
    }
  })
}

test "only an administrator transfers a receiver, and only to an owner" {
  with_server(() => {
    (oz, pat, ann) = (add_person("oz"), add_person("pat"), add_person("ann", ["researcher"]))
    add_receiver(oz, "R1")
    to_pat = json.object().put("owner", pat.id).finish()
    to_ann = json.object().put("owner", ann.id).finish()
    expect pat.client.put("/receivers/R1/owner", to_pat).status() == 403
    expect admin().put("/receivers/R1/owner", to_ann).text_at("error") == "not_an_owner"
    expect admin().put("/receivers/r1/owner", to_pat).status() == 200
    expect oz.client.get("/receivers").text_at("items.0.owner") == pat.id
  })
}
