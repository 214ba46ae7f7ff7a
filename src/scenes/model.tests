// Compares the server with a plain model, which is written from SPEC.md and calls none of its code.
import json
import server/scenarios { TestClient, move_clock }
import ./helpers {
  Person, add_person, add_project, add_receiver, admin, deploy, track, with_server,
}

// Days are of January, and hours count from its start. With so few, deployments often overlap.
type Day = Int where 1 <= it <= 4
type Hour = Int where 0 <= it < 96
type Pair = Int where 0 <= it <= 1

// `lead` is how many hours ahead the receiver's clock starts. It then gains a minute an hour.
data Upload { lead: Hour, pings: [(Pair, Hour); 6] }
data Tagging { project: Pair, code: Pair, first_day: Day, last_day: Day?, is_embargoed: Bool }
type Step = tag(Tagging) | withdraw(u8) | upload(Pair) | remove_log(Pair) | end_embargoes

data Model {
  deployments: List<(Text, Tagging)> = [],
  logs: Map<Int, Upload> = Map(),  // by receiver
  have_embargoes_ended: Bool = false,
}

data Ping { hour: Int, receiver: Int, claimants: List<Text> }

// `project` is the viewer's, if they have one.
fn Model.is_hidden(self, tagging: Tagging, project: Int?) -> Bool {
  tagging.is_embargoed and not @have_embargoes_ended and project != some(tagging.project)
}

fn Model.visible_pings(self, project: Int?) -> List<Ping> {
  var pings = List<Ping>()
  for receiver, log in @logs {
    for (code, hour) in Set.of(log.pings) {
      day = hour / 24 + 1
      covering = @deployments.filter(((_, it)) => {
        it.code == code and it.first_day <= day and day <= (it.last_day else 31)
      })

      if covering.any(((_, it)) => @is_hidden(it, project)) { continue }
      pings.push(Ping { hour, receiver, claimants: covering.map(((path, _)) => path) })
    }
  }

  pings.sorted_by(ping => (ping.hour, ping.receiver))
}

fn hour_text(hour: Int) -> Text { "01-0{hour / 24 + 1}T{(hour % 24).zero_pad(2)}:00" }

fn Upload.body(self) -> Text {
  january = Moment.from_seconds(1_798_761_600)
  pings = @pings.map(((code, hour)) => {
    json.object()
      .put("code", "C{code}")
      .put("receiver_time", january + 1h * @lead + 61m * hour)
      .finish()
  })

  ends = [0, 96].map(hour => {
    json.object()
      .put("receiver_time", january + 1h * @lead + 61m * hour)
      .put("true_time", january + 1h * hour)
      .finish()
  })

  "\{\"start\":{ends[0]},\"end\":{ends[1]},\"pings\":[{pings.join(",")}]}"
}

fn held_count(client: TestClient, path: Str) -> Int {
  reply = client.get(path)
  List.filled_by(reply.int_at("items.size"), i => reply.int_at("items.{i}.detections")).sum()
}

fn Model.expect_view(self, client: TestClient, project: Int?) {
  pings = @visible_pings(project)
  assigned = pings.filter(ping => ping.claimants.size == 1)
  expect client.get("/summary").int_at("total.detections") == assigned.size
  for receiver in 0..2 {
    expect client.get("/receivers/R{receiver}/summary").int_at("total.detections")
      == assigned.count(ping => ping.receiver == receiver)
  }

  for (path, tagging) in @deployments {
    if @is_hidden(tagging, project) {
      expect client.get("{path}/detections").status() == 404
      continue
    }

    own = assigned.filter(ping => ping.claimants.has(path))
    expect track(client, path, 3) == own.map(ping => "{hour_text(ping.hour)} R{ping.receiver}")
    expect held_count(client, "{path}/held")
      == pings.count(ping => ping.claimants.size > 1 and ping.claimants.has(path))
  }
}

data World { researchers: [Person; 2], projects: [Text; 2], owner: Person, uploads: [Upload; 2] }

fn Model.take_step(edit self, world: World, step: Step) {
  match step {
    :tag(sent) => {
      tagging = Tagging { ..sent, last_day: sent.last_day.map(day => max(day, sent.first_day)) }
      last_day = tagging.last_day.map(day => "01-0{day}")
      path = deploy(
        world.researchers[tagging.project],
        world.projects[tagging.project],
        "c{tagging.code}",
        "01-0{tagging.first_day}",
        last_day,
        if tagging.is_embargoed { "03-02" } else { none },
      )

      @deployments.push((path, tagging))
    }
    :withdraw(n) => if not @deployments.is_empty() {
      (path, tagging) = @deployments.remove(Int(n) % @deployments.size)
      expect world.researchers[tagging.project].client.delete(path).status() == 204
    }
    :upload(receiver) => {
      reply = world.owner.client.post("/receivers/R{receiver}/logs", world.uploads[receiver].body())
      expect reply.status() == if @logs.has(receiver) { 200 } else { 201 }
      @logs[receiver] = world.uploads[receiver]
    }
    :remove_log(receiver) => {
      reply = world.owner.client.delete("/receivers/R{receiver}/logs/2027-01-01T00:00:00Z")
      expect reply.status() == if @logs.swap_remove(receiver) is none { 404 } else { 204 }
    }
    :end_embargoes => {
      move_clock(15h)
      @have_embargoes_ended = true
    }
  }
}

test "everyone sees what the model says" (
  uploads: [Upload; 2],
  taggings: [Tagging; 3],
  steps: [Step; 5],
) with scenarios {
  set_time_limit(5m)
  with_server(() => {
    researchers = [add_person("ann"), add_person("bo")]
    projects = [add_project(researchers[0]), add_project(researchers[1])]
    world = World { researchers, projects, owner: add_person("oz", ["owner"]), uploads }

    var model = Model {}
    for receiver in 0..2 {
      add_receiver(world.owner, "R{receiver}")
      model.take_step(world, :tag(taggings[receiver]))
      model.take_step(world, :upload(receiver))
    }

    model.take_step(world, :tag(taggings[2]))
    for step in steps { model.take_step(world, step) }

    for project in 0..2 {
      model.expect_view(world.researchers[project].client, project)
    }

    for outsider in [world.owner.client, admin()] { model.expect_view(outsider, none) }
    expect held_count(admin(), "/held")
      == model.visible_pings(none).count(it => it.claimants.size != 1)
  })
}
