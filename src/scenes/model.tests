// Takes generated steps on both the server and the model in plain.tests, and compares their
// replies.
import json
import server/scenarios { TestClient, move_clock }
import ./helpers { Person, add_person, add_project, add_receiver, admin, with_server }
import ./plain { day_ms, Deployment, Fields, Log, Model }

// Logs and deployments are in the first days of January, and embargoes end in the first of March.
// With so few days, logs often meet or overlap, and so do deployments.
const january = 1_798_761_600_000

type Day = Int where 1 <= it <= 4
type HalfDays = Int where 0 <= it <= 5
type Nudge = Int where -1 <= it <= 1
type Pair = Int where 0 <= it <= 1

// Where a ping is in its log: some 255ths of the way through, or within a millisecond of the
// reading at which a day truly begins.
type Spot = part_way(u8) | by_midnight(Day, Nudge)

// `lead` is how many milliseconds ahead the clock starts, and it gains `gain` times 101 more.
data Upload {
  receiver: Pair,
  start: HalfDays,
  length: Day,
  lead: i32,
  gain: i16,
  pings: [(Pair, Spot); 5],
}

fn Upload.log(self) -> Log {
  start = january + @start * day_ms / 2
  end = start + @length * day_ms / 2
  var log = Log {
    receiver: "R{@receiver}",
    start: (start + @lead, start),
    end: (end + @lead + 101 * Int(@gain), end),
    pings: Set(),
  }

  span = log.end.0 - log.start.0
  for (code, spot) in @pings {
    elapsed = match spot {
      :part_way(part) => span * Int(part) / 255
      :by_midnight(day, nudge) =>
        ((january + (day - 1) * day_ms - start) * span).ceil_div(end - start) + nudge
    }

    _ = log.pings.add((code_of(code), log.start.0 + elapsed.clamp(0, span)))
  }

  log
}

// One code begins with the other, so a search by prefix would mix them up.
fn code_of(code: Pair) -> Text {
  if code == 0 { "C1" } else { "C10" }
}

fn body_of(log: Log) -> Text {
  pings = log.pings.keys().map(((code, reading)) => {
    json.object().put("code", code).put("receiver_time", Moment.from_ms(reading)).finish()
  })

  ends = [log.start, log.end].map(((reading, true_time)) => {
    json.object()
      .put("receiver_time", Moment.from_ms(reading))
      .put("true_time", Moment.from_ms(true_time))
      .finish()
  })

  "\{\"start\":{ends[0]},\"end\":{ends[1]},\"pings\":[{pings.join(",")}]}"
}

data Tagging { code: Pair, species: Pair, first_day: Day, last_day: Day?, embargo_until: Day? }

fn Tagging.fields(self) -> Fields {
  Fields {
    code: code_of(@code).lower_ascii(),
    animal: "Fish",
    species: "Species {@species}",
    first_day: "2027-01-0{@first_day}",
    last_day: @last_day.map(day => "2027-01-0{max(day, @first_day)}"),
    embargo_until: @embargo_until.map(day => "2027-03-0{day}"),
  }
}

// A u8 picks one of the deployments or logs that there are.
type Step =
  | tag(Pair, Tagging)
  | withdraw(u8)
  | upload(Upload)
  | upload_again(u8)
  | remove_log(u8)
  | next_day

// Each researcher starts with a project of their own.
data World { researchers: [Person; 2], projects: [Text; 2], owner: Person, admin: Person }

fn World.everyone(self) -> List<Person> { @researchers + [@owner, @admin] }

fn World.member_of(self, model: Model, project: Text) -> Person {
  @researchers.first_where(it => model.is_member(it.id, project)) else panic("it has a member")
}

fn World.upload(self, edit model: Model, log: Log) {
  reply = @owner.client.post("/receivers/{log.receiver}/logs", body_of(log))
  expect reply.status() == model.upload(log)
}

fn World.take_step(self, edit model: Model, step: Step) {
  match step {
    :tag(number, tagging) => {
      (project, fields) = (@projects[number], tagging.fields())
      client = @member_of(model, project).client
      id = client.post("/projects/{project}/deployments", json.encode(fields)).text_at("id")
      model.deployments.push(Deployment { id, project, fields })
    }
    :withdraw(pick) => if not model.deployments.is_empty() {
      Deployment { id, project, fields: _ } =
        model.deployments.remove(Int(pick) % model.deployments.size)
      expect @member_of(model, project).client.delete("/deployments/{id}").status() == 204
    }
    :upload(upload) => @upload(edit model, upload.log())
    :upload_again(pick) => if not model.logs.is_empty() {
      @upload(edit model, model.logs[Int(pick) % model.logs.size])
    }
    :remove_log(pick) => if not model.logs.is_empty() {
      log = model.logs.remove(Int(pick) % model.logs.size)
      path = "/receivers/{log.receiver}/logs/{Moment.from_ms(log.start.1)}"
      expect @owner.client.delete(path).status() == 204
      expect @owner.client.delete(path).status() == 404
    }
    :next_day => {
      // The scene starts just after 09:00, so this ends just after midnight.
      move_clock(if model.today == "2027-03-01" { 15h } else { 24h })
      model.today =
        "2027-03-{((model.today[8..].to_int() else panic("it's a day")) + 1).zero_pad(2)}"
    }
  }
}

// Reads every page of a list, two items at a time. The path ends in "?" or "&".
fn all_items(client: TestClient, path: Str) -> List<Text> {
  var items = List<Text>(), cursor = ""
  loop {
    page = client.get("{path}limit=2&cursor={cursor}")
    for i in 0..page.int_at("items.size") { items.push(page.json_at("items.{i}")) }
    if page.json_at("next") == "null" { return items }
    expect page.int_at("items.size") == 2
    cursor = page.text_at("next")
  }
}

fn expect_summaries(client: TestClient, scope: Str, pings: [plain.Ping]) {
  for by in ["", "species", "project", "deployment", "receiver", "day"] {
    expect client.get("{scope}/summary?by={by}").body == plain.summary(pings, by)
  }
}

fn World.expect_view(self, model: Model, viewer: Person) {
  (client, pings) = (viewer.client, model.pings_for(viewer.id))
  assigned = pings.filter(ping => ping.claimants.size == 1)
  held = pings.filter(ping => ping.claimants.size != 1)

  expect_summaries(client, "", assigned)
  for serial in ["R0", "R1"] {
    expect_summaries(client, "/receivers/{serial}", assigned.filter(it => it.receiver == serial))
  }

  for project in @projects {
    own = assigned.filter(ping => ping.claimants[0].project == project)
    expect_summaries(client, "/projects/{project}", own)
  }

  for deployment in model.deployments {
    path = "/deployments/{deployment.id}"
    if model.is_hidden(deployment, viewer.id) {
      for page in ["", "/detections", "/held", "/summary"] {
        expect client.get("{path}{page}").status() == 404
      }

      continue
    }

    own = assigned.filter(ping => ping.claimants.has(deployment))
    expect_summaries(client, path, own)
    expect all_items(client, "{path}/detections?") == plain.track(own)
    expect all_items(client, "{path}/held?")
      == plain.held(held.filter(ping => ping.claimants.has(deployment)))
  }

  if viewer.id == @admin.id {
    expect all_items(client, "/held?") == plain.held(held)
    expect all_items(client, "/held?code=c1&") == plain.held(held.filter(it => it.code == "C1"))
  }
}

fn play(steps: [Step]) {
  with_server(() => {
    researchers = [add_person("ann"), add_person("bo")]
    world = World {
      researchers,
      projects: [add_project(researchers[0]), add_project(researchers[1])],
      owner: add_person("oz", ["owner"]),
      admin: Person { id: "root", client: admin() },
    }

    var model = Model {}
    for i in 0..2 {
      add_receiver(world.owner, "R{i}")
      _ = model.members.add((world.projects[i], researchers[i].id))
    }

    for step in steps { world.take_step(edit model, step) }
    for viewer in world.everyone() { world.expect_view(model, viewer) }
  })
}

test "everyone sees what the model says" (
  uploads: [Upload; 4],
  taggings: [(Pair, Tagging); 3],
  steps: [Step; 6],
) with scenarios {
  set_time_limit(5m)
  play(uploads.map(it => Step.upload(it)) + taggings.map(it => Step.tag(it.0, it.1)) + steps)
}
