// Takes generated steps on both the server and the model in plain.tests, and compares their
// replies.
import json
import server/scenarios { Reply, TestClient, kill, move_clock, start }
import ./helpers {
  Comparison, Person, Ping, SentLog, add_person, add_project, add_receiver, admin, all_items,
  with_server,
}
import ./plain { admin_id, day_ms, Deployment, Fields, Log, march, Model, Place, Query }

// Logs and deployments are in the first days of January, and embargoes end in the first of March.
// With so few days, logs often meet or overlap, and so do deployments.
const january = 1_798_761_600_000

type Day = Int where 1 <= it <= 4
type HalfDays = Int where 0 <= it <= 5
type Nudge = Int where -1 <= it <= 1
type Pair = Int where 0 <= it <= 1

// Where a ping is in its log: some 255ths of the way through, or within a millisecond of the
// reading at which a day truly begins.
type Spot = part_way(u8) | by_midnight(Day, Nudge)

// `lead` is how many milliseconds ahead the clock starts, and it gains `gain` times 23 more. That's
// over the limit for a few logs.
data Upload {
  receiver: Pair,
  start: HalfDays,
  length: Day,
  lead: i32,
  gain: i16,
  pings: [(Pair, Spot); 5],
}

fn Upload.log(self, month: Int) -> Log {
  begin = month + @start * day_ms / 2
  end = begin + @length * day_ms / 2
  var log = Log {
    receiver: "R{@receiver}",
    start: (begin + @lead, begin),
    end: (end + @lead + 23 * Int(@gain), end),
    pings: Set(),
  }

  span = log.end.0 - log.start.0
  for (code, spot) in @pings {
    elapsed = match spot {
      :part_way(part) => span * Int(part) / 255
      :by_midnight(day, nudge) =>
        ((month + (day - 1) * day_ms - begin) * span).ceil_div(end - begin) + nudge
    }

    _ = log.pings.add((code_of(code), log.start.0 + elapsed.clamp(0, span)))
  }

  log
}

// One code begins with the other, so a search by prefix would mix them up.
fn code_of(code: Pair) -> Text {
  if code == 0 { "C1" } else { "C10" }
}

fn body_of(log: Log) -> Text {
  ends = [log.start, log.end].map(((reading, true_time)) => {
    Comparison { receiver_time: Moment.from_ms(reading), true_time: Moment.from_ms(true_time) }
  })

  pings = log.pings.keys().map(((code, at)) => Ping { code, receiver_time: Moment.from_ms(at) })
  json.encode(SentLog { place: some(log.place), start: ends[0], end: ends[1], pings })
}

data Tagging { code: Pair, species: Pair, first_day: Day, last_day: Day?, embargo_until: Day? }

fn Tagging.fields(self) -> Fields {
  Fields {
    code: code_of(@code).lower_ascii(),
    animal: "Fish",
    species: "Species {@species}",
    first_day: "2027-01-0{@first_day}",
    last_day: @last_day.map(day => "2027-01-0{max(day, @first_day)}"),
    embargo_until: in_march(@embargo_until),
  }
}

fn in_march(day: Day?) -> Text? { day.map(it => "2027-03-0{it}") }

// Who sends a request about a project. `founder` is the researcher who started it.
type Sender = founder | researcher(Pair) | admin

// A u8 picks one of the deployments or logs that there are. A Pair before a Tagging is a project.
type Step =
  | tag(Sender, Pair, Tagging)
  | correct(Sender, u8, Tagging)
  | move_embargo(Sender, u8, Day?)
  | withdraw(Sender, u8)
  | join(by: Sender, project: Pair, user: Pair)
  | leave(by: Sender, project: Pair, user: Pair)
  | set_is_researcher(Pair, Bool)
  | upload(Upload)
  | upload_recent(Upload)  // It's in the first days of March, so it may be from the future.
  | upload_again(u8)
  | remove_log(u8)
  | next_day
  | restart

// Each researcher starts with a project of their own.
data World { researchers: [Person; 2], projects: [Text; 2], owner: Person, admin: Person }

fn World.everyone(self) -> List<Person> { @researchers + [@owner, @admin] }

fn World.person(self, sender: Sender, project: Text) -> Person {
  match sender {
    :founder => @researchers[if project == @projects[0] { 0 } else { 1 }]
    :researcher(number) => @researchers[number]
    :admin => @admin
  }
}

// Sends a request about one of the deployments, if there are any. `fields` gives what it should be
// left with, or none if it should be gone.
fn World.change(
  self,
  edit model: Model,
  sender: Sender,
  pick: u8,
  send: fn(TestClient, Str) -> Reply,
  fields: fn(Fields) -> Fields?,
) {
  if model.deployments.is_empty() { return }
  at = Int(pick) % model.deployments.size
  deployment = model.deployments[at]
  by = @person(sender, deployment.project)
  expect send(by.client, "/deployments/{deployment.id}").status()
    == model.correct(by.id, at, fields(deployment.fields))
}

fn World.upload(self, edit model: Model, log: Log) {
  reply = @owner.client.post("/receivers/{log.receiver}/logs", body_of(log))
  expect reply.status() == model.upload(log)
}

fn World.take_step(self, edit model: Model, step: Step) {
  match step {
    :tag(sender, number, tagging) => {
      (project, fields) = (@projects[number], tagging.fields())
      by = @person(sender, project)
      reply = by.client.post("/projects/{project}/deployments", json.encode(fields))
      id = if reply.status() == 201 { reply.text_at("id") } else { "" }
      expect reply.status() == model.register(by.id, Deployment { id, project, fields })
    }
    :correct(sender, pick, tagging) => @change(
      edit model,
      sender,
      pick,
      (client, path) => client.patch(path, json.encode(tagging.fields())),
      _ => tagging.fields(),
    )
    :move_embargo(sender, pick, day) => @change(
      edit model,
      sender,
      pick,
      (client, path) => client.patch(path, "\{\"embargo_until\":{json.encode(in_march(day))}}"),
      fields => Fields { ..fields, embargo_until: in_march(day) },
    )
    :withdraw(sender, pick) =>
      @change(edit model, sender, pick, (client, path) => client.delete(path), _ => none)
    :join(sender, number, member) => {
      (project, user) = (@projects[number], @researchers[member].id)
      by = @person(sender, project)
      expect by.client.put("/projects/{project}/members/{user}", "").status()
        == model.add_member(by.id, project, user)
    }
    :leave(sender, number, member) => {
      (project, user) = (@projects[number], @researchers[member].id)
      by = @person(sender, project)
      expect by.client.delete("/projects/{project}/members/{user}").status()
        == model.remove_member(by.id, project, user)
    }
    :set_is_researcher(number, is_researcher) => {
      user = @researchers[number].id
      role = if is_researcher { "researcher" } else { "owner" }
      body = json.object().put("name", "Renamed").put("roles", [role]).finish()
      expect @admin.client.put("/users/{user}", body).status() == 200
      model.former_researchers.retain(it => it != user)
      if not is_researcher { _ = model.former_researchers.add(user) }
    }
    :upload(upload) => @upload(edit model, upload.log(january))
    :upload_recent(upload) => @upload(edit model, upload.log(march))
    :upload_again(pick) => if not model.logs.is_empty() {
      @upload(edit model, model.logs[Int(pick) % model.logs.size])
    }
    :remove_log(pick) => if not model.logs.is_empty() {
      log = model.logs.remove(Int(pick) % model.logs.size)
      path = "/receivers/{log.receiver}/logs/{Moment.from_ms(log.start.1)}"
      expect @owner.client.delete(path).status() == 204
      expect @owner.client.delete(path).status() == 404
    }
    :next_day => {
      // The scene starts just after 09:00, so this ends just after midnight.
      to_midnight = 1ms * (day_ms - model.now.ms() % day_ms)
      move_clock(to_midnight)
      model.now += to_midnight
    }
    :restart => {
      kill()
      start([])
    }
  }
}

const groupings: List<Text> = ["", "species", "project", "deployment", "receiver", "day"]

fn expect_summaries(client: TestClient, scope: Str, pings: [plain.Ping]) {
  for by in groupings {
    expect client.get("{scope}/summary?by={by}").body == plain.summary(pings, by)
  }
}

fn World.expect_overlaps(self, model: Model, viewer: Person) {
  for project in @projects {
    path = "/projects/{project}/overlaps?"
    if model.is_member(viewer.id, project) {
      expect all_items(viewer.client, path) == model.overlaps(project)
    } else {
      expect viewer.client.get(path).status() == 403
    }
  }
}

fn expect_logs(model: Model, owner: Person, limit: Int) {
  for serial in ["R0", "R1"] {
    expect all_items(owner.client, "/receivers/{serial}/logs?", limit)
      == model.logs_of(serial, owner.id)
  }
}

fn World.expect_view(self, model: Model, viewer: Person) {
  (client, pings) = (viewer.client, model.pings_for(viewer.id))
  assigned = pings.filter(ping => ping.claimants.size == 1)
  held = pings.filter(ping => ping.claimants.size != 1)

  expect_summaries(client, "", assigned)
  for serial in ["R0", "R1"] {
    expect_summaries(client, "/receivers/{serial}", assigned.filter(it => it.receiver == serial))
  }

  for project in @projects {
    own = assigned.filter(ping => ping.claimants[0].project == project)
    expect_summaries(client, "/projects/{project}", own)
    expect all_items(client, "/projects/{project}/visits?") == plain.visits(own)

    listed = all_items(client, "/projects/{project}/deployments?")
    shown =
      model.deployments.filter(it => it.project == project and not model.is_hidden(it, viewer.id))
    expect listed.sorted() == shown.map(it => it.body()).sorted()
  }

  for deployment in model.deployments {
    path = "/deployments/{deployment.id}"
    if model.is_hidden(deployment, viewer.id) {
      for page in ["", "/detections", "/held", "/summary", "/visits"] {
        expect client.get("{path}{page}").status() == 404
      }

      continue
    }

    own = assigned.filter(ping => ping.claimants.has(deployment))
    expect_summaries(client, path, own)
    expect all_items(client, "{path}/detections?") == plain.track(own)
    expect all_items(client, "{path}/held?")
      == plain.held(held.filter(ping => ping.claimants.has(deployment)))
  }

  if viewer.id == admin_id {
    expect all_items(client, "/held?") == plain.held(held)
    expect all_items(client, "/held?code=c1&") == plain.held(held.filter(it => it.code == "C1"))
  }
}

fn World.new(edit model: Model) -> World {
  researchers = [add_person("ann"), add_person("bo")]
  world = World {
    researchers,
    projects: [add_project(researchers[0]), add_project(researchers[1])],
    owner: add_person("oz", ["owner"]),
    admin: Person { id: admin_id, client: admin() },
  }

  for i in 0..2 {
    add_receiver(world.owner, "R{i}")
    _ = model.members.add((world.projects[i], researchers[i].id))
  }

  world
}

fn play(steps: [Step]) {
  with_server(() => {
    var model = Model {}
    world = World.new(edit model)

    // The logs, one summary and the overlaps are checked after each step, and everything after the
    // last.
    for step in steps {
      world.take_step(edit model, step)
      expect_logs(model, world.owner, limit: 100)
      for viewer in world.everyone() {
        assigned = model.pings_for(viewer.id).filter(ping => ping.claimants.size == 1)
        expect viewer.client.get("/summary?by=deployment").body
          == plain.summary(assigned, "deployment")
        world.expect_overlaps(model, viewer)
      }
    }

    for viewer in world.everyone() { world.expect_view(model, viewer) }

    // A researcher who is handed the receivers has their own embargoed tracks in the figures.
    heir = world.researchers[0]
    roles = `{"name":"Ann","roles":["owner","researcher"]}`
    expect admin().put("/users/{heir.id}", roles).status() == 200
    model.former_researchers.retain(it => it != heir.id)
    for serial in ["R0", "R1"] {
      body = json.object().put("owner", heir.id).finish()
      expect admin().put("/receivers/{serial}/owner", body).status() == 200
    }

    expect_logs(model, heir, limit: 1)
  })
}

test "everyone sees what the model says" (
  uploads: [Upload; 4],
  taggings: [(Pair, Tagging); 3],
  steps: [Step; 10],
) with scenarios {
  set_time_limit(5m)
  play(
    uploads.map(it => Step.upload(it)) + taggings.map(it => Step.tag(:founder, it.0, it.1)) + steps
  )
}

// A time within two hours of a day's start, in half hours, give or take a millisecond. So two pings
// are often tied, or just inside or outside an hour or a day of each other.
type HalfHours = Int where -4 <= it <= 4
data NearMidnight { day: Day, half_hours: HalfHours, nudge: Nudge }

fn NearMidnight.ms(self) -> Int {
  january + (@day - 1) * day_ms + @half_hours * 1_800_000 + @nudge
}

// The two weirs are one station.
type Site = nowhere | weir | upper_weir | bay

table place_of(site: Site) -> Place? {
  :nowhere    => none
  :weir       => Place { station: "Weir", latitude: 44.5, longitude: -63.5 }
  :upper_weir => Place { station: "Weir", latitude: 44.75, longitude: -63.5 }
  :bay        => Place { station: "weir", latitude: 44.25, longitude: -63.25 }
}

// One receiver's pings, in three logs that meet at the `cuts`. A quarter of them are of C10.
data Season { cuts: [NearMidnight; 2], sites: [Site; 3], lead: i32, pings: [NearMidnight; 20] }

fn Season.logs(self, receiver: Text) -> List<Log> {
  cuts = @cuts.map(it => it.ms()).sorted()
  ends = [january - day_ms, cuts[0], max(cuts[1], cuts[0] + 1), january + 4 * day_ms]
  List.filled_by(3, i => {
    var pings = Set<(Text, Int)>()
    for at, ping in @pings {
      code = code_of(if at % 4 == 0 { 1 } else { 0 })
      if ends[i] <= ping.ms() < ends[i + 1] { _ = pings.add((code, ping.ms() + @lead)) }
    }

    Log {
      receiver,
      start: (ends[i] + @lead, ends[i]),
      end: (ends[i + 1] + @lead, ends[i + 1]),
      pings,
      place: place_of(@sites[i]),
    }
  })
}

type GapChoice = Int where 0 <= it <= 4
type GroupingChoice = Int where 0 <= it <= 5
type SmallPage = Int where 1 <= it <= 3

data Asking {
  gap: GapChoice,
  keeps_suspects: Bool,
  from: Day?,
  to: Day?,
  by: GroupingChoice,
  limit: SmallPage,
}

fn World.expect_answers(self, model: Model, viewer: Person, asking: Asking) {
  query = Query {
    gap: [1, 1_800, 3_600, 79_200, 86_400][asking.gap],
    keeps_suspects: asking.keeps_suspects,
    from: asking.from.map(day => "2027-01-0{day}"),
    to: asking.to.map(day => "2027-01-0{max(day, asking.from else day)}"),
  }

  days = "from={query.from else ""}&to={query.to else ""}&"
  options = "{days}gap={query.gap}&suspects={if query.keeps_suspects { "keep" } else { "" }}&"
  (client, limit) = (viewer.client, asking.limit)
  assigned = model.pings_for(viewer.id).filter(ping => ping.claimants.size == 1)
  in_project = assigned.filter(it => it.claimants[0].project == @projects[0])
  expect all_items(client, "/projects/{@projects[0]}/visits?{options}", limit)
    == plain.visits(in_project, query)

  by = groupings[asking.by]
  summary = "summary?{days}by={by}"
  expect client.get("/{summary}").body == plain.summary(assigned, by, query)
  expect client.get("/projects/{@projects[0]}/{summary}").body
    == plain.summary(in_project, by, query)
  for serial in ["R0", "R1"] {
    expect client.get("/receivers/{serial}/{summary}").body
      == plain.summary(assigned.filter(it => it.receiver == serial), by, query)
  }

  for deployment in model.deployments.filter(it => not model.is_hidden(it, viewer.id)) {
    (path, own) =
      ("/deployments/{deployment.id}", assigned.filter(it => it.claimants.has(deployment)))
    expect all_items(client, "{path}/detections?{days}", 4 * limit) == plain.track(own, query)
    expect all_items(client, "{path}/visits?{options}", limit) == plain.visits(own, query)
    expect client.get("{path}/{summary}").body == plain.summary(own, by, query)
  }
}

test "flags, visits, summaries and logs are what the model says, for any days and size of page" (
  seasons: [Season; 2],
  taggings: [(Pair, Tagging); 2],
  askings: [Asking; 3],
) with scenarios {
  set_time_limit(5m)
  with_server(() => {
    var model = Model {}
    world = World.new(edit model)
    for i, season in seasons {
      for log in season.logs("R{i}") { world.upload(edit model, log) }
    }

    // One track has every day at first. Then others contest or hide some, and a log is removed.
    whole = Tagging { code: 0, species: 0, first_day: 1, last_day: none, embargo_until: none }
    world.take_step(edit model, :tag(:founder, 0, whole))
    for asking in askings { world.expect_answers(model, world.owner, asking) }

    for (project, tagging) in taggings {
      world.take_step(edit model, :tag(:founder, project, tagging))
    }

    world.take_step(edit model, :remove_log(1))
    for i in 0..2 {
      world.expect_answers(model, world.researchers[i], askings[i])
    }

    expect_logs(model, world.owner, askings[0].limit)
  })
}
