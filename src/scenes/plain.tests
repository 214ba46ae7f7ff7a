// A plain model of the exchange, which is written from SPEC.md and NOTES.md and calls none of its
// code. It keeps every ping in a list, and works each reply out from all of them.
import json { Json }
import time

pub const admin_id = "root"
pub const day_ms = 86_400_000

pub data Place { station: Text, latitude: F64, longitude: F64 }
pub Place is Json

// Times are in milliseconds since 1970. The two ends are each a receiver's time and a true time.
pub data Log {
  receiver: Text,
  start: (Int, Int),
  end: (Int, Int),
  pings: Set<(Text, Int)>,
  place: Place? = none,
}

// The last millisecond that isn't further through the true span than the reading is through the
// receiver's. It's found by a search, so as not to share the server's formula.
pub fn Log.true_time(self, reading: Int) -> Int {
  var low = @start.1, high = @end.1
  while low < high {
    middle = high - (high - low) / 2
    if (middle - @start.1) * (@end.0 - @start.0) <= (reading - @start.0) * (@end.1 - @start.1) {
      low = middle
    } else {
      high = middle - 1
    }
  }

  low
}

fn Log.true_pings(self) -> Set<(Text, Int)> {
  Set.of(@pings.keys().map(((code, reading)) => (code, @true_time(reading))))
}

fn Log.clashes_with(self, other: Log) -> Bool {
  @receiver == other.receiver
    and (max(@start.1, other.start.1) < min(@end.1, other.end.1)
      or (@start.0 == other.start.0 and @end.0 == other.end.0)
      or @true_pings().has_any(other.true_pings()))
}

// Its days are written as in "2027-01-31", so they compare as text.
pub data Fields {
  code: Text,
  animal: Text,
  species: Text,
  first_day: Text,
  last_day: Text?,
  embargo_until: Text?,
}

pub Fields is Json { writes_null = true }

pub data Deployment { id: Text, project: Text, fields: Fields }

pub fn Deployment.body(self) -> Text {
  fields = json.encode(Fields { ..@fields, code: @fields.code.upper_ascii() })
  "\{\"id\":\"{@id}\",\"project\":\"{@project}\",{fields[1..]}"
}

pub const march = 1_803_859_200_000

pub data Model {
  now: Moment = Moment.from_ms(march) + 9h,
  members: Set<(Text, Text)> = Set(),  // a project's id and a user's
  former_researchers: Set<Text> = Set(),
  deployments: List<Deployment> = [],
  logs: List<Log> = [],
}

// Returns the status that an upload gets.
pub fn Model.upload(edit self, log: Log) -> Int {
  (receiver_span, true_span) = (log.end.0 - log.start.0, log.end.1 - log.start.1)
  if 1_000 * ((receiver_span - true_span).abs() - 10 * 60_000) > true_span { return 400 }
  if log.end.1 - @now.ms() > day_ms { return 400 }
  if @logs.has(log) { return 200 }
  if @logs.any(other => other.clashes_with(log)) { return 409 }
  @logs.push(log)
  201
}

pub fn Model.is_member(self, user: Text, project: Text) -> Bool {
  @members.has((project, user)) and not @former_researchers.has(user)
}

// This and the three below each return the status that the request gets.
pub fn Model.register(edit self, by: Text, deployment: Deployment) -> Int {
  if not @is_member(by, deployment.project) { return 403 }
  @deployments.push(deployment)
  201
}

// With no fields, it withdraws the deployment.
pub fn Model.correct(edit self, by: Text, at: Size, fields: Fields?) -> Int {
  if @is_hidden(@deployments[at], by) { return 404 }
  if by != admin_id and not @is_member(by, @deployments[at].project) { return 403 }
  if fields is some(corrected) {
    @deployments[at].fields = corrected
    return 200
  }

  _ = @deployments.remove(at)
  204
}

pub fn Model.add_member(edit self, by: Text, project: Text, user: Text) -> Int {
  if not @is_member(by, project) { return 403 }
  if @former_researchers.has(user) { return 409 }
  _ = @members.add((project, user))
  204
}

pub fn Model.remove_member(edit self, by: Text, project: Text, user: Text) -> Int {
  if not @is_member(by, project) { return 403 }
  if not @members.has((project, user)) { return 404 }
  if @members.count(it => it.0 == project) == 1 { return 409 }
  _ = @members.swap_remove((project, user))
  204
}

pub fn Model.is_hidden(self, deployment: Deployment, viewer: Text) -> Bool {
  deployment.fields.embargo_until is some(day)
    and "{time.date(@now)}" < day
    and not @is_member(viewer, deployment.project)
}

data Overlap { deployment: Text, code: Text, project: Text, first_day: Text, last_day: Text? }
Overlap is Json { writes_null = true }

// As text, this comes after every day. Only a deployment that never ends covers it.
const for_ever = "for ever"

fn Deployment.covers(self, code: Str, day: Text) -> Bool {
  @fields.code.upper_ascii() == code and @fields.first_day <= day <= (@fields.last_day else day)
}

// The items of a project's overlaps. It tries each day on which any deployment starts or ends.
pub fn Model.overlaps(self, project: Text) -> List<Text> {
  days =
    @deployments.flat_map(it => [it.fields.first_day, it.fields.last_day else for_ever]).sorted()
  var found = List<Overlap>()
  for ours in @deployments.filter(it => it.project == project) {
    code = ours.fields.code.upper_ascii()
    for other in Set.of(@deployments.map(it => it.project)) {
      theirs = @deployments.filter(it => it.project == other and it.id != ours.id)
      both = days.filter(day => ours.covers(code, day) and theirs.any(it => it.covers(code, day)))
      first_day = both.first() else continue
      last_day = if both.has(for_ever) { none } else { both.last() }
      found.push(Overlap { deployment: ours.id, code, project: other, first_day, last_day })
    }
  }

  found.sorted_by(it => (it.code[..], it.deployment[..], it.project[..])).map(it => json.encode(it))
}

pub data Ping {
  code: Text,
  time: Moment,
  day: Text,
  receiver: Text,
  receiver_time: Moment,
  log_start: Int,
  place: Place?,
  claimants: List<Deployment>,
}

// The pings that no embargo keeps from the viewer, in the order of a track.
pub fn Model.pings_for(self, viewer: Text) -> List<Ping> {
  var pings = List<Ping>()
  for log in @logs {
    for (code, reading) in log.pings {
      at = Moment.from_ms(log.true_time(reading))
      day = "{time.date(at)}"
      claimants = @deployments.filter(it => it.covers(code, day))
      if claimants.any(it => @is_hidden(it, viewer)) { continue }
      pings.push(Ping {
        code,
        time: at,
        day,
        receiver: log.receiver,
        receiver_time: Moment.from_ms(reading),
        log_start: log.start.1,
        place: log.place,
        claimants,
      })
    }
  }

  pings.sorted_by(ping => (ping.time, ping.receiver[..], ping.receiver_time))
}

data Counts { key: Text?, detections: Int, deployments: Int, first: Moment?, last: Moment? }
data Summary is Json { total: Counts, groups: List<Counts> }

fn counts(key: Text?, pings: [Ping]) -> Counts {
  Counts {
    key,
    detections: pings.size,
    deployments: Set.of(pings.map(ping => ping.claimants[0].id)).size,
    first: pings.first()?.time,
    last: pings.last()?.time,
  }
}

// The body of a summary of these assigned pings. `by` is empty if it has no groups.
pub fn summary(assigned: [Ping], by: Str, query: Query = Query {}) -> Text {
  pings = assigned.filter(ping => query.has(ping))
  var groups = List<Counts>()
  if not by.is_empty() {
    for key, group in pings.group_by(ping => ping.group(by)) { groups.push(counts(key, group)) }
  }

  json.encode(Summary {
    total: counts(none, pings),
    groups: groups.sorted_by(it => it.key else ""),
  })
}

fn Ping.group(self, by: Str) -> Text {
  match by {
    "species" => @claimants[0].fields.species
    "project" => @claimants[0].project
    "deployment" => @claimants[0].id
    "receiver" => @receiver
    "day" => @day
    else => panic("that isn't a grouping")
  }
}

data Comparison { receiver_time: Moment, true_time: Moment }

fn Comparison.of(times: (Int, Int)) -> Comparison {
  Comparison { receiver_time: Moment.from_ms(times.0), true_time: Moment.from_ms(times.1) }
}

// A log with no place has no such field, but one with no last detection has a null.
data ListedLog is Json {
  place: Place?,
  start: Comparison,
  end: Comparison,
  detections: Int,
  projects: List<Text>,
  last_detection: Moment??,
}

// The items of a receiver's list of logs, if this is its owner.
pub fn Model.logs_of(self, receiver: Str, owner: Text) -> List<Text> {
  assigned = @pings_for(owner).filter(it => it.receiver == receiver and it.claimants.size == 1)
  @logs.filter(log => log.receiver == receiver).sorted_by(log => log.start.1).map(log => {
    own = assigned.filter(ping => ping.log_start == log.start.1)
    json.encode(ListedLog {
      place: log.place,
      start: Comparison.of(log.start),
      end: Comparison.of(log.end),
      detections: own.size,
      projects: Set.of(own.map(ping => ping.claimants[0].project)).keys().sorted(),
      last_detection: some(own.last()?.time),
    })
  })
}

fn Ping.is_suspect(self, track: [Ping]) -> Bool {
  not track.any(other => {
    other != self and other.receiver == @receiver and @time - 1h <= other.time <= @time + 1h
  })
}

data Detection { time: Moment, receiver: Text, receiver_time: Moment, place: Place?, suspect: Bool }

Detection is Json { writes_null = true }

// What a track, a list of visits or a summary is asked for by.
pub data Query {
  gap: Int = 3_600,
  keeps_suspects: Bool = false,
  from: Text? = none,
  to: Text? = none,
}

fn Query.has(self, ping: Ping) -> Bool { (@from else ping.day) <= ping.day <= (@to else ping.day) }

// The items of a track that has these pings.
pub fn track(pings: [Ping], query: Query = Query {}) -> List<Text> {
  pings.filter(ping => query.has(ping)).map(ping => {
    json.encode(Detection {
      time: ping.time,
      receiver: ping.receiver,
      receiver_time: ping.receiver_time,
      place: ping.place,
      suspect: ping.is_suspect(pings),
    })
  })
}

fn Ping.station(self) -> Text {
  if @place is some(place) { "named {place.station}" } else { "unnamed {@receiver}" }
}

data Visit {
  deployment: Text,
  code: Text,
  animal: Text,
  species: Text,
  station: Text?,
  latitude: F64?,
  longitude: F64?,
  receivers: List<Text>,
  arrived: Moment,
  left: Moment,
  detections: Int,
}

Visit is Json { writes_null = true }

// The items of a list of visits, for all of the tracks that these assigned pings make up.
pub fn visits(pings: [Ping], query: Query = Query {}) -> List<Text> {
  var runs = List<List<Ping>>()
  tracks = pings.group_by(ping => (ping.code, ping.claimants[0].id)).entry_list()
  for track in tracks.sorted_by(it => it.key) {
    kept = track.value.filter(ping => query.keeps_suspects or not ping.is_suspect(track.value))
    for at, ping in kept {
      continues = kept.get(at - 1) is some(before)
        and before.station() == ping.station()
        and ping.time - before.time <= 1s * query.gap
      if continues { runs[runs.size - 1].push(ping) } else { runs.push([ping]) }
    }
  }

  runs.filter(run => run.any(ping => query.has(ping))).map(run => {
    (first, deployment) = (run[0], run[0].claimants[0])
    json.encode(Visit {
      deployment: deployment.id,
      code: first.code,
      animal: deployment.fields.animal,
      species: deployment.fields.species,
      station: first.place?.station,
      latitude: first.place?.latitude,
      longitude: first.place?.longitude,
      receivers: Set.of(run.map(ping => ping.receiver)).keys().sorted(),
      arrived: first.time,
      left: run[run.size - 1].time,
      detections: run.size,
    })
  })
}

// The items of a list of these held pings.
pub fn held(pings: [Ping]) -> List<Text> {
  batches = pings.group_by(ping => (ping.code, ping.day, ping.receiver, ping.log_start))
  batches.entry_list().sorted_by(it => it.key).map(batch => {
    (first, last) = (batch.value[0], batch.value[batch.value.size - 1])
    json.object()
      .put("code", first.code)
      .put("day", first.day)
      .put("receiver", first.receiver)
      .put("detections", batch.value.size)
      .put("first", first.time)
      .put("last", last.time)
      .put("reason", if first.claimants.is_empty() { "unclaimed" } else { "contested" })
      .put("deployments", first.claimants.map(it => it.id).sorted())
      .finish()
  })
}
