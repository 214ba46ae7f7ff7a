// Decides whose a detection is, and who may know of it. Nothing here is saved: it's worked out at
// each read, so a held detection gets another look as soon as a deployment changes.
part of state

pub type Route = assigned(Text) | unclaimed | contested(List<Text>)

// The claims' own wording of "this deployment covers that code on that day".
spec fn State.covers(self, id: Text, code: Str, day: Date) -> Bool {
  @deployments.row(id) is some(deployment)
    and deployment.code == code
    and deployment.first_day <= day
    and not (deployment.last_day is some(last) and last < day)
}

spec fn State.hides(self, id: Text, viewer: Viewer) -> Bool {
  @deployments.row(id) is some(deployment) and @is_kept_from(viewer, deployment)
}

// Returns where the detections of this code on this day go, or none if the viewer mustn't know of
// them. Only an administrator is shown unclaimed ones. A receiver's owner knows what's in their own
// log, and could otherwise tell an embargoed ping by its being neither assigned nor held.
fn State.route(self, viewer: Viewer, code: Str, day: Date) -> Route? {
  claim if result is some(:assigned(only)) {
    every id: Text { @covers(id, code, day) == (id == only) }
  }

  claim if result is some(:unclaimed) {
    viewer.is_admin and every id: Text { not @covers(id, code, day) }
  }

  claim if result is some(:contested(ids)) {
    ids.size >= 2 and ids[0] != ids[1] and every id: Text { @covers(id, code, day) == ids.has(id) }
  }

  // Nobody gets around an embargo by registering the same code.
  claim every id: Text {
    if @covers(id, code, day) and @hides(id, viewer) { result is none }
  }

  // And nothing is withheld without one of those two reasons.
  claim if result is none {
    (any id: Text { @covers(id, code, day) and @hides(id, viewer) })
      or (not viewer.is_admin and every id: Text { not @covers(id, code, day) })
  }

  ids = @claimants(code, day)
  if ids.any(id => @is_hidden(id, viewer)) { return none }
  match ids {
    [] => if viewer.is_admin { :unclaimed } else { none }
    [id] => :assigned(id)
    else => :contested(ids)
  }
}

// The ids of all the deployments that cover this code on this day, including hidden ones.
fn State.claimants(self, code: Str, day: Date) -> List<Text> {
  claim every id: Text { result.has(id) == @covers(id, code, day) }
  claim result.size < 2 or result[0] != result[1]

  of_code = @deployments.all_with_key(it => it.code, code).keys()
  of_code.filter(id => @deployments.read(id, deployment => deployment.is_active(day)) == true)
}

fn State.is_hidden(self, id: Str, viewer: Viewer) -> Bool {
  claim result == @hides(id, viewer)

  @deployments.read(id, deployment => @may_see(viewer, deployment)) == false
}

// One code's detections on one day, from one log, which the viewer may know of.
pub type Sighting {
  pub readonly code: Text,
  pub readonly day: Date,
  pub readonly receiver: Text,
  pub readonly place: Place?,
  pub readonly drift: Drift,
  pub readonly readings: List<Reading>,  // in order, and never empty
  pub readonly route: Route,
}

pub fn Sighting.first_time(self) -> Moment { Moment.from_ms(@drift.correct(@readings[0])) }

pub fn Sighting.last_time(self) -> Moment {
  Moment.from_ms(@drift.correct(@readings[@readings.size - 1]))
}

// Every detection that's shown or counted comes through here.
fn State.sighting(self, viewer: Viewer, key: BatchKey, heard: Heard) -> Sighting? {
  claim result?.route == @route(viewer, key.0, key.1)
  claim if result is some(it) { it.code == key.0 and it.day == key.1 }

  (code, day, receiver, start) = key
  route = try @route(viewer, code, day)
  log = @logs.get((receiver, start)) else panic("pings are removed along with their log")
  Sighting {
    code,
    day,
    receiver,
    place: log.place,
    drift: log.drift,
    readings: heard.readings,
    route,
  }
}

// Passes `visit` the deployment's own sightings, by day, until it returns false.
pub fn State.walk_track(self, viewer: Viewer, id: Str, since: Date?, visit: fn(Sighting) -> Bool) {
  deployment = @deployment(viewer, id)
  for row in @batches_during(deployment, since) {
    sighting = @sighting(viewer, row.key(), row.value()) else continue
    if sighting.route is :assigned(to) and to == id and not visit(sighting) { return }
  }
}

pub type Scope = everything | project(Text) | deployment(Text) | receiver(Text)

// Passes `visit` each assigned sighting in the scope, with its deployment's id and row.
pub fn State.walk_assigned(
  self,
  viewer: Viewer,
  scope: Scope,
  visit: fn(Sighting, Text, Deployment),
) {
  match scope {
    :everything => for row in @batches.all() {
      @visit_assigned(viewer, row.key(), row.value(), visit)
    }
    :receiver(serial) => {
      if not @receivers.has(serial) { fail error.not_found() }
      for row in @batches.all_by(it => it.log).under(serial) {
        @visit_assigned(viewer, row.key(), row.value(), visit)
      }
    }
    :deployment(id) => {
      deployment = @deployment(viewer, id)
      @walk_track(viewer, id, none, sighting => {
        visit(sighting, id, deployment)
        true
      })
    }
    :project(project) => {
      if not @projects.has(project) { fail error.not_found() }
      for row in @deployments.all_with_key(it => it.project, project) {
        (id, deployment) = (row.key(), row.value())
        if not @may_see(viewer, deployment) { continue }
        @walk_track(viewer, id, none, sighting => {
          visit(sighting, id, deployment)
          true
        })
      }
    }
  }
}

fn State.visit_assigned(
  self,
  viewer: Viewer,
  key: BatchKey,
  heard: Heard,
  visit: fn(Sighting, Text, Deployment),
) {
  if @sighting(viewer, key, heard) is some(sighting) and sighting.route is :assigned(id) {
    visit(sighting, id, @deployment(viewer, id))
  }
}

// A page of the sightings of one code, or of all. `to_item` returns none to leave one out.
pub fn State.sightings_of_code<Item: Owned>(
  self,
  viewer: Viewer,
  code: Text?,
  paging: Paging,
  to_item: fn(Sighting) -> Item?,
) -> store.Page<Item> {
  rows = if code is some(only) { @batches.all().under(only) } else { @batches.all() }
  rows.page<Item>(
    paging.cursor,
    paging.limit,
    (key, heard) => to_item(try @sighting(viewer, key, heard)),
  )
}

// The same for the sightings that a deployment covers, whether or not they're assigned to it.
pub fn State.sightings_during<Item: Owned>(
  self,
  viewer: Viewer,
  id: Str,
  paging: Paging,
  to_item: fn(Sighting) -> Item?,
) -> store.Page<Item> {
  rows = @batches_during(@deployment(viewer, id), none)
  rows.page<Item>(
    paging.cursor,
    paging.limit,
    (key, heard) => to_item(try @sighting(viewer, key, heard)),
  )
}

fn State.batches_during(self, deployment: Deployment, since: Date?) -> store.Iter<BatchKey, Heard> {
  from self

  first_day = if since is some(day) and day > deployment.first_day {
    day
  } else {
    deployment.first_day
  }

  rows = @batches.all().under(deployment.code).from((deployment.code, first_day))
  if deployment.last_day is some(last) { rows.through((deployment.code, last)) } else { rows }
}
