// Finds a deployment's track, and walks through its detections by day.
part of state

// A deployment that the viewer may see, with its code's calendar. That's private, since it has the
// embargoed deployments too.
pub type Track {
  pub readonly id: Text,
  pub readonly deployment: Deployment,
  calendar: Frozen<Calendar>,
}

pub spec fn State.is_track(self, viewer: Viewer, track: Track) -> Bool {
  @shows(track.id, viewer)
    and @deployments.row(track.id) == some(track.deployment)
    and @is_calendar(viewer, track.deployment.code, track.calendar.value)
}

pub fn State.track(self, viewer: Viewer, id: Str) -> Track {
  claim succeeds == @shows(id, viewer)
  claim if succeeds { result.id == id and @is_track(viewer, result) }

  deployment = @deployment(viewer, id)
  Track { id, deployment, calendar: Frozen.of(@calendar(viewer, deployment.code)) }
}

// The project's tracks that the viewer may see, by code and then id, from that code and id on.
pub fn State.tracks_of(self, viewer: Viewer, project: Text, start: (Text, Text)?) -> List<Track> {
  claim succeeds == (@projects.row(project) is not none)
  claim if succeeds {
    every track in result {
      @is_track(viewer, track) and track.deployment.project == project
    }
  }

  if not @projects.has(project) { fail error.not_found() }
  var rows = @deployments.all_by(it => it.project_and_code).under(project)
  if start is some(key) { rows = rows.from((project, key.0)) }

  var tracks = List<Track>(), recent = Recent.new<Frozen<Calendar>>()
  for row in take rows {
    invariant every it in recent.last { @is_calendar(viewer, it.0, it.1.value) }
    invariant every track in tracks {
      @is_track(viewer, track) and track.deployment.project == project
    }

    (id, deployment) = (row.key(), row.value())
    prove @deployments.row(id) == some(deployment) and deployment.project == project
    if not @may_see(viewer, deployment) { continue }
    if start is some(key) and deployment.code == key.0 and id < key.1 { continue }
    calendar = recent.get(deployment.code, () => Frozen.of(@calendar(viewer, deployment.code)))
    tracks.push(Track { id, deployment, calendar })
  }

  tracks
}

// Passes `visit` the deployment's own sightings, by day, until it returns false.
pub fn State.walk_track(
  self,
  viewer: Viewer,
  track: Track,
  since: Date?,
  visit: fn(Sighting) -> Bool,
) {
  spec id = track.id
  proved require @is_track(viewer, track)

  // It only passes on stored detections that are this deployment's alone, and that the viewer may
  // see.
  claim before pass_on(sighting, _) { @is_from_track(viewer, id, sighting) }

  // And it passes on all of those from that day, unless it's told to stop.
  claim every key: BatchKey {
    if @is_batch_of_track(viewer, id, key) and (since else key.1) <= key.1 {
      pass_on returned false or any pass_on(sighting, _) returned _ { sighting.key() == key }
    }
  }

  free = @first_free_day(viewer, track)
  for row in @batches_during(track.deployment, max(since else free, free)) {
    invariant every key: BatchKey {
      if @is_batch_of_track(viewer, id, key) and (since else key.1) <= key.1 {
        _rest.rows_left().has(key) or any pass_on(sighting, _) returned _ { sighting.key() == key }
      }
    }

    sighting = @sighting(viewer, track.calendar.value, row.key(), row.value()) else continue
    if sighting.route is :assigned(to) and to == track.id and not pass_on(sighting, visit) {
      return
    }
  }
}

// Where a walk of the track can start. Without this, each of a code's deployments could pass over
// the same contested batches.
fn State.first_free_day(self, viewer: Viewer, track: Track) -> Date {
  proved require @is_track(viewer, track)
  claim every day: Date {
    if day < result { not @belongs_to(track.id, track.deployment.code, day) }
  }

  Track { id, deployment, calendar } = track
  free = calendar.first_free_day(id, deployment.first_day)
  prove every day: Date {
    if deployment.first_day <= day < free { not @belongs_to(id, deployment.code, day) }
  } by {
    shared_day_is_not_its_own(self, viewer, calendar.value, id, deployment.code, day)
  }

  free
}

proof fn shared_day_is_not_its_own(
  state: State,
  viewer: Viewer,
  calendar: Calendar,
  id: Text,
  code: Text,
  day: Date,
) {
  require state.is_calendar(viewer, code, calendar)
  claim if calendar.has_another(id, day) { not state.belongs_to(id, code, day) }

  prove every span in calendar.spans {
    if span.covers(day) {
      calendar.has(span.id, day) and state.covers(span.id, code, day)
    }
  }
}

// A claim can name this call, but not a call of `visit` itself.
fn pass_on(sighting: Sighting, visit: fn(Sighting) -> Bool) -> Bool { visit(sighting) }

// Whether the sighting is a stored one from this deployment's track, which the viewer may see.
pub spec fn State.is_from_track(self, viewer: Viewer, id: Text, sighting: Sighting) -> Bool {
  @has_stored(sighting) and @is_batch_of_track(viewer, id, sighting.key())
}

// Whether this is a stored batch that belongs to this deployment, whose track the viewer may see.
spec fn State.is_batch_of_track(self, viewer: Viewer, id: Text, key: BatchKey) -> Bool {
  @batches.row(key) is not none
    and @logs.row((key.2, key.3)) is not none
    and @belongs_to(id, key.0, key.1)
    and @shows(id, viewer)
}
