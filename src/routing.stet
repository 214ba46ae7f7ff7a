// Decides whose a detection is, and who may know of it. Nothing here is saved: it's worked out at
// each read, so a held detection gets another look as soon as a deployment changes.
part of state

pub type Route = assigned(Text) | unclaimed | contested

// The claims' own wording of "this deployment covers that code on that day".
spec fn State.covers(self, id: Text, code: Str, day: Date) -> Bool {
  @deployments.row(id) is some(deployment)
    and deployment.code == code
    and deployment.first_day <= day
    and not (deployment.last_day is some(last) and last < day)
}

spec fn State.hides(self, id: Text, viewer: Viewer) -> Bool {
  @deployments.row(id) is some(deployment) and @is_kept_from(viewer, deployment)
}

// Whether there's such a deployment, and no embargo keeps it from the viewer.
pub spec fn State.shows(self, id: Text, viewer: Viewer) -> Bool {
  @deployments.row(id) is some(deployment) and not @is_kept_from(viewer, deployment)
}

// Whether two different deployments cover this code on this day.
spec fn State.is_contested(self, code: Str, day: Date) -> Bool {
  any one: Text {
    any other: Text {
      one != other and @covers(one, code, day) and @covers(other, code, day)
    }
  }
}

// Whether the calendar has just this code's deployments, and hides what's kept from the viewer.
spec fn State.is_calendar(self, viewer: Viewer, code: Str, calendar: Calendar) -> Bool {
  opaque
  every day: Date {
    calendar.hides(day) == (not @is_open_to(viewer, code, day))
      and every id: Text { calendar.has(id, day) == @covers(id, code, day) }
  }
}

// This reads every deployment of the code, so a request should call it once for each code.
fn State.calendar(self, viewer: Viewer, code: Str) -> Calendar {
  claim @is_calendar(viewer, code, result)

  spans = @spans(viewer, code)
  calendar = Calendar.of(spans)
  prove every span in calendar.spans { @has_span(viewer, code, span) }
  prove every id: Text {
    if @has_code(id, code) {
      any span in calendar.spans { span.id == id }
    }
  }

  calendar
}

// Whether the calendar that's kept, if there is one, is its code's.
spec fn State.is_recent_calendar(self, viewer: Viewer, recent: Recent<Calendar>) -> Bool {
  every it in recent.last { @is_calendar(viewer, it.0, it.1) }
}

spec fn State.has_code(self, id: Text, code: Str) -> Bool {
  @deployments.row(id) is some(deployment) and deployment.code == code
}

spec fn State.has_span(self, viewer: Viewer, code: Str, span: Span) -> Bool {
  span.is_hidden == @hides(span.id, viewer)
    and every day: Date { span.covers(day) == @covers(span.id, code, day) }
}

fn State.spans(self, viewer: Viewer, code: Str) -> List<Span> {
  claim result.all_distinct(span => span.id)
  claim every span in result { @has_span(viewer, code, span) }
  claim every id: Text {
    if @has_code(id, code) {
      any span in result { span.id == id }
    }
  }

  var spans = List<Span>()
  for row in @deployments.all_with_key(it => it.code, code) {
    invariant every span in spans {
      @has_span(viewer, code, span) and not _rest.rows_left().has(span.id)
    }

    invariant every id: Text {
      if @has_code(id, code) {
        _rest.rows_left().has(id) or any span in spans { span.id == id }
      }
    }

    deployment = row.value()
    spans.push(deployment.span(row.key(), is_hidden: not @may_see(viewer, deployment)))
  }

  spans
}

// Returns where the detections of this code on this day go, or none if the viewer mustn't know of
// them. Only an administrator is shown unclaimed ones. A receiver's owner knows what's in their own
// log, and could otherwise tell an embargoed ping by its being neither assigned nor held.
fn State.route(self, viewer: Viewer, calendar: Calendar, code: Str, day: Date) -> Route? {
  proved require @is_calendar(viewer, code, calendar)
  claim if result is some(:assigned(only)) {
    every id: Text { @covers(id, code, day) == (id == only) }
  }

  claim if result is some(:unclaimed) {
    viewer.is_admin and every id: Text { not @covers(id, code, day) }
  }

  claim if result is some(:contested) { @is_contested(code, day) }

  // Nobody gets around an embargo by registering the same code.
  claim every id: Text {
    if @covers(id, code, day) and @hides(id, viewer) { result is none }
  }

  // And nothing is withheld without one of those two reasons.
  claim if result is none {
    (any id: Text { @covers(id, code, day) and @hides(id, viewer) })
      or (not viewer.is_admin and every id: Text { not @covers(id, code, day) })
  }

  match calendar.cover(day) {
    :hidden => none
    :nobody => if viewer.is_admin { :unclaimed } else { none }
    :only(id) => :assigned(id)
    :several => :contested
  }
}

// One code's detections on one day, from one log, which the viewer may know of.
pub type Sighting {
  pub readonly code: Text,
  pub readonly day: Date,
  pub readonly receiver: Text,
  log_start: Int,
  pub readonly place: Place?,
  pub readonly drift: Drift,
  pub readonly readings: List<Reading>,  // in order, and never empty
  pub readonly route: Route,
}

// The corrected time of one of its readings. A valid state has none outside its log's comparisons.
pub spec fn Sighting.time_at(self, at: Int) -> Int? {
  reading = try @readings.get(at)
  if @drift.covers(reading) { @drift.correct(reading) } else { none }
}

pub fn Sighting.first_time(self) -> Moment {
  claim @time_at(0) == some(result.ms())

  Moment.from_ms(@drift.correct(@readings[0]))
}

pub fn Sighting.last_time(self) -> Moment {
  claim @time_at(@readings.size - 1) == some(result.ms())

  Moment.from_ms(@drift.correct(@readings[@readings.size - 1]))
}

pub spec fn Sighting.key(self) -> BatchKey { (@code, @day, @receiver, @log_start) }

// Whether the sighting has a stored batch's pings, and the drift and place of that batch's log.
pub spec fn State.has_stored(self, sighting: Sighting) -> Bool {
  @batches.row(sighting.key())?.readings == some(sighting.readings)
    and @logs.row((sighting.receiver, sighting.log_start)) is some(log)
    and log.drift == sighting.drift
    and identical(log.place, sighting.place)
}

// Whether no deployment that covers this code on this day is embargoed from the viewer.
pub spec fn State.is_open_to(self, viewer: Viewer, code: Str, day: Date) -> Bool {
  every id: Text { not (@covers(id, code, day) and @hides(id, viewer)) }
}

// Whether this deployment, and no other, covers this code on this day.
spec fn State.belongs_to(self, id: Text, code: Str, day: Date) -> Bool {
  @covers(id, code, day) and every other: Text { other == id or not @covers(other, code, day) }
}

// Whether the deployment's code was in its animal at that time, and in no other.
pub spec fn State.was_alone_at(self, id: Text, at: Moment) -> Bool {
  @deployments.row(id) is some(deployment) and @belongs_to(id, deployment.code, time.date(at))
}

// Whether the sighting is a stored one that the viewer may know of, and has its true route.
pub spec fn State.may_show(self, viewer: Viewer, sighting: Sighting) -> Bool {
  (code, day) = (sighting.code, sighting.day)
  @has_stored(sighting) and @is_open_to(viewer, code, day) and match sighting.route {
    :assigned(id) => @belongs_to(id, code, day)
    :unclaimed => viewer.is_admin and every id: Text { not @covers(id, code, day) }
    :contested => @is_contested(code, day)
  }
}

// The batch with its log's place and drift, unless the viewer mustn't know of it. Tracks, visits,
// summaries and held lists are made from these. A log's figures aren't, and ask `route` themselves.
fn State.sighting(
  self,
  viewer: Viewer,
  calendar: Calendar,
  key: BatchKey,
  heard: Heard,
) -> Sighting? {
  proved require @is_calendar(viewer, key.0, calendar)
  claim result?.route == @route(viewer, calendar, key.0, key.1)
  claim if result is some(it) { it.key() == key }
  claim if result is some(it) and @batches.row(key) == some(heard) { @may_show(viewer, it) }

  // A track that the viewer may see loses nothing here.
  claim every id: Text {
    if @belongs_to(id, key.0, key.1) and not @hides(id, viewer) {
      result?.route is some(:assigned(to)) and to == id
    }
  }

  (code, day, receiver, log_start) = key
  route = try @route(viewer, calendar, code, day)
  log = @log((receiver, log_start))
  Sighting {
    code,
    day,
    receiver,
    log_start,
    place: log.place,
    drift: log.drift,
    readings: heard.readings,
    route,
  }
}
