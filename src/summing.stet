// Adds up a summary, from the tracks that the viewer may see.
part of state

// What a summary is of, and for which days.
pub type Subject = everything | project(Text) | deployment(Text) | receiver(Text)
pub data Scope { subject: Subject, period: Period }

// Whether the viewer may ask about this scope.
pub spec fn State.has_scope(self, viewer: Viewer, scope: Scope) -> Bool {
  match scope.subject {
    :everything => true
    :project(id) => @projects.row(id) is not none
    :deployment(id) => @shows(id, viewer)
    :receiver(serial) => @receivers.row(serial) is not none
  }
}

// Whether the subject takes in this deployment. A receiver may have heard any of them.
spec fn State.has_deployment(self, subject: Subject, id: Text) -> Bool {
  match subject {
    :everything | :receiver(_) => true
    :project(project) => @deployments.row(id) is some(deployment) and deployment.project == project
    :deployment(only) => id == only
  }
}

spec fn Subject.has_receiver(self, serial: Text) -> Bool {
  match self {
    :everything | :project(_) | :deployment(_) => true
    :receiver(only) => serial == only
  }
}

// Whether the scope has this batch, if it's this deployment's.
spec fn State.is_in_scope(self, scope: Scope, id: Text, key: BatchKey) -> Bool {
  @has_deployment(scope.subject, id)
    and scope.subject.has_receiver(key.2)
    and scope.period.includes(key.1)
}

// Whether it has a stored batch of such a track, and that deployment's own row.
spec fn State.may_count(self, viewer: Viewer, it: Counted) -> Bool {
  @has_stored(it.sighting)
    and @is_batch_of_track(viewer, it.id, it.sighting.key())
    and @deployments.row(it.id) == some(it.deployment)
}

spec fn has_batch(counted: [Counted], key: BatchKey) -> Bool {
  any it in counted { it.sighting.key() == key }
}

// Whether these are the assigned detections in the scope that the viewer may see, and no others.
pub spec fn State.are_all_assigned(self, viewer: Viewer, scope: Scope, counted: [Counted]) -> Bool {
  none_lost = every key: BatchKey {
    every id: Text {
      if @is_batch_of_track(viewer, id, key) and @is_in_scope(scope, id, key) {
        has_batch(counted, key)
      }
    }
  }

  none_lost and every it in counted {
    @may_count(viewer, it) and @is_in_scope(scope, it.id, it.sighting.key())
  }
}

// Adds up the assigned sightings in the scope.
pub fn State.totals_of(self, viewer: Viewer, scope: Scope, by: Grouping?) -> Totals {
  claim succeeds == @has_scope(viewer, scope)
  claim if succeeds {
    result.by == by and @are_all_assigned(viewer, scope, result.counted)
  }

  codes: Set<Text> = match scope.subject {
    :everything => @deployed_codes()
    :project(project) => @codes_of(project)
    :deployment(id) => Set.of([@deployment(viewer, id).code])
    :receiver(serial) => {
      if not @receivers.has(serial) { fail error.not_found() }
      starts = @logs.all().under(serial).keys().map(key => key.1)
      if @count_batches(serial, starts) <= max_lookups and not @is_scan_quicker(serial, starts) {
        return @totals_by_index(viewer, serial, Set.of(starts), scope.period, by)
      }

      @deployed_codes()
    }
  }

  @totals_by_scan(viewer, scope, codes, by)
}

// The most of a receiver's batches that are looked up one by one. That keeps all of their keys,
// unclaimed or not, and this many take up to a third of a request's memory.
const max_lookups = 1_000_000

// Whether this is a stored batch in the scope, from a track that the viewer may see.
spec fn State.is_due(self, viewer: Viewer, scope: Scope, key: BatchKey) -> Bool {
  any id: Text {
    @is_batch_of_track(viewer, id, key) and @is_in_scope(scope, id, key)
  }
}

spec fn State.counts_in(self, viewer: Viewer, scope: Scope, it: Counted) -> Bool {
  @may_count(viewer, it) and @is_in_scope(scope, it.id, it.sighting.key())
}

// Goes through those codes' tracks, so it never comes to an unclaimed batch.
fn State.totals_by_scan(
  self,
  viewer: Viewer,
  scope: Scope,
  codes: Set<Text>,
  by: Grouping?,
) -> Totals {
  proved require every key: BatchKey {
    if @is_due(viewer, scope, key) { codes.has(key.0) }
  }

  claim result.by == by and @are_all_assigned(viewer, scope, result.counted)

  var totals = Totals.new(by)
  for code in codes {
    invariant totals.by == by and every it in totals.counted {
      @counts_in(viewer, scope, it) and not _rest.has(it.sighting.code)
    }

    invariant every key: BatchKey {
      if @is_due(viewer, scope, key) { _rest.has(key.0) or has_batch(totals.counted, key) }
    }

    @add_up_code(viewer, scope, code, edit totals)
  }

  totals
}

// Adds each of the code's tracks that's in the scope, and that the viewer may see.
fn State.add_up_code(self, viewer: Viewer, scope: Scope, code: Text, edit totals: Totals) {
  proved require every it in totals.counted {
    @counts_in(viewer, scope, it) and it.sighting.code != code
  }

  claim totals.extends(old totals)
  claim every it in totals.added_since(old totals) {
    it.sighting.code == code and @counts_in(viewer, scope, it)
  }

  claim every key: BatchKey {
    if key.0 == code and @is_due(viewer, scope, key) { has_batch(totals.counted, key) }
  }

  calendar = Frozen.of(@calendar(viewer, code))
  for row in @deployments.all_with_key(it => it.code, code) {
    invariant totals.extends(old totals)
    invariant every it in totals.added_since(old totals) {
      it.sighting.code == code
        and @counts_in(viewer, scope, it)
        and not _rest.rows_left().has(it.id)
    }

    invariant every key: BatchKey {
      every id: Text {
        if key.0 == code and @is_batch_of_track(viewer, id, key) and @is_in_scope(scope, id, key) {
          _rest.rows_left().has(id) or has_batch(totals.counted, key)
        }
      }
    }

    track = Track { id: row.key(), deployment: row.value(), calendar }
    is_wanted = match scope.subject {
      :everything | :receiver(_) => true
      :project(project) => track.deployment.project == project
      :deployment(id) => track.id == id
    }

    if is_wanted and @may_see(viewer, track.deployment) {
      @add_up_track(viewer, scope, track, edit totals)
    }
  }
}

// Adds the track's sightings that are on the scope's days, and at its receiver if it has one.
fn State.add_up_track(self, viewer: Viewer, scope: Scope, track: Track, edit totals: Totals) {
  proved require @is_track(viewer, track)
  proved require @has_deployment(scope.subject, track.id)
  proved require every it in totals.counted { @counts_in(viewer, scope, it) and it.id != track.id }
  claim totals.extends(old totals)
  claim every it in totals.added_since(old totals) {
    it.id == track.id and @counts_in(viewer, scope, it)
  }

  claim every key: BatchKey {
    if @is_batch_of_track(viewer, track.id, key) and @is_in_scope(scope, track.id, key) {
      has_batch(totals.counted, key)
    }
  }

  (period, free) = (scope.period, @first_free_day(viewer, track))
  for row in @batches_during(track.deployment, max(period.from else free, free), period.to) {
    invariant totals.extends(old totals)
    invariant every it in totals.added_since(old totals) {
      it.id == track.id
        and @counts_in(viewer, scope, it)
        and not _rest.rows_left().has(it.sighting.key())
    }

    invariant every key: BatchKey {
      if @is_batch_of_track(viewer, track.id, key) and @is_in_scope(scope, track.id, key) {
        _rest.rows_left().has(key) or has_batch(totals.counted, key)
      }
    }

    key = row.key()
    if scope.subject is :receiver(serial) and key.2 != serial { continue }
    sighting = @sighting(viewer, track.calendar.value, key, row.value()) else continue
    if sighting.route is :assigned(_) { totals.add(sighting, track.id, track.deployment) }
  }
}

// Looks up the batches of a receiver's logs, which is quicker if it has few of the store's.
fn State.totals_by_index(
  self,
  viewer: Viewer,
  serial: Text,
  starts: Set<Int>,
  period: Period,
  by: Grouping?,
) -> Totals {
  spec scope = Scope { subject: :receiver(serial), period }
  proved require every start: Int {
    if @logs.row((serial, start)) is not none { starts.has(start) }
  }

  claim result.by == by and @are_all_assigned(viewer, scope, result.counted)

  var totals = Totals.new(by), recent = Recent.new<Calendar>()
  keys = @batch_keys(serial, starts)
  for done, key in keys {
    invariant every it in totals.counted {
      @counts_in(viewer, scope, it) and keys[..done].has(it.sighting.key())
    }

    invariant are_in_order(totals.counted) and @is_recent_calendar(viewer, recent)
    invariant every it in keys[..done] {
      if @is_due(viewer, scope, it) { has_batch(totals.counted, it) }
    }

    if period.begins_after(key.1) or period.ends_before(key.1) { continue }
    calendar = recent.get(key.0, () => @calendar(viewer, key.0))
    heard = @batches.get(key) else panic("the key came from the table's index")
    sighting = @sighting(viewer, calendar, key, heard) else continue
    :assigned(id) = sighting.route else continue
    proof days_between_are_its_own(self, viewer, totals.counted, id, key)
    totals.add(sighting, id, @deployments.get(id) else panic("a route only names deployments"))
  }

  totals
}

spec fn are_in_order(counted: [Counted]) -> Bool {
  every j in 0..counted.size {
    every i in 0..j { counted[i].sighting.key() < counted[j].sighting.key() }
  }
}

// A deployment covers every day between two of its own, so no other has a batch there.
proof fn days_between_are_its_own(
  state: State,
  viewer: Viewer,
  counted: [Counted],
  id: Text,
  key: BatchKey,
) {
  require are_in_order(counted), state.belongs_to(id, key.0, key.1)
  require every it in counted { state.may_count(viewer, it) and it.sighting.key() < key }
  claim is_unbroken(counted, id)
}
