// Lists the detections that go to no track, apart from those that an embargo may cover.
part of state

pub type Reason = unclaimed | contested

// One code's held detections on one day, from one log.
pub data Held {
  code: Text,
  day: Date,
  receiver: Text,
  detections: Int,
  first: Moment,
  last: Moment,
  reason: Reason,
  deployments: List<Text>,
}

pub Held is Json

spec fn Held.is_of(self, sighting: Sighting) -> Bool {
  (@code, @day, @receiver) == (sighting.code, sighting.day, sighting.receiver)
    and @detections == sighting.readings.size
    and sighting.time_at(0) == some(@first.ms())
    and sighting.time_at(sighting.readings.size - 1) == some(@last.ms())
    and match sighting.route {
      :assigned(_) => false
      :unclaimed => @reason == :unclaimed
      :contested => @reason == :contested
    }
}

// Whether it describes stored detections that are held, and that no embargo keeps from the viewer.
spec fn State.may_list(self, viewer: Viewer, held: Held) -> Bool {
  held.deployments.all_distinct(id => id)
    and (every id: Text { held.deployments.has(id) == @covers(id, held.code, held.day) })
    and any sighting: Sighting { @may_show(viewer, sighting) and held.is_of(sighting) }
}

// The calendars that one request has made so far, by code.
type Calendars = Map<Text, Calendar>

spec fn State.are_calendars(self, viewer: Viewer, calendars: Calendars) -> Bool {
  every code: Text {
    if calendars.get(code) is some(calendar) { @is_calendar(viewer, code, calendar) }
  }
}

fn State.add_calendar(self, viewer: Viewer, code: Str, edit calendars: Calendars) {
  proved require @are_calendars(viewer, calendars)
  claim @are_calendars(viewer, calendars) and calendars.has(code)

  if not calendars.has(code) { calendars.put(code, @calendar(viewer, code)) }
}

// A page of what's held for one code, or for all.
pub fn State.held_of_code(self, viewer: Viewer, code: Text?, paging: Paging) -> store.Page<Held> {
  claim every held in result.items { @may_list(viewer, held) }
  claim if code is some(only) {
    every held in result.items { held.code == only }
  }

  var calendars = Calendars()
  if code is some(only) {
    @add_calendar(viewer, only, edit calendars)
    return @held_page(viewer, edit calendars, @batches.all().under(only), paging)
  }

  for row in @deployments.all() { @add_calendar(viewer, row.value().code, edit calendars) }

  @held_page(viewer, edit calendars, @batches.all(), paging)
}

// A page of what a deployment covers, and another contests.
pub fn State.held_during(self, viewer: Viewer, id: Str, paging: Paging) -> store.Page<Held> {
  claim succeeds == @shows(id, viewer)
  claim if succeeds {
    every held in result.items { @may_list(viewer, held) and @covers(id, held.code, held.day) }
  }

  deployment = @deployment(viewer, id)
  var calendars = Calendars()
  @add_calendar(viewer, deployment.code, edit calendars)
  @held_page(viewer, edit calendars, @batches_during(deployment, none), paging)
}

// `calendars` has to have each of the rows' codes that has any deployments. They're made beforehand
// since the store's claim about a page only covers a closure that edits nothing.
fn State.held_page(
  self,
  viewer: Viewer,
  edit calendars: Calendars,
  take rows: store.Iter<BatchKey, Heard>,
  paging: Paging,
) -> store.Page<Held> {
  require not rows.has_started
  proved require @are_calendars(viewer, calendars)
  claim every held in result.items { @may_list(viewer, held) }
  claim every held in result.items {
    any key: BatchKey {
      (old rows).plan.rows.has(key) and key.0 == held.code and key.1 == held.day
    }
  }

  // Each key has its claimants beside it, so that a page of much-contested ones ends early for its
  // size.
  page = rows.page<(BatchKey, List<Text>)>(paging.cursor, paging.limit, (key, _) => {
    (key, try claimants_if_held(viewer, calendars, key))
  })

  var items = List<Held>()
  for (key, _) in page.items {
    @add_calendar(viewer, key.0, edit calendars)
    items.push(@held(viewer, calendars[key.0], key) else panic("the page only has held batches"))
  }

  store.Page { items, next: page.next }
}

fn claimants_if_held(viewer: Viewer, calendars: Calendars, key: BatchKey) -> List<Text>? {
  match calendars.get(key.0)?.cover(key.1) else :nobody {
    :hidden | :only(_) => none
    :nobody => if viewer.is_admin { [] } else { none }
    :several => calendars[key.0].claimants(key.1)
  }
}

fn State.held(self, viewer: Viewer, calendar: Calendar, key: BatchKey) -> Held? {
  proved require @is_calendar(viewer, key.0, calendar)
  claim if result is some(held) {
    @may_list(viewer, held) and held.code == key.0 and held.day == key.1
  }

  sighting = try @sighting(viewer, calendar, key, try @batches.get(key))
  reason: Reason = match sighting.route {
    :assigned(_) => return none
    :unclaimed => :unclaimed
    :contested => :contested
  }

  Held {
    code: sighting.code,
    day: sighting.day,
    receiver: sighting.receiver,
    detections: sighting.readings.size,
    first: sighting.first_time(),
    last: sighting.last_time(),
    reason,
    deployments: calendar.claimants(sighting.day),
  }
}
