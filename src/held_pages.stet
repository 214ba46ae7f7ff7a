// Lists the detections that go to no track, apart from those that an embargo may cover.
part of state

pub type Reason = unclaimed | contested

// One code's held detections on one day, from one log.
pub data Held {
  code: Text,
  day: Date,
  receiver: Text,
  detections: Int,
  first: Moment,
  last: Moment,
  reason: Reason,
  deployments: List<Text>,
}

pub Held is Json

spec fn Held.is_of(self, sighting: Sighting) -> Bool {
  (@code, @day, @receiver) == (sighting.code, sighting.day, sighting.receiver)
    and @detections == sighting.readings.size
    and sighting.time_at(0) == some(@first.ms())
    and sighting.time_at(sighting.readings.size - 1) == some(@last.ms())
    and match sighting.route {
      :assigned(_) => false
      :unclaimed => @reason == :unclaimed and @deployments.is_empty()
      :contested(ids) => @reason == :contested and @deployments == ids
    }
}

// Whether it describes stored detections that are held, and that no embargo keeps from the viewer.
spec fn State.may_list(self, viewer: Viewer, held: Held) -> Bool {
  any sighting: Sighting { @may_show(viewer, sighting) and held.is_of(sighting) }
}

// A page of what's held for one code, or for all.
pub fn State.held_of_code(self, viewer: Viewer, code: Text?, paging: Paging) -> store.Page<Held> {
  claim every held in result.items { @may_list(viewer, held) }
  claim if code is some(only) {
    every held in result.items { held.code == only }
  }

  rows = if code is some(only) { @batches.all().under(only) } else { @batches.all() }
  @held_page(viewer, rows, paging)
}

// A page of what a deployment covers, and another contests.
pub fn State.held_during(self, viewer: Viewer, id: Str, paging: Paging) -> store.Page<Held> {
  claim succeeds == @shows(id, viewer)
  claim if succeeds {
    every held in result.items { @may_list(viewer, held) and @covers(id, held.code, held.day) }
  }

  rows = @batches_during(@deployment(viewer, id), none)
  @held_page(viewer, rows, paging)
}

fn State.held_page(
  self,
  viewer: Viewer,
  take rows: store.Iter<BatchKey, Heard>,
  paging: Paging,
) -> store.Page<Held> {
  require not rows.has_started
  claim every held in result.items { @may_list(viewer, held) }
  claim every held in result.items {
    any key: BatchKey {
      (old rows).plan.rows.has(key) and key.0 == held.code and key.1 == held.day
    }
  }

  // Each key has its route beside it, so that a page of much-contested ones ends early for its
  // size.
  page = rows.page<(BatchKey, Route)>(paging.cursor, paging.limit, (key, _) => {
    route = try @route(viewer, key.0, key.1)
    if route is :assigned(_) { none } else { (key, route) }
  })

  items = page.items.map(it => @held(viewer, it.0) else panic("the page only has held batches"))
  store.Page { items, next: page.next }
}

fn State.held(self, viewer: Viewer, key: BatchKey) -> Held? {
  claim if result is some(held) {
    @may_list(viewer, held) and held.code == key.0 and held.day == key.1
  }

  sighting = try @sighting(viewer, key, try @batches.get(key))
  deployments: List<Text> = match sighting.route {
    :assigned(_) => return none
    :unclaimed => []
    :contested(ids) => ids
  }

  Held {
    code: sighting.code,
    day: sighting.day,
    receiver: sighting.receiver,
    detections: sighting.readings.size,
    first: sighting.first_time(),
    last: sighting.last_time(),
    reason: if deployments.is_empty() { :unclaimed } else { :contested },
    deployments,
  }
}
