// Finds the stored batches for a track, a summary or a list. A scan goes by code and day, and a
// lookup by log. Nothing here knows of embargoes, so its callers route each batch before they show
// it.
part of state

// Batches are stored by code, so a log's are scattered. Looking up one of them, or a code's first,
// takes about ten times as long as passing one in a scan.
fn State.is_scan_quicker(self, serial: Text, starts: [Int]) -> Bool {
  @deployments.size() + @batches.size() / 10 < @count_batches(serial, starts)
}

fn State.count_batches(self, serial: Text, starts: [Int]) -> Int {
  starts.sum(start => @batches.count_by(it => it.log, (serial, start)))
}

// The codes that a scan has to pass. Any other code's batches are unclaimed.
fn State.deployed_codes(self) -> Set<Text> {
  claim every id: Text {
    if @deployments.row(id) is some(it) { result.has(it.code) }
  }

  var codes = Set<Text>()
  for row in @deployments.all() {
    invariant every id: Text {
      if @deployments.row(id) is some(it) { _rest.rows_left().has(id) or codes.has(it.code) }
    }

    codes.add(row.value().code)
  }

  codes
}

// The codes of one project's deployments.
fn State.codes_of(self, project: Text) -> Set<Text> {
  claim succeeds == (@projects.row(project) is not none)
  claim if succeeds {
    every id: Text {
      if @deployments.row(id) is some(it) and it.project == project { result.has(it.code) }
    }
  }

  if not @projects.has(project) { fail error.not_found() }
  var codes = Set<Text>()
  for row in @deployments.all_with_key(it => it.project, project) {
    invariant every id: Text {
      if @deployments.row(id) is some(it) and it.project == project {
        _rest.rows_left().has(id) or codes.has(it.code)
      }
    }

    codes.add(row.value().code)
  }

  codes
}

// The keys of those logs' batches, by code and then day.
fn State.batch_keys(self, serial: Text, starts: Set<Int>) -> List<BatchKey> {
  claim result.all_distinct(key => key) and result.is_sorted()
  claim every key: BatchKey {
    result.has(key) == (@batches.row(key) is not none and key.2 == serial and starts.has(key.3))
  }

  var keys = List<BatchKey>()
  for start in starts {
    invariant keys.all_distinct(key => key)
    invariant every key: BatchKey {
      keys.has(key)
        == (@batches.row(key) is not none
          and key.2 == serial
          and starts.has(key.3)
          and not _rest.has(key.3))
    }

    keys.append(@batches.all_with_key(it => it.log, (serial, start)).keys())
  }

  keys.sort()
  keys
}

fn day_prefix(code: Str, day: Date) -> store.Prefix<BatchKey> { (code, day) }

spec fn date_prefix(day: Date) -> store.Prefix<Date> { day }

// The store keeps a code's batches in the order of their days.
proof fn batches_go_by_day(key: BatchKey, day: Date) {
  require key.0.size <= Size.max_items(),
    key.2.size <= Size.max_items(),
    Int.min_value() <= key.3 <= Int.max_value()
  claim day_prefix(key.0, day).follows(key) == (key.1 < day)
  claim day_prefix(key.0, day).covers(key) == (key.1 == day)

  prove date_prefix(day).follows(key.1) == (key.1 < day)
}

// The batches that the deployment covers, from `since` through `until`.
fn State.batches_during(
  self,
  deployment: Deployment,
  since: Date?,
  until: Date? = none,
) -> store.Iter<BatchKey, Heard> {
  from self

  claim not result.has_started and result.plan.is_exact and not result.plan.is_limited
  claim identical(result.rows_left(), result.plan.rows)
  claim every key: BatchKey {
    result.plan.rows.get(key)
      == if key.0 == deployment.code
          and deployment.is_active(key.1)
          and (since else key.1) <= key.1 <= (until else key.1) {
            @batches.row(key)
          } else {
            none
          }
  }

  first_day = if since is some(day) and day > deployment.first_day {
    day
  } else {
    deployment.first_day
  }

  rows = @batches.all().under(deployment.code).from(day_prefix(deployment.code, first_day))
  prove every key: BatchKey {
    rows.plan.rows.get(key)
      == if key.0 == deployment.code and first_day <= key.1 { @batches.row(key) } else { none }
  } by {
    batches_go_by_day(key, first_day)
  }

  either = (deployment.last_day else until) else return rows
  last = min(either, until else either)
  prove every key: BatchKey {
    if key.0 == deployment.code {
      (day_prefix(deployment.code, last).follows(key)
          or day_prefix(deployment.code, last).covers(key))
        == (key.1 <= last)
    }
  } by {
    batches_go_by_day(key, last)
  }

  rows.through(day_prefix(deployment.code, last))
}
