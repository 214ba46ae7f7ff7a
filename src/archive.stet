// Adds and removes logs. A receiver's logs never overlap in true time. Their receiver times may, so
// a second download with wrong true times can store a ping again.
part of state

const max_bytes_per_uploader = 2 << 30

pub type Added = new | repeat

// Why a log can't be added beside those that its receiver has.
pub type Clash = overlaps | same_readings | shares_a_ping | may_repeat_anothers

// Whether the receiver has a log from this uploader, with this file's comparisons, place and
// digest.
spec fn State.has_log(self, uploader: Uploader, serial: Str, file: LogFile) -> Bool {
  @logs.row((serial, file.drift.start.true_time)) is some(log)
    and log.sent_by() == uploader
    and log.drift == file.drift
    and log.place == file.place
    and log.digest == file.digest
}

// Whether the stored pings are those of `was`, and these batches under that log.
spec fn State.has_gained(self, was: State, log: LogKey, batches: [Batch]) -> Bool {
  none_lost = every batch in batches {
    @batches.row((batch.code, batch.day, log.0, log.1))?.readings == some(batch.readings)
  }

  none_lost and every key: BatchKey {
    @batches.row(key) == was.batches.row(key)
      or (was.batches.row(key) is none
        and batches.any(batch => key == (batch.code, batch.day, log.0, log.1)))
  }
}

// Whether none of the receiver's logs touches this span, or has both of its receiver times.
spec fn State.has_room_for(self, serial: Str, drift: Drift) -> Bool {
  every key: LogKey {
    if key.0 == serial and @logs.row(key)?.drift is some(other) {
      (other.end.true_time < drift.start.true_time or drift.end.true_time < other.start.true_time)
        and (other.start.reading != drift.start.reading or other.end.reading != drift.end.reading)
    }
  }
}

// Whether one of the receiver's logs that has another start shares more than an instant of this
// span.
spec fn State.has_overlap(self, serial: Str, drift: Drift) -> Bool {
  any key: LogKey {
    key.0 == serial
      and key.1 != drift.start.true_time
      and @logs.row(key)?.drift is some(other)
      and max(other.start.true_time, drift.start.true_time)
        < min(other.end.true_time, drift.end.true_time)
  }
}

pub fn State.add_log(
  edit self,
  uploader: Uploader,
  serial: Str,
  file: LogFile,
  now: Moment,
) -> Added {
  spec key = (serial, file.drift.start.true_time)
  spec is_future = file.drift.end.true_time - now.ms() > 86_400_000

  claim if is_future { fails }

  // Once a log has been accepted, sending it again changes nothing.
  claim if succeeds { @has_log(uploader, serial, file) }
  claim if fails or (old @logs).row(key) is not none { identical(self, old self) }

  // Only the same log is called a repeat. Any other with that start is refused.
  claim (succeeds and result == :repeat)
    == (not is_future and (old self).has_log(uploader, serial, file))
  claim if succeeds and result == :new { (old @logs).row(key) is none }

  // A new log is stored with all of its pings, and no other log gains or loses any.
  claim if succeeds and result == :new {
    @logs.differs_only_at(old @logs, key) and @has_gained(old self, key, file.batches)
  }

  // A log that's clear of the others and isn't from the future is only refused for its quota.
  claim if (old self).is_valid()
      and not is_future
      and (old self).has_room_for(serial, file.drift)
      and (old self).is_within_quota(uploader, estimate_bytes(file)) {
    succeeds and result == :new
  }

  claim if (old self).is_valid() { @is_valid() }

  if Moment.from_ms(file.drift.end.true_time) > now + 24h {
    fail error.bad_request(
      "The log ends more than 24 hours from now. Is a true time mistyped?",
      code: "future_log",
    )
  }

  start = file.drift.start.true_time
  if @logs.get((serial, start)) is some(log) {
    // Comparing them would let whoever took over the receiver or the account test a guess at an
    // embargoed ping.
    if log.sent_by() != uploader { fail clash_error(:may_repeat_anothers) }
    if log.drift == file.drift and log.place == file.place and log.digest == file.digest {
      return :repeat
    }

    fail clash_error(:overlaps)
  }

  if @clash(uploader, serial, file) is some(clash) { fail clash_error(clash) }
  bytes = estimate_bytes(file)
  if not @is_within_quota(uploader, bytes) {
    fail error.conflict("You've stored too many pings.", code: "over_quota")
  }

  @logs.insert((serial, start), Log {
    uploader: uploader.0,
    uploader_resets: uploader.1,
    place: file.place,
    drift: file.drift,
    digest: file.digest,
    bytes,
  })

  for batch in file.batches {
    @batches.insert((batch.code, batch.day, serial, start), Heard { readings: batch.readings })
  }

  :new
}

pub fn State.remove_log(edit self, serial: Str, start: Int) {
  // It removes that log and all of its pings, and no others.
  claim succeeds == ((old @logs).row((serial, start)) is not none)
  claim @logs.row((serial, start)) is none and @logs.differs_only_at(old @logs, (serial, start))
  claim every key: BatchKey {
    @batches.row(key)
      == if succeeds and key.2 == serial and key.3 == start {
        none
      } else {
        (old @batches).row(key)
      }
  }

  claim if (old self).is_valid() { @is_valid() }

  if not @logs.has((serial, start)) { fail error.not_found() }
  @logs.remove((serial, start))
  keys = @batches.all_with_key(it => it.log, (serial, start)).keys()

  for done, key in keys {
    invariant every it: BatchKey {
      @batches.row(it) == if keys[..done].has(it) { none } else { (old @batches).row(it) }
    }

    @batches.remove(key)
  }
}

fn State.is_within_quota(self, uploader: Uploader, more_bytes: Size) -> Bool {
  @logs.sum_by(it => it.uploader, uploader) + more_bytes <= max_bytes_per_uploader
}

fn estimate_bytes(file: LogFile) -> Size {
  500 + file.batches.sum(batch => 500 + 8 * batch.readings.size)
}

fn clash_error(clash: Clash) -> error.Error {
  match clash {
    :overlaps =>
      error.conflict("The receiver has a different log for part of that time.", code: "overlaps")
    :same_readings =>
      error.conflict("The receiver has that log, with other true times.", code: "overlaps")
    :shares_a_ping => error.conflict(
      "The log before or after has a ping that's also in this one.",
      code: "overlaps",
    )
    :may_repeat_anothers => error.conflict(
      "A log from before a transfer or a token's reset may have some of those pings.",
      code: "overlaps",
    )
  }
}

fn State.clash(self, uploader: Uploader, serial: Str, file: LogFile) -> Clash? {
  claim if @logs_are_apart() and @has_room_for(serial, file.drift) { result is none }
  claim if @logs_are_apart() and result is none { not @has_overlap(serial, file.drift) }

  Drift { start, end } = file.drift
  if @overlaps_another(serial, file.drift) { return :overlaps }
  prove every key: LogKey {
    if @logs.rows_with(it => it.readings, (serial, start.reading, end.reading)).has(key) {
      key.0 == serial
        and @logs.row(key) is some(log)
        and log.drift.start.reading == start.reading
        and log.drift.end.reading == end.reading
    }
  }

  spec same = @logs.rows_with(it => it.readings, (serial, start.reading, end.reading))
  prove if same.size() > 0 { same.has(same.keys()[0]) }
  if @logs.count_by(it => it.readings, (serial, start.reading, end.reading)) > 0 {
    return :same_readings
  }

  // One log may begin at the instant that another ends, and both may list a ping from that instant.
  for key in @neighbors(serial, start.true_time) {
    log = @log(key)
    other = log.drift
    for instant in [start.true_time, end.true_time] {
      if instant != other.start.true_time and instant != other.end.true_time { continue }
      day = time.date(Moment.from_ms(instant))
      for batch in file.batches {
        if batch.day != day or not has_ping_at(instant, file.drift, batch.readings) { continue }

        // Only a log's uploader may learn what it heard.
        if log.sent_by() != uploader { return :may_repeat_anothers }
        if @batches.get((batch.code, day, serial, other.start.true_time)) is some(heard)
            and has_ping_at(instant, other, heard.readings) {
          return :shares_a_ping
        }
      }
    }
  }

  none
}

fn has_ping_at(instant: Millis, drift: Drift, readings: [Reading]) -> Bool {
  readings.any(reading => drift.correct(reading) == instant)
}

fn State.overlaps_another(self, serial: Str, drift: Drift) -> Bool {
  // Looking at two logs is as good as looking at them all.
  claim if @logs_are_apart() { result == @has_overlap(serial, drift) }

  @neighbors(serial, drift.start.true_time).any(key => {
    other = @log(key).drift
    other.start.true_time < drift.end.true_time and drift.start.true_time < other.end.true_time
  })
}

// The receiver's logs that start just before and just after this time.
fn State.neighbors(self, serial: Str, start: Int) -> List<LogKey> {
  claim every key in result {
    key.0 == serial and key.1 != start and @logs.row(key) is not none
  }

  claim every key: LogKey {
    if key.0 == serial and key.1 != start and @logs.row(key) is not none {
      any near in result { key.1 <= near.1 < start or start < near.1 <= key.1 }
    }
  }

  earlier = @logs.all().under(serial).before((serial, start)).reversed().limit(1).keys()
  later = @logs.all().under(serial).after((serial, start)).limit(1).keys()
  prove every at: Int {
    if at < start and @logs.row((serial, at)) is not none {
      earlier.size == 1 and at <= earlier[0].1 < start
    }
  }

  prove every at: Int {
    if at > start and @logs.row((serial, at)) is not none {
      later.size == 1 and start < later[0].1 <= at
    }
  }

  prove if earlier.size == 1 { (earlier + later)[0] == earlier[0] }
  prove if later.size == 1 { (earlier + later)[earlier.size] == later[0] }
  earlier + later
}

fn State.log(self, key: LogKey) -> Log {
  @logs.get(key) else panic("the key came from a log or from its pings, which are removed with it")
}
