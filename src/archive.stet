// Adds and removes logs. A receiver's logs never overlap, so no ping is stored twice.
part of state

const max_bytes_per_uploader = 2 << 30

pub type Added = new | repeat

// Why a log can't be added beside those that its receiver has.
pub type Clash = overlaps | same_readings | shares_a_ping

pub fn State.add_log(edit self, uploader: Str, serial: Str, file: LogFile) -> Added {
  // Once a log has been accepted, sending it again changes nothing.
  claim if succeeds { @logs.row((serial, file.drift.start.true_time)) is not none }
  claim if (old @logs).row((serial, file.drift.start.true_time)) is not none {
    identical(self, old self)
  }

  start = file.drift.start.true_time
  if @logs.get((serial, start)) is some(log) {
    if log.drift == file.drift and log.place == file.place and log.digest == file.digest {
      return :repeat
    }

    fail clash_error(:overlaps)
  }

  if @clash(serial, file) is some(clash) { fail clash_error(clash) }
  bytes = estimate_bytes(file)
  if @logs.sum_by(it => it.uploader, uploader) + bytes > max_bytes_per_uploader {
    fail error.conflict("You've stored too many pings.", code: "over_quota")
  }

  @logs.insert((serial, start), Log {
    uploader,
    place: file.place,
    drift: file.drift,
    digest: file.digest,
    bytes,
  })

  for batch in file.batches {
    @batches.insert((batch.code, batch.day, serial, start), Heard { readings: batch.readings })
  }

  :new
}

pub fn State.remove_log(edit self, serial: Str, start: Int) {
  if not @logs.has((serial, start)) { fail error.not_found() }
  @logs.remove((serial, start))
  for key in @batches.all_with_key(it => it.log, (serial, start)).keys() { @batches.remove(key) }
}

fn estimate_bytes(file: LogFile) -> Size {
  500 + file.batches.sum(batch => 500 + 8 * batch.readings.size)
}

fn clash_error(clash: Clash) -> error.Error {
  match clash {
    :overlaps =>
      error.conflict("The receiver has a different log for part of that time.", code: "overlaps")
    :same_readings =>
      error.conflict("The receiver has that log, with other true times.", code: "overlaps")
    :shares_a_ping => error.conflict(
      "The log before or after has a ping that's also in this one.",
      code: "overlaps",
    )
  }
}

fn State.clash(self, serial: Str, file: LogFile) -> Clash? {
  Drift { start, end } = file.drift
  if @overlaps_another(serial, file.drift) { return :overlaps }
  if @logs.count_by(it => it.readings, (serial, start.reading, end.reading)) > 0 {
    return :same_readings
  }

  // One log may begin at the instant that another ends, and both may list a ping from that instant.
  for other in @neighbors(serial, start.true_time) {
    for instant in [start.true_time, end.true_time] {
      if instant != other.start.true_time and instant != other.end.true_time { continue }
      day = time.date(Moment.from_ms(instant))
      for batch in file.batches {
        if batch.day == day
            and @batches.get((batch.code, day, serial, other.start.true_time)) is some(heard)
            and has_ping_at(instant, other, heard.readings)
            and has_ping_at(instant, file.drift, batch.readings) {
          return :shares_a_ping
        }
      }
    }
  }

  none
}

fn has_ping_at(instant: Millis, drift: Drift, readings: [Reading]) -> Bool {
  readings.any(reading => drift.correct(reading) == instant)
}

fn State.overlaps_another(self, serial: Str, drift: Drift) -> Bool {
  @neighbors(serial, drift.start.true_time).any(other => {
    other.start.true_time < drift.end.true_time and drift.start.true_time < other.end.true_time
  })
}

// The spans of the receiver's logs that start just before and just after this time.
fn State.neighbors(self, serial: Str, start: Int) -> List<Drift> {
  earlier = @logs.all().under(serial).before((serial, start)).reversed().limit(1).values()
  later = @logs.all().under(serial).after((serial, start)).limit(1).values()
  (earlier + later).map(log => log.drift)
}
