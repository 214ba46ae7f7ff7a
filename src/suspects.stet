// Decides which of a track's detections are suspect. It looks in the store and not at a page, so a
// flag is the same however the detection was asked for.
part of state

// A detection is trusted if its receiver heard the same track within this many milliseconds of it.
const company_ms = 3_600_000

// Whether the sighting's reading at this position has no company in its track.
pub fn State.is_suspect(self, track: Track, sighting: Sighting, at: Size) -> Bool {
  (readings, drift) = (sighting.readings[..], sighting.drift)
  heard = drift.correct(readings[at])
  (earliest, latest) = (heard - company_ms, heard + company_ms)
  if at > 0 and earliest <= drift.correct(readings[at - 1]) { return false }
  if at + 1 < readings.size and drift.correct(readings[at + 1]) <= latest { return false }

  // Any other company is in another log, or across midnight.
  (day, first_day, last_day) = (sighting.day, day_of(earliest), day_of(latest))
  not ((earliest <= drift.start.true_time and @is_heard_since(track, sighting, day, earliest))
    or (first_day < day and @is_heard_since(track, sighting, first_day, earliest))
    or (drift.end.true_time <= latest and @is_heard_by(track, sighting, day, latest))
    or (day < last_day and @is_heard_by(track, sighting, last_day, latest)))
}

fn day_of(ms: Int) -> Date { time.date(Moment.from_ms(ms)) }

// Whether the receiver's last batch on that day that comes before the sighting is in the track, and
// ends at `earliest` or later.
fn State.is_heard_since(self, track: Track, sighting: Sighting, day: Date, earliest: Int) -> Bool {
  if not track.has_to_itself(day) { return false }
  (code, receiver) = (sighting.code, sighting.receiver)
  rows = @batches.all().under((code, day, receiver))
  for row in rows.before((code, sighting.day, receiver, sighting.log_start)).reversed() {
    readings = row.value().readings
    return earliest <= @log((receiver, row.key().3)).drift.correct(readings[readings.size - 1])
  }

  false
}

// Whether the receiver's first batch on that day that comes after the sighting is in the track, and
// begins by `latest`.
fn State.is_heard_by(self, track: Track, sighting: Sighting, day: Date, latest: Int) -> Bool {
  if not track.has_to_itself(day) { return false }
  (code, receiver) = (sighting.code, sighting.receiver)
  rows = @batches.all().under((code, day, receiver))
  for row in rows.after((code, sighting.day, receiver, sighting.log_start)) {
    return @log((receiver, row.key().3)).drift.correct(row.value().readings[0]) <= latest
  }

  false
}

fn Track.has_to_itself(self, day: Date) -> Bool { @calendar.cover(day) is :only(id) and id == @id }
