// Reads an uploaded log, and sorts its pings into batches by code and corrected day. Deployments
// cover whole days, so all of a batch's pings go to the same place.
import error
import json { Json }
import sha256
import time { Date }
import ./drift { Comparison, Drift, Millis, Reading }
import ./names { Code, Name }

// Each batch is a row, and a log is saved in one change, which other writers wait for.
pub const max_batches = 50_000

pub type Latitude = F64 where -90.0 <= it <= 90.0
pub type Longitude = F64 where -180.0 <= it <= 180.0

// Where the receiver was. It belongs to the log, since receivers are moved.
pub data Place { station: Name, latitude: Latitude, longitude: Longitude }
pub Place is Json

pub data SentComparison { receiver_time: Moment, true_time: Moment }
pub SentComparison is Json

data SentPing is Json { code: Code, receiver_time: Moment }

data SentLog is Json {
  place: Place?,
  start: SentComparison,
  end: SentComparison,
  pings: List<SentPing>,
}

// The readings at which one code was heard on one day, in order and without repeats.
pub data Batch { code: Text, day: Date, readings: List<Reading> }

// `digest` stands for the pings, whatever their order, spelling or repeats in the upload.
pub type LogFile {
  pub readonly place: Place?,
  pub readonly drift: Drift,
  pub readonly batches: List<Batch>,
  pub readonly digest: [u8; 32],
}
  claim @drift.is_plausible()
  claim are_apart(@batches)
  claim every batch in @batches { are_of_day(batch.readings, @drift, batch.day) }
  claim @digest == digest_of(@batches)

pub fn parse(body: [u8]) -> LogFile {
  sent = json.decode_strict<SentLog>(body) catch e { fail invalid(e.path, e.reason_as_sentence()) }
  sent.to_file()
}

fn SentLog.to_file(self) -> LogFile {
  // The file has the place, the comparisons and the pings that were sent.
  claim if succeeds {
    identical(result.place, @place)
      and @start.is_read_as(result.drift.start)
      and @end.is_read_as(result.drift.end)
      and have_just(result.batches, @pings)
  }

  (start, end) = (comparison(@start, "start"), comparison(@end, "end"))
  if start.reading >= end.reading or start.true_time >= end.true_time {
    fail invalid("end", "must be after start by both clocks")
  }

  drift = Drift { start, end }
  if not drift.is_plausible() {
    fail error.bad_request(
      "The two clocks' spans differ by more than a clock can drift. Is a time mistyped?",
      code: "implausible_drift",
    )
  }

  batches = sort_into_batches(@pings, drift)
  LogFile { place: @place, drift, batches, digest: digest_of(batches) }
}

fn invalid(field: Str, take why: error.Sentence) -> error.Error {
  error.with_field(error.bad_request(why), field)
}

fn comparison(sent: SentComparison, field: Str) -> Comparison {
  reading = Reading.of(sent.receiver_time.ms())
    else fail invalid("{field}.receiver_time", "must be in the years 0 to 9999")
  true_time = Millis.of(sent.true_time.ms())
    else fail invalid("{field}.true_time", "must be in the years 0 to 9999")
  Comparison { reading, true_time }
}

fn covered_reading(drift: Drift, receiver_time: Moment) -> Reading? {
  reading = try Reading.of(receiver_time.ms())
  if drift.covers(reading) { reading } else { none }
}

// The claims' own wording of "this is a ping of that code at that reading".
spec fn SentPing.is_of(self, code: Str, reading: Reading) -> Bool {
  @code.upper_ascii() == code and @receiver_time.ms() == Int(reading)
}

spec fn SentComparison.is_read_as(self, comparison: Comparison) -> Bool {
  @receiver_time.ms() == Int(comparison.reading) and @true_time.ms() == comparison.true_time
}

// Whether the batches have each of these pings, under its own code, and no others.
spec fn have_just(batches: [Batch], pings: [SentPing]) -> Bool {
  none_lost = every ping in pings {
    any batch in batches {
      any it in batch.readings { ping.is_of(batch.code, it) }
    }
  }

  none_lost and every batch in batches {
    every it in batch.readings {
      any ping in pings { ping.is_of(batch.code, it) }
    }
  }
}

// Whether there are some readings, in order and without repeats, and all on that corrected day.
pub spec fn are_of_day(readings: [Reading], drift: Drift, day: Date) -> Bool {
  readings.size > 0 and is_rising(readings) and every it in readings { is_on_day(drift, it, day) }
}

spec fn is_on_day(drift: Drift, reading: Reading, day: Date) -> Bool {
  drift.covers(reading) and time.date(Moment.from_ms(drift.correct(reading))) == day
}

spec fn is_rising(readings: [Reading]) -> Bool {
  every j in 0..readings.size {
    every i in 0..j { readings[i] < readings[j] }
  }
}

// Whether no two batches have the same code and day.
spec fn are_apart(batches: [Batch]) -> Bool {
  every j in 0..batches.size {
    every i in 0..j {
      batches[i].code != batches[j].code or batches[i].day != batches[j].day
    }
  }
}

// Whether the pings are between the comparisons, and too few to reach the limit in NOTES.md.
spec fn are_acceptable(pings: [SentPing], drift: Drift) -> Bool {
  pings.size <= 50_000 and every ping in pings {
    Int(drift.start.reading) <= ping.receiver_time.ms() <= Int(drift.end.reading)
  }
}

fn sort_into_batches(pings: [SentPing], drift: Drift) -> List<Batch> {
  // No ping is lost, made up or filed under another code.
  claim if succeeds { have_just(result, pings) }

  // A ping is filed just once, under the day of its corrected time, which is what it's routed by.
  claim if succeeds {
    are_apart(result) and every batch in result { are_of_day(batch.readings, drift, batch.day) }
  }

  claim if are_acceptable(pings, drift) { succeeds }

  heard = group(pings, drift)
  var batches = List<Batch>()
  for (code, day), readings in heard {
    invariant are_apart(batches)
    invariant every batch in batches {
      are_of_day(batch.readings, drift, batch.day)
        and not _rest.has((batch.code, batch.day))
        and heard.get((batch.code, batch.day)) is some(all)
        and every it in batch.readings { all.has(it) }
    }

    invariant every key, all in heard {
      _rest.has(key) or any batch in batches {
        batch.code == key.0 and every it in all { batch.readings.has(it) }
      }
    }

    batches.push(Batch { code, day, readings: in_order(readings) })
  }

  batches.sort_by(batch => (batch.code[..], batch.day))
  batches
}

type Groups = Map<(Text, Date), List<Reading>>

// Whether the groups have just these pings, each under its own code and corrected day.
spec fn are_grouped(pings: [SentPing], drift: Drift, heard: Groups) -> Bool {
  none_lost = every ping in pings {
    any key, readings in heard {
      any it in readings { ping.is_of(key.0, it) }
    }
  }

  none_lost and every key, readings in heard {
    readings.size > 0 and every it in readings {
      is_on_day(drift, it, key.1) and any ping in pings { ping.is_of(key.0, it) }
    }
  }
}

fn group(pings: [SentPing], drift: Drift) -> Groups {
  claim if succeeds { are_grouped(pings, drift, result) }
  claim if are_acceptable(pings, drift) { succeeds }

  var heard = Groups()
  for index, ping in pings {
    invariant are_grouped(pings[..index], drift, heard) and heard.size <= index

    reading = covered_reading(drift, ping.receiver_time)
      else fail invalid("pings[{index}].receiver_time", "must be between the two clock comparisons")
    day = time.date(Moment.from_ms(drift.correct(reading)))
    heard.get_or_insert((names.normalize(ping.code), day), []).push(reading)
    if heard.size > max_batches {
      fail error.new(413, "That log has too many codes and days.", code: "log_too_large")
    }
  }

  heard
}

fn in_order(readings: [Reading]) -> List<Reading> {
  claim is_rising(result)
  claim every it in result { readings.has(it) }
  claim every it in readings { result.has(it) }

  var sorted = readings.sorted()
  sorted.dedup()
  sorted
}

fn digest_of(batches: [Batch]) -> [u8; 32] {
  var hash = sha256.Sha256.new()
  for batch in batches {
    hash.add("{batch.code} {batch.readings.size} ")
    for reading in batch.readings { hash.add(u64.wrap(Int(reading)).be_bytes()) }
  }

  hash.digest()
}
