// Reads an uploaded log, and sorts its pings into batches by code and corrected day. Deployments
// cover whole days, so all of a batch's pings go to the same place.
import error
import json { Json }
import sha256
import time { Date }
import ./drift { Comparison, Drift, Millis, Reading }
import ./names { Code, Name }

// Each batch is a row, and a log is saved in one change, which other writers wait for.
pub const max_batches = 50_000

pub type Latitude = F64 where -90.0 <= it <= 90.0
pub type Longitude = F64 where -180.0 <= it <= 180.0

// Where the receiver was. It belongs to the log, since receivers are moved.
pub data Place { station: Name, latitude: Latitude, longitude: Longitude }
pub Place is Json

pub data SentComparison { receiver_time: Moment, true_time: Moment }
pub SentComparison is Json

data SentPing is Json { code: Code, receiver_time: Moment }

data SentLog is Json {
  place: Place?,
  start: SentComparison,
  end: SentComparison,
  pings: List<SentPing>,
}

// The readings at which one code was heard on one day, in order and without repeats.
pub data Batch { code: Text, day: Date, readings: List<Reading> }

// `digest` stands for the pings, whatever their order, spelling or repeats in the upload.
pub data LogFile { place: Place?, drift: Drift, batches: List<Batch>, digest: [u8; 32] }

pub fn parse(body: [u8]) -> LogFile {
  sent = json.decode_strict<SentLog>(body) catch e { fail invalid(e.path, e.reason_as_sentence()) }
  (start, end) = (comparison(sent.start, "start"), comparison(sent.end, "end"))
  if start.reading >= end.reading or start.true_time >= end.true_time {
    fail invalid("end", "must be after start by both clocks")
  }

  drift = Drift { start, end }
  batches = sort_into_batches(sent.pings, drift)
  LogFile { place: sent.place, drift, batches, digest: digest_of(batches) }
}

fn invalid(field: Str, take why: error.Sentence) -> error.Error {
  error.with_field(error.bad_request(why), field)
}

fn comparison(sent: SentComparison, field: Str) -> Comparison {
  reading = Reading.of(sent.receiver_time.ms())
    else fail invalid("{field}.receiver_time", "must be in the years 0 to 9999")
  true_time = Millis.of(sent.true_time.ms())
    else fail invalid("{field}.true_time", "must be in the years 0 to 9999")
  Comparison { reading, true_time }
}

fn covered_reading(drift: Drift, receiver_time: Moment) -> Reading? {
  reading = try Reading.of(receiver_time.ms())
  if drift.covers(reading) { reading } else { none }
}

spec fn is_on_day(drift: Drift, reading: Reading, day: Date) -> Bool {
  drift.covers(reading) and time.date(Moment.from_ms(drift.correct(reading))) == day
}

fn sort_into_batches(pings: [SentPing], drift: Drift) -> List<Batch> {
  // A ping is filed under the day of its corrected time, which is what it's routed by.
  claim if succeeds {
    every batch in result {
      every reading in batch.readings { is_on_day(drift, reading, batch.day) }
    }
  }

  var heard = Map<(Text, Date), List<Reading>>()
  for index, ping in pings {
    invariant every key, readings in heard {
      every it in readings { is_on_day(drift, it, key.1) }
    }

    reading = covered_reading(drift, ping.receiver_time)
      else fail invalid("pings[{index}].receiver_time", "must be between the two clock comparisons")
    day = time.date(Moment.from_ms(drift.correct(reading)))
    heard.get_or_insert((names.normalize(ping.code), day), []).push(reading)
    if heard.size > max_batches {
      fail error.new(413, "That log has too many codes and days.", code: "log_too_large")
    }
  }

  var batches = List<Batch>()
  for (code, day), readings in heard {
    invariant every batch in batches {
      every it in batch.readings { is_on_day(drift, it, batch.day) }
    }

    var in_order = readings.sorted()
    in_order.dedup()
    batches.push(Batch { code, day, readings: in_order })
  }

  batches.sort_by(batch => (batch.code[..], batch.day))
  batches
}

fn digest_of(batches: [Batch]) -> [u8; 32] {
  var hash = sha256.Sha256.new()
  for batch in batches {
    hash.add("{batch.code} {batch.readings.size} ")
    for reading in batch.readings { hash.add(u64.wrap(Int(reading)).be_bytes()) }
  }

  hash.digest()
}
