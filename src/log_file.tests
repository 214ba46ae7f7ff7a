// This receiver is an hour ahead at the start, and has gained ten minutes two days later.
const clock = `"start":{"receiver_time":"2027-01-01T01:00:00Z","true_time":"2027-01-01T00:00:00Z"},`
  + `"end":{"receiver_time":"2027-01-03T01:10:00Z","true_time":"2027-01-03T00:00:00Z"}`

fn log_of(pings: [(Str, Str)]) -> Text {
  items =
    pings.map(((code, at)) => json.object().put("code", code).put("receiver_time", at).finish())
  "\{{clock},\"pings\":[{items.join(",")}]}"
}

fn bad_field(body: Str) -> Text? {
  _ = parse(body) catch e {
    return if e.status == 400 { error.field_of(e) } else { none }
  }

  none
}

test "a ping's day is that of its corrected time" {
  file = parse(log_of([("a", "2027-01-02T01:05:00Z"), ("A", "2027-01-02T01:04:59.999Z")]))
  expect file.batches.map(batch => "{batch.code} {batch.day} {batch.readings.size}")
    == ["A 2027-01-01 1", "A 2027-01-02 1"]
}

test "order, case, repeats and time zones make no difference" {
  (noon, one) = ("2027-01-01T12:00:00Z", "2027-01-01T13:00:00Z")
  plain = parse(log_of([("A", noon), ("A", one), ("B", noon)]))
  expect parse(log_of([("b", noon), ("A", one), ("a", "2027-01-01T14:00:00+02:00"), ("A", one)]))
    == plain
  expect parse(log_of([("A", noon), ("B", one), ("B", noon)])).digest != plain.digest
}

test "a ping may be at a comparison, but not outside them" {
  expect bad_field(log_of([("A", "2027-01-01T01:00:00Z"), ("A", "2027-01-03T01:10:00Z")])) is none
  outside =
    each("2027-01-01T00:59:59.999Z", "2027-01-03T01:10:00.001Z", "9999-12-31T23:00:00-10:00")
  expect bad_field(log_of([("A", outside)])) == "pings[0].receiver_time"
}

test "a bad log is refused with the field that's wrong" {
  empty = log_of([])
  expect bad_field(empty) is none
  expect bad_field(empty.replace("2027-01-03T01:10", "2027-01-01T01:00")) == "end"
  expect bad_field(empty.replace("2027-01-03T00", "2027-01-01T00")) == "end"
  expect bad_field(empty.replace("2027-01-03T00:00:00Z", "9999-12-31T23:00:00-10:00"))
    == "end.true_time"
  expect bad_field(log_of([("a b", "2027-01-02T00:00:00Z")])) == "pings[0].code"
  place = `{"place":{"station":"Weir","latitude":91,"longitude":0},`
  expect bad_field(place + empty[1..]) == "place.latitude"
}

type Nudge = Int where -1 <= it <= 1

// The true span is up to about 140 years, and the clock starts up to as far ahead or behind.
test "a log is refused just when its drift is over the limit, whatever its offset" (
  seconds: u32,
  millis: u8,
  lead_seconds: i32,
  is_gaining: Bool,
  beyond_limit: Nudge,
) {
  true_span = 11m + 1s * Int(seconds) + 1ms * Int(millis)
  gap = 10m + 1ms * (true_span.ms() / 1_000 + beyond_limit)
  receiver_span = if is_gaining { true_span + gap } else { true_span - gap }
  began = Moment.epoch() + 1s * Int(lead_seconds)
  sent = SentLog {
    place: none,
    start: SentComparison { receiver_time: began, true_time: Moment.epoch() },
    end: SentComparison {
      receiver_time: began + receiver_span,
      true_time: Moment.epoch() + true_span,
    },
    pings: [],
  }

  if beyond_limit > 0 {
    expect sent.to_file() fails e and e.status == 400 and e.client_code() == "implausible_drift"
  } else {
    expect sent.to_file().drift.end.true_time == true_span.ms()
  }
}

type Hour = Int where 0 <= it <= 50

test "every ping is in one batch, for its code and its corrected day" (pings: List<(Bool, Hour)>) {
  sent = pings.map(((is_a, hour)) => SentPing {
    code: if is_a { "A" } else { "B" },
    receiver_time: Moment.epoch() + 1h * hour,
  })

  // The clock gains two hours in two days, so the true days begin at its hours 0, 25 and 50.
  start = Comparison { reading: Reading(0), true_time: 0 }
  end = Comparison { reading: Reading(50h.ms()), true_time: 48h.ms() }
  var found = List<(Bool, Int)>()
  for batch in sort_into_batches(sent, Drift { start, end }) {
    for reading in batch.readings {
      hour = Int(reading) / 1h.ms()
      expect batch.day.day_number() == hour / 25
      found.push((batch.code == "A", hour))
    }
  }

  expect found.size == Set.of(pings).size
  expect pings.all(((is_a, hour)) => found.has((is_a, hour)))
}

// The digest alone tells a repeat from a log that has other pings, and no proof can see into it.
// Each set is some of six pings, whose codes begin alike, and this tries every pair of sets.
test "logs have the same digest only if they have the same pings" {
  pings = ["A", "A1", "B"].flat_map(code => {
    ["2027-01-02T03:00:00Z", "2027-01-02T03:00:00.001Z"].map(at => (code, at))
  })

  digests = List.filled_by(64, set => {
    var chosen = List<(Str, Str)>()
    for i, ping in pings {
      if ((set >> i) & 1) == 1 { chosen.push(ping) }
    }

    parse(log_of(chosen)).digest
  })

  expect Set.of(digests).size == 64
}
