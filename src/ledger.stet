// Adds up assigned batches for each of a receiver's logs. A ledger remembers what it has counted,
// but only for the proofs.
import json { Json }
import ./drift { Drift, keeps_order, Reading }
import ./log_file { are_of_day }
import ./state { BatchKey }

// A log's assigned detections: how many there are, whose they are, and when the last one was.
pub data Contribution { detections: Int, projects: List<Text>, last_detection: Moment? }
pub Contribution is Json { writes_null = true }

// A batch, with the project that it went to.
pub data Entry { key: BatchKey, readings: List<Reading>, project: Text }

spec fn is_latest(last: Moment?, entries: [Entry], drift: Drift) -> Bool {
  at = last else return entries.is_empty()
  was_heard = any entry in entries {
    any it in entry.readings { drift.covers(it) and drift.correct(it) == at.ms() }
  }

  was_heard and every entry in entries {
    every it in entry.readings { drift.covers(it) and drift.correct(it) <= at.ms() }
  }
}

// Whether every figure comes from these batches, each counted once.
pub spec fn Contribution.is_of(self, entries: [Entry], drift: Drift) -> Bool {
  entries.all_distinct(it => it.key)
    and @detections == entries.sum(it => it.readings.size)
    and (every id: Text { @projects.has(id) == entries.any(it => it.project == id) })
    and @projects.all_distinct(id => id)
    and @projects.is_sorted()
    and is_latest(@last_detection, entries, drift)
}

// A log goes by its true start.
pub type Ledger { accounts: Map<Int, Account> = Map() }

pub spec fn Ledger.entries(self, start: Int) -> [Entry] {
  account = @accounts.get(start) else return []
  account.entries
}

pub spec fn Ledger.has(self, key: BatchKey) -> Bool {
  any it in @entries(key.3) { it.key == key }
}

pub fn Ledger.new() -> Ledger {
  claim every start: Int { result.entries(start).is_empty() }

  Ledger {}
}

// Every caller has to prove that it adds no batch twice.
pub fn Ledger.add(edit self, key: BatchKey, readings: List<Reading>, project: Text) {
  proved require not @has(key)
  claim identical(@entries(key.3), (old self).entries(key.3) + [Entry { key, readings, project }])
  claim every start: Int {
    start == key.3 or identical(@entries(start), (old self).entries(start))
  }

  @accounts.get_or_insert_by(key.3, () => Account {}).add(key, readings, project)
}

pub fn Ledger.contribution(self, start: Int, drift: Drift) -> Contribution {
  claim if @entries(start).all(it => are_of_day(it.readings, drift, it.key.1)) {
    result.is_of(@entries(start), drift)
  }

  account = @accounts.get(start) else Account {}
  Contribution {
    detections: account.detections,
    projects: account.projects.keys().sorted(),
    last_detection: account.last_detection(drift),
  }
}

type Account {
  entries: ProofOnly<List<Entry>> = proof_only([]),
  detections: Int = 0,
  projects: Set<Text> = Set(),
  last: Reading? = none,
}
  claim @entries.all_distinct(it => it.key)
  claim @detections == @entries.sum(it => it.readings.size)
  claim every id: Text { @projects.has(id) == @entries.any(it => it.project == id) }
  claim @last is none or any it in @entries { it.readings.last() == @last }
  claim every it in @entries {
    it.readings.last() is some(own) and @last is some(last) and own <= last
  }

// A batch's readings are in order, and there's at least one.
fn Account.add(edit self, key: BatchKey, readings: List<Reading>, project: Text) {
  proved require every it in @entries { it.key != key }
  claim identical(@entries, old @entries + [Entry { key, readings, project }])

  last = readings[readings.size - 1]
  @detections += readings.size
  @projects.add(project)
  @last = max(@last else last, last)
  @entries = proof_only(@entries + [Entry { key, readings, project }])
}

fn Account.last_detection(self, drift: Drift) -> Moment? {
  claim if @entries.all(it => are_of_day(it.readings, drift, it.key.1)) {
    is_latest(result, @entries, drift)
  }

  last = try @last
  corrected = drift.correct(last)

  // Correcting keeps a log's pings in order, so the last reading has the latest time.
  prove every it: Reading {
    if drift.covers(it) and it <= last { drift.correct(it) <= corrected }
  } by {
    if drift.covers(it) and it <= last { keeps_order(drift, it, last) }
  }

  Moment.from_ms(corrected)
}
