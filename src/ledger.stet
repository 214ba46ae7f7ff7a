// Adds up assigned batches for each of a receiver's logs.
import json { Json }
import ./drift { Drift, Reading }

// A log's assigned detections: how many there are, whose they are, and when the last one was.
pub data Contribution { detections: Int, projects: List<Text>, last_detection: Moment? }
pub Contribution is Json { writes_null = true }

// A log goes by its true start.
pub type Ledger { accounts: Map<Int, Account> = Map() }

// Correcting keeps a log's pings in order, so only its last reading has to be corrected.
type Account { detections: Int = 0, projects: Set<Text> = Set(), last: Reading? = none }

pub fn Ledger.new() -> Ledger { Ledger {} }

// A batch's readings are in order, and there's at least one.
pub fn Ledger.add(edit self, start: Int, readings: [Reading], project: Text) {
  edit account = @accounts.get_or_insert_by(start, () => Account {})
  last = readings[readings.size - 1]
  account.detections += readings.size
  account.projects.add(project)
  account.last = max(account.last else last, last)
}

pub fn Ledger.contribution(self, start: Int, drift: Drift) -> Contribution {
  account = @accounts.get(start) else Account {}
  Contribution {
    detections: account.detections,
    projects: account.projects.keys().sorted(),
    last_detection: account.last.map(reading => Moment.from_ms(drift.correct(reading))),
  }
}
