// What's always true of the stored logs and pings. `State.rules` proves that every change keeps it
// true, so other claims can start from it. Nothing checks it as the server runs.
part of state

pub spec fn State.is_valid(self) -> Bool { @logs_are_apart() and @pings_fit_their_logs() }

pub proof fn new_state_is_valid() { claim State {}.is_valid() }

// Each log is kept under its true start, and ends by the time its receiver's later ones begin.
spec fn State.logs_are_apart(self) -> Bool {
  every key: LogKey {
    if @logs.row(key) is some(log) {
      log.drift.start.true_time == key.1 and every later: LogKey {
        if later.0 == key.0 and later.1 > key.1 and @logs.row(later) is not none {
          log.drift.end.true_time <= later.1
        }
      }
    }
  }
}

// Each ping has its log, and is kept once, under the day that the log's drift corrects it to.
spec fn State.pings_fit_their_logs(self) -> Bool {
  every key: BatchKey {
    if @batches.row(key) is some(heard) {
      @logs.row((key.2, key.3)) is some(log)
        and log_file.are_of_day(heard.readings, log.drift, key.1)
    }
  }
}
