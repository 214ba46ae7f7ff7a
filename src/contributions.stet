// Works out what each of a receiver's logs contributed, from the tracks that the viewer may see.
part of state

// Whether this is a stored batch that this deployment alone covers, and the viewer may see that.
spec fn State.goes_to(self, viewer: Viewer, id: Text, key: BatchKey) -> Bool {
  @batches.row(key) is not none and @belongs_to(id, key.0, key.1) and @shows(id, viewer)
}

// Whether one of this receiver's logs has to be credited with the batch.
spec fn State.is_owed(self, viewer: Viewer, serial: Text, key: BatchKey) -> Bool {
  key.2 == serial and any id: Text { @goes_to(viewer, id, key) }
}

// Whether the entry has a stored batch of this log, from a track that the viewer may see, and that
// track's project.
spec fn State.may_credit(self, viewer: Viewer, log: LogKey, entry: Entry) -> Bool {
  (entry.key.2, entry.key.3) == log
    and @batches.row(entry.key)?.readings == some(entry.readings)
    and any id: Text {
      @goes_to(viewer, id, entry.key) and @deployments.row(id)?.project == some(entry.project)
    }
}

// Whether these are the log's assigned detections that the viewer may see, and no others.
spec fn State.are_all_credited(self, viewer: Viewer, log: LogKey, entries: [Entry]) -> Bool {
  none_lost = every key: BatchKey {
    if @is_owed(viewer, log.0, key) and key.3 == log.1 {
      any it in entries { it.key == key }
    }
  }

  none_lost and every it in entries { @may_credit(viewer, log, it) }
}

// What a contribution was made from.
spec data Credits { entries: List<Entry> }

// The contributions of the receiver's logs that have these true starts, in the same order.
pub fn State.contributions(
  self,
  viewer: Viewer,
  serial: Text,
  starts: [Int],
) -> List<Contribution> {
  claim result.size == starts.size

  // Each counts its own log's assigned detections that the viewer may see, once, and nothing else.
  claim if @is_valid() {
    every at in 0..starts.size {
      @logs.row((serial, starts[at])) is some(log) and any it: Credits {
        result[at].is_of(it.entries, log.drift)
          and @are_all_credited(viewer, (serial, starts[at]), it.entries)
      }
    }
  }

  // No figure comes from a detection that an embargo keeps from the viewer.
  claim if @is_valid() {
    every at in 0..starts.size {
      @logs.row((serial, starts[at])) is some(log) and any it: Credits {
        result[at].is_of(it.entries, log.drift) and every entry in it.entries {
          @batches.row(entry.key)?.readings == some(entry.readings)
            and @is_open_to(viewer, entry.key.0, entry.key.1)
        }
      }
    }
  }

  ledger = if @is_scan_quicker(serial, starts) {
    @credit_by_scan(viewer, serial, Set.of(starts))
  } else {
    @credit_by_index(viewer, serial, Set.of(starts))
  }

  starts.map(start => ledger.contribution(start, @log((serial, start)).drift))
}

// Whether the ledger has nothing that it shouldn't.
spec fn State.is_sound(self, viewer: Viewer, serial: Text, ledger: Ledger) -> Bool {
  every start: Int {
    every it in ledger.entries(start) { @may_credit(viewer, (serial, start), it) }
  }
}

// Passes every receiver's batches of the codes that have a deployment, and credits those logs'.
fn State.credit_by_scan(self, viewer: Viewer, serial: Text, starts: Set<Int>) -> Ledger {
  claim every start: Int {
    if starts.has(start) {
      @are_all_credited(viewer, (serial, start), result.entries(start))
    }
  }

  var ledger = Ledger.new(), kept = Kept {}
  codes = @deployed_codes()
  for code in codes {
    invariant @is_sound(viewer, serial, ledger) and @agrees_with(viewer, kept)
    invariant every it: BatchKey { not (ledger.has(it) and _rest.has(it.0)) }
    invariant every it: BatchKey {
      if @is_owed(viewer, serial, it) and starts.has(it.3) { _rest.has(it.0) or ledger.has(it) }
    }

    spec was = ledger
    for row in @batches.all().under(code) {
      invariant @is_sound(viewer, serial, ledger) and @agrees_with(viewer, kept)
      invariant every it: BatchKey {
        ledger.has(it)
          == if it.0 == code {
            @is_owed(viewer, serial, it) and starts.has(it.3) and not _rest.rows_left().has(it)
          } else {
            was.has(it)
          }
      }

      key = row.key()
      if key.2 == serial and starts.has(key.3) {
        @credit_batch(viewer, key, row.value(), edit kept, edit ledger)
      }
    }
  }

  ledger
}

// Looks up just those logs' batches, and credits them.
fn State.credit_by_index(self, viewer: Viewer, serial: Text, starts: Set<Int>) -> Ledger {
  claim every start: Int {
    if starts.has(start) {
      @are_all_credited(viewer, (serial, start), result.entries(start))
    }
  }

  var ledger = Ledger.new(), kept = Kept {}
  keys = @batch_keys(serial, starts)
  for done, key in keys {
    invariant @is_sound(viewer, serial, ledger) and @agrees_with(viewer, kept)
    invariant every it: BatchKey {
      ledger.has(it) == (keys[..done].has(it) and @is_owed(viewer, serial, it))
    }

    heard = @batches.get(key) else panic("the key came from the table's index")
    @credit_batch(viewer, key, heard, edit kept, edit ledger)
  }

  ledger
}

// The last code's calendar, and the last deployment's project. Batches come by code and day, so
// there's no need to remember earlier ones.
data Kept { calendar: Recent<Calendar> = Recent.new(), project: Recent<Text> = Recent.new() }

spec fn State.agrees_with(self, viewer: Viewer, kept: Kept) -> Bool {
  @is_recent_calendar(viewer, kept.calendar)
    and every it in kept.project.last { @deployments.row(it.0)?.project == some(it.1) }
}

// Adds the batch to its log's figures, if it's in a track that the viewer may see.
fn State.credit_batch(
  self,
  viewer: Viewer,
  key: BatchKey,
  heard: Heard,
  edit kept: Kept,
  edit ledger: Ledger,
) {
  proved require @batches.row(key) == some(heard) and not ledger.has(key)
  proved require @is_sound(viewer, key.2, ledger) and @agrees_with(viewer, kept)
  claim @is_sound(viewer, key.2, ledger) and @agrees_with(viewer, kept)
  claim every it: BatchKey {
    ledger.has(it) == if it == key { @is_owed(viewer, key.2, key) } else { (old ledger).has(it) }
  }

  (code, day, _, _) = key
  calendar = kept.calendar.get(code, () => @calendar(viewer, code))
  some(:assigned(id)) = @route(viewer, calendar, code, day) else return
  prove @goes_to(viewer, id, key)
  project = kept.project.get(id, () => {
    (@deployments.get(id) else panic("a route only names deployments")).project
  })

  ledger.add(key, heard.readings, project)
}
