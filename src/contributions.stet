// Works out what each of a receiver's logs contributed, from the tracks that the viewer may see.
part of state

// The contributions of the receiver's logs that have these true starts, in the same order.
pub fn State.contributions(
  self,
  viewer: Viewer,
  serial: Text,
  starts: [Int],
) -> List<Contribution> {
  ledger = if @is_scan_quicker(serial, starts) {
    @credit_by_scan(viewer, serial, Set.of(starts))
  } else {
    @credit_by_index(viewer, serial, Set.of(starts))
  }

  starts.map(start => ledger.contribution(start, @log((serial, start)).drift))
}

// Batches are stored by code, so a log's are scattered. Looking up one of them, or a code's first,
// takes about ten times as long as passing one in a scan.
fn State.is_scan_quicker(self, serial: Text, starts: [Int]) -> Bool {
  lookups = starts.sum(start => @batches.count_by(it => it.log, (serial, start)))
  @deployments.size() + @batches.size() / 10 < lookups
}

// Passes every receiver's batches of the codes that have a deployment, and credits those logs'.
fn State.credit_by_scan(self, viewer: Viewer, serial: Text, starts: Set<Int>) -> Ledger {
  var ledger = Ledger.new(), recent = Recent {}
  for code in @deployed_codes() {
    for row in @batches.all().under(code) {
      key = row.key()
      if key.2 == serial and starts.has(key.3) {
        @credit_batch(viewer, key, row.value(), edit recent, edit ledger)
      }
    }
  }

  ledger
}

fn State.deployed_codes(self) -> Set<Text> {
  var codes = Set<Text>()
  for row in @deployments.all() { codes.add(row.value().code) }

  codes
}

// Looks up just those logs' batches, and credits them.
fn State.credit_by_index(self, viewer: Viewer, serial: Text, starts: Set<Int>) -> Ledger {
  var ledger = Ledger.new(), recent = Recent {}
  for key in @batch_keys(serial, starts) {
    heard = @batches.get(key) else panic("the key came from the table's index")
    @credit_batch(viewer, key, heard, edit recent, edit ledger)
  }

  ledger
}

// The keys of those logs' batches, with each code's together.
fn State.batch_keys(self, serial: Text, starts: Set<Int>) -> List<BatchKey> {
  var keys = List<BatchKey>()
  for start in starts {
    keys.append(@batches.all_with_key(it => it.log, (serial, start)).keys())
  }

  keys.sort()
  keys
}

// The last code's calendar, and the last deployment's project. Batches come by code and day, so
// there's no need to remember earlier ones.
data Recent { calendar: (Text, Calendar)? = none, project: (Text, Text)? = none }

// Adds the batch to its log's figures, if it's in a track that the viewer may see.
fn State.credit_batch(
  self,
  viewer: Viewer,
  key: BatchKey,
  heard: Heard,
  edit recent: Recent,
  edit ledger: Ledger,
) {
  (code, day, _, start) = key
  if not (recent.calendar is some((known, _)) and known == code) {
    recent.calendar = (code, @calendar(viewer, code))
  }

  (_, calendar) = recent.calendar else panic("it was just set")
  some(:assigned(id)) = @route(viewer, calendar, code, day) else return
  if not (recent.project is some((known, _)) and known == id) {
    deployment = @deployments.get(id) else panic("a route only names deployments")
    recent.project = (id, deployment.project)
  }

  (_, project) = recent.project else panic("it was just set")
  ledger.add(start, heard.readings, project)
}
