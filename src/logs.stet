// The routes for a receiver's logs.
import format
import json { Json }
import server/http { Request, Response, SignedIn }
import server/verbs { Verbs }
import ./drift { Comparison, Drift }
import ./ledger { Contribution }
import ./log_file { Place, SentComparison }
import ./long_reads
import ./names { Code }
import ./paging { Listing, Paging }
import ./state { database }
import ./writes

// This has room for about a million pings.
const upload_limits = http.Options { max_body: 64 << 20, memory: 512 << 20, time_limit: 120s }

pub fn add_routes(edit router: http.Router<Text>) {
  router.with(upload_limits, group => group.write("POST /receivers/:serial/logs", upload))
  router.with(long_reads.limits, group => group.read("GET /receivers/:serial/logs", list))
  router.write("DELETE /receivers/:serial/logs/:start", remove)
}

// This has no count of pings, since that would include those of embargoed tracks.
data LogReply is Json { place: Place?, start: SentComparison, end: SentComparison }

fn reply(place: Place?, drift: Drift) -> LogReply {
  LogReply { place, start: as_sent(drift.start), end: as_sent(drift.end) }
}

fn as_sent(comparison: Comparison) -> SentComparison {
  SentComparison {
    receiver_time: comparison.reading.moment(),
    true_time: Moment.from_ms(comparison.true_time),
  }
}

fn upload(caller: SignedIn<Text>, request: Request, serial: Code, body: http.Body) -> Response {
  key = names.normalize(serial)

  // This spares the work of reading a stranger's log. The check that counts is in the change.
  now = Clock.now()
  database.read(request, state => state.need_own_receiver(state.viewer(caller, now), key))

  file = request.compute(() => Frozen.of(log_file.parse(body.bytes)))

  // Unlike `write`, this ignores an idempotency key. A repeat adds nothing anyway, and a stored key
  // would tell the account's next holder whether they'd guessed the log.
  added = database.change(caller, (state, tx) => {
    state.need_own_receiver(state.writer(tx), key)
    state.add_log(state.uploader(tx.user_id), key, file, tx.now)
  })

  status: u16 = match added {
    :new => 201
    :repeat => 200
  }

  http.json_of(status, reply(file.place, file.drift))
}

data ListedLog is Json { log: format.Flat<LogReply>, contribution: format.Flat<Contribution> }

fn list(
  caller: SignedIn<Text>,
  request: Request,
  serial: Code,
  paging: Paging,
) -> Listing<ListedLog> {
  (key, now) = (names.normalize(serial), Clock.now())
  database.read(request, state => {
    viewer = state.viewer(caller, now)
    state.need_own_receiver(viewer, key)
    logs = state.logs.all().under(key)
    page = logs.page(paging.cursor, paging.limit, (_, log) => reply(log.place, log.drift))
    figures = state.contributions(viewer, key, page.items.map(log => log.start.true_time.ms()))
    items = List.filled_by(page.items.size, at => {
      ListedLog {
        log: format.Flat { value: page.items[at] },
        contribution: format.Flat { value: figures[at] },
      }
    })

    Listing { items, next: page.next }
  })
}

// A log goes by the true time of its first comparison.
fn remove(caller: SignedIn<Text>, request: Request, serial: Code, start: Moment) -> Response {
  key = names.normalize(serial)
  writes.make(
    request,
    caller,
    (state, viewer) => state.need_own_receiver(viewer, key),
    (state, _, _) => {
      state.remove_log(key, start.ms())
      http.empty(204)
    },
  )
}
