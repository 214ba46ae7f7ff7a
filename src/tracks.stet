// The route for a deployment's track: its detections, in the order of their corrected times.
import json { Json }
import time
import server/http { Request, SignedIn }
import server/verbs { Verbs }
import ./drift { Millis }
import ./log_file { Place }
import ./paging { Listing, Paging }
import ./period { Period }
import ./state { database, Sighting, State, Track, Viewer }

pub fn add_routes(edit router: http.Router<Text>) {
  router.read("GET /deployments/:id/detections", list)
}

data Detection { time: Moment, receiver: Text, receiver_time: Moment, place: Place?, suspect: Bool }
Detection is Json { writes_null = true }

// A detection's place in a track: its corrected time, its receiver, and that receiver's reading.
// No two detections of a code have the same.
pub type Position = (Int, Text, Int)

fn Detection.position(self) -> Position { (@time.ms(), @receiver, @receiver_time.ms()) }

pub fn cursor_of(position: Position) -> Text { "{position.0}~{position.1}~{position.2}" }

pub fn parse_cursor(cursor: Str) -> Position? {
  [at, receiver, reading] = cursor.split('~').list() else return none
  (try Millis.of(try at.to_int()), receiver, try reading.to_int())
}

fn list(
  caller: SignedIn<Text>,
  request: Request,
  id: Str,
  period: Period,
  paging: Paging,
) -> Listing<Detection> {
  now = Clock.now()
  database.read(request, state => track(state, state.viewer(caller, now), id, period, paging))
}

// Whether this is one of the sighting's pings, at its corrected time.
spec fn Detection.is_from(self, sighting: Sighting) -> Bool {
  @receiver == sighting.receiver
    and identical(@place, sighting.place)
    and any at in 0..sighting.readings.size {
      @receiver_time.ms() == Int(sighting.readings[at]) and sighting.time_at(at) == some(@time.ms())
    }
}

// Whether it's a ping from this deployment's track, which the viewer may see.
spec fn is_ping_of_track(state: State, viewer: Viewer, id: Text, item: Detection) -> Bool {
  any sighting: Sighting {
    state.is_from_track(viewer, id, sighting) and item.is_from(sighting)
  }
}

fn track(
  state: State,
  viewer: Viewer,
  id: Str,
  period: Period,
  paging: Paging,
) -> Listing<Detection> {
  claim if succeeds { state.shows(id, viewer) }
  claim if state.shows(id, viewer) and paging.cursor.is_empty() { succeeds }

  // Each item is a stored ping of this deployment's, which no embargo keeps from the viewer.
  claim if succeeds {
    every item in result.items { is_ping_of_track(state, viewer, id, item) }
  }

  // No animal is given a detection from a time when its tag wasn't in it, or may have been in
  // another.
  claim if succeeds and state.is_valid() {
    every item in result.items { state.was_alone_at(id, item.time) }
  }

  after = paging.after(parse_cursor)
  own = state.track(viewer, id)
  Listing.fetch(
    paging.limit,
    count => find(state, viewer, own, period, after, count),
    item => cursor_of(item.position()),
  )
}

// The first `wanted` of the track's detections on those days that come after that position.
fn find(
  state: State,
  viewer: Viewer,
  own: Track,
  period: Period,
  after: Position?,
  wanted: Size,
) -> List<Detection> {
  spec id = own.id
  proved require state.is_track(viewer, own)
  claim every item in result { is_ping_of_track(state, viewer, id, item) }
  claim if state.is_valid() {
    every item in result { state.was_alone_at(id, item.time) }
  }

  // A day's sightings come by receiver, so they're merged here, and the walk only stops between
  // days.
  resumed = after.map(it => time.date(Moment.from_ms(it.0)))
  since = if resumed is some(day) and not period.begins_after(day) { resumed } else { period.from }
  var items = List<Detection>()
  state.walk_track(viewer, own, since, sighting => {
    if period.ends_before(sighting.day) { return false }
    if items.get(wanted - 1) is some(last) and time.date(last.time) < sighting.day { return false }
    heard = first_detections(state, own, sighting, after, wanted)

    // A stored ping is on its batch's day, and the deployment has that day to itself.
    prove if state.is_valid() {
      every item in heard { time.date(item.time) == sighting.day }
    }

    items.append(heard)
    items.sort_by(item => item.position())
    items.truncate(wanted)
    true
  })

  items
}

fn first_detections(
  state: State,
  track: Track,
  sighting: Sighting,
  after: Position?,
  count: Size,
) -> List<Detection> {
  claim every item in result { item.is_from(sighting) }

  start = sighting.readings.partition_point(reading => {
    after is some(position)
      and (sighting.drift.correct(reading), sighting.receiver, Int(reading)) <= position
  })

  List.filled_by(min(count, sighting.readings.size - start), i => {
    detection(state, track, sighting, start + i)
  })
}

fn detection(state: State, track: Track, sighting: Sighting, at: Size) -> Detection {
  reading = sighting.readings[at]
  Detection {
    time: Moment.from_ms(sighting.drift.correct(reading)),
    receiver: sighting.receiver,
    receiver_time: reading.moment(),
    place: sighting.place,
    suspect: state.is_suspect(track, sighting, at),
  }
}
