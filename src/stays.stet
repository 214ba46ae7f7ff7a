// Groups one track's detections into stays. A stay is a visit without its deployment's fields.
import time { Date }
import ./drift { Millis, Reading }
import ./log_file { Place }
import ./period { Period }
import ./state { Sighting, State, Track, Viewer }
import ./tracks { Position }

// The most seconds between two detections of one stay.
pub type Gap = Int where 1 <= it <= 86_400

// Which stays are asked for.
pub data Search { gap: Gap, keeps_suspects: Bool, period: Period }

// The receiver that heard a detection, and its log's place.
data Source { receiver: Text, place: Place? }

// `first` and `place` are its first detection's.
pub data Stay {
  first: Position,
  place: Place?,
  receivers: Set<Text>,
  left: Millis,
  detections: Int,
}

pub fn Stay.arrived(self) -> Moment { Moment.from_ms(@first.0) }

fn Stay.is_continued_by(self, source: Source, at: Millis, gap: Gap) -> Bool {
  is_same_station = if @place is some(place) {
    source.place is some(other) and other.station == place.station
  } else {
    source.place is none and source.receiver == @first.1
  }

  is_same_station and at - @left <= 1_000 * gap
}

// The first `count` of the track's stays that fit the search, and that begin after that position.
pub fn find(
  state: State,
  viewer: Viewer,
  track: Track,
  search: Search,
  after: Position?,
  count: Size,
) -> List<Stay> {
  proved require state.is_track(viewer, track)

  // No gap is over a day, so the day before a cursor's shows whether a stay begins after it. The
  // period is no such help, since a stay that reaches into it may have begun at any time.
  since = after.map(it => time.date(Moment.from_ms(it.0) - 24h))
  var finder = Finder { search, after, count }, day = Day {}
  state.walk_track(viewer, track, since, sighting => {
    if day.date != sighting.day {
      finder.add_day(replace(edit day, Day { date: sighting.day }))
      if finder.is_done() { return false }
    }

    day.add(sighting, at => search.keeps_suspects or not state.is_suspect(track, sighting, at))
    true
  })

  finder.add_day(day)
  finder.finish()
}

// `source` is a position in its Day's `sources`.
data Ping { time: Millis, reading: Reading, source: Size }

// A day's detections. They come by receiver, so all are gathered before any is put in a stay.
data Day { date: Date? = none, sources: List<Source> = [], pings: List<Ping> = [] }

fn Day.add(edit self, sighting: Sighting, is_kept: fn(Size) -> Bool) {
  for at, reading in sighting.readings {
    if is_kept(at) {
      @pings.push(Ping { time: sighting.drift.correct(reading), reading, source: @sources.size })
    }
  }

  @sources.push(Source { receiver: sighting.receiver, place: sighting.place })
}

// The last of `stays` may still grow, and isn't yet known to be wanted. The others are both whole
// and wanted.
data Finder { search: Search, after: Position?, count: Size, stays: List<Stay> = [] }

fn Finder.add_day(edit self, take day: Day) {
  // The sort is stable, so it leaves a tie by receiver and then by reading, as a track has it.
  day.pings.sort_by_int(ping => ping.time)
  for ping in day.pings {
    if @stays.size > @count { return }
    @add(day.sources[ping.source], ping)
  }
}

fn Finder.add(edit self, source: Source, ping: Ping) {
  if edit @stays.last() is some(stay) and stay.is_continued_by(source, ping.time, @search.gap) {
    if not stay.receivers.has(source.receiver) { stay.receivers.add(source.receiver) }
    stay.left = ping.time
    stay.detections += 1
    return
  }

  @drop_last_if_unwanted()
  @stays.push(Stay {
    first: (ping.time, source.receiver, Int(ping.reading)),
    place: source.place,
    receivers: Set.of([source.receiver]),
    left: ping.time,
    detections: 1,
  })
}

// A stay can't skip a whole day, so it has a detection on each from its first to its last.
fn Finder.drop_last_if_unwanted(edit self) {
  stay = @stays.last() else return
  is_unwanted = @search.period.begins_after(time.date(Moment.from_ms(stay.left)))
    or @search.period.ends_before(time.date(stay.arrived()))
    or (@after is some(position) and stay.first <= position)
  if is_unwanted { _ = @stays.pop() }
}

fn Finder.is_done(self) -> Bool {
  @stays.size > @count
    or (@stays.last() is some(stay) and @search.period.ends_before(time.date(stay.arrived())))
}

fn Finder.finish(take self) -> List<Stay> {
  @drop_last_if_unwanted()
  @stays.truncate(@count)
  @stays
}
