// Finds which of a code's deployments cover a day, without looking at each of them. A stranger can
// register a code any number of times, and a read asks this of every batch that it passes.
import time { Date }

const last_possible_day = Date { year: 9999, month: 12, day: 31 }

// The last day that a span covers. One that never ends comes after one that ends on the last
// possible day.
pub data End { day: Date, is_never: Bool } where not is_never or day == last_possible_day
pub End is Ordered

pub fn End.of(last_day: Date?) -> End {
  End { day: last_day else last_possible_day, is_never: last_day is none }
}

// What a calendar needs of a deployment. `is_hidden` is for one viewer.
pub data Span { id: Text, first_day: Date, end: End, is_hidden: Bool } where first_day <= end.day

pub spec fn Span.covers(self, day: Date) -> Bool { @first_day <= day <= @end.day }

// How far some spans reach: the position of one that ends last, the end of the rest, and the end of
// the hidden ones.
data Reach { longest: Size, of_rest: End?, of_hidden: End? }

spec fn Reach.is_of(self, spans: [Span], count: Int) -> Bool {
  @longest < count <= spans.size
    and (every i in 0..count {
      spans[i].end <= spans[@longest].end
        and (i == @longest or (@of_rest is some(last) and spans[i].end <= last))
        and (not spans[i].is_hidden or (@of_hidden is some(last) and spans[i].end <= last))
    })
    and (@of_rest is none or any i in 0..count { i != @longest and @of_rest == some(spans[i].end) })
    and (@of_hidden is none
      or any i in 0..count { spans[i].is_hidden and @of_hidden == some(spans[i].end) })
}

// The spans are in the order of their first days, and each has the Reach of itself and those
// before.
pub type Calendar { pub readonly spans: List<Span>, reaches: List<Reach> }
  claim every j in 0..@spans.size {
    every i in 0..j {
      @spans[i].first_day <= @spans[j].first_day and @spans[i].id != @spans[j].id
    }
  }

  claim @reaches.size == @spans.size
    and every at in 0..@spans.size { @reaches[at].is_of(@spans, at + 1) }

pub fn Calendar.of(given: [Span]) -> Calendar {
  proved require given.all_distinct(span => span.id)
  claim every span: Span { result.spans.has(span) == given.has(span) }

  spans = given.sorted_by(span => span.first_day)
  var reaches = List<Reach>()
  for at in 0..spans.size {
    invariant reaches.size == at and every i in 0..at { reaches[i].is_of(spans, i + 1) }

    reaches.push(reach_through(spans, at, reaches.last()))
  }

  Calendar { spans, reaches }
}

fn reach_through(spans: [Span], at: Size, before: Reach?) -> Reach {
  proved require at < spans.size and if before is some(it) { it.is_of(spans, at) } else { at == 0 }
  claim result.is_of(spans, at + 1)

  last = spans[at].end
  var reach = before else Reach { longest: at, of_rest: none, of_hidden: none }
  if spans[at].is_hidden { reach.of_hidden = max(reach.of_hidden else last, last) }
  if before is none { return reach }
  if last > spans[reach.longest].end {
    reach.of_rest = spans[reach.longest].end
    reach.longest = at
  } else {
    reach.of_rest = max(reach.of_rest else last, last)
  }

  reach
}

pub spec fn Calendar.has(self, id: Text, day: Date) -> Bool {
  any span in @spans { span.id == id and span.covers(day) }
}

pub spec fn Calendar.hides(self, day: Date) -> Bool {
  any span in @spans { span.is_hidden and span.covers(day) }
}

// A day is `hidden` if any span that covers it is.
pub type Cover = hidden | nobody | only(Text) | several

pub fn Calendar.cover(self, day: Date) -> Cover {
  claim (result is :hidden) == @hides(day)
  claim match result {
    :hidden => true
    :nobody => every id: Text { not @has(id, day) }
    :only(only) => every id: Text { @has(id, day) == (id == only) }
    :several => any one: Text {
      any other: Text { one != other and @has(one, day) and @has(other, day) }
    }
  }

  begun = @spans.partition_point(span => span.first_day <= day)
  if begun == 0 { return :nobody }
  reach = @reaches[begun - 1]
  if reach.of_hidden is some(last) and day <= last.day { return :hidden }
  longest = @spans[reach.longest]
  if reach.of_rest is some(last) and day <= last.day {
    prove @has(longest.id, day)
    prove any i in 0..begun { @spans[i].id != longest.id and @has(@spans[i].id, day) }
    return :several
  }

  if day <= longest.end.day { :only(longest.id) } else { :nobody }
}

// The ids of the spans that cover the day, in order. This does look at each span.
pub fn Calendar.claimants(self, day: Date) -> List<Text> {
  claim every id: Text { result.has(id) == @has(id, day) }
  claim result.all_distinct(id => id)

  var ids = List<Text>()
  for at, span in @spans {
    invariant every id: Text {
      ids.has(id) == any i in 0..at { @spans[i].id == id and @spans[i].covers(day) }
    }

    invariant ids.all_distinct(id => id)

    if span.first_day <= day <= span.end.day { ids.push(span.id) }
  }

  ids.sort()
  ids
}

// Whether a span other than this one covers the day.
pub spec fn Calendar.has_another(self, id: Text, day: Date) -> Bool {
  any span in @spans { span.id != id and span.covers(day) }
}

// From the first day that a span shares with others to the last. There may be gaps between them.
pub data Shared { first_day: Date, end: End }

// What the span shares with the calendar's spans, leaving out any that has its own id. Hidden ones
// count like the rest.
pub fn Calendar.shared_with(self, span: Span) -> Shared? {
  claim every day: Date {
    if span.covers(day) and @has_another(span.id, day) {
      result is some(it) and it.first_day <= day <= it.end.day
    }
  }

  claim if result is some(it) {
    span.covers(it.first_day)
      and @has_another(span.id, it.first_day)
      and span.covers(it.end.day)
      and @has_another(span.id, it.end.day)
      and it.end.is_never
        == (span.end.is_never
          and any other in @spans { other.id != span.id and other.end.is_never })
  }

  // The other spans before `earliest` end too soon, and those from `begun` on start too late.
  earliest = @reaches.partition_point(reach => {
    not (@end_without(reach, span.id) is some(end) and span.first_day <= end.day)
  })

  begun = @spans.partition_point(other => other.first_day <= span.end.day)
  if begun <= earliest { return none }
  end = @end_without(@reaches[begun - 1], span.id)
    else panic("it reaches as far as `earliest` does")
  Shared { first_day: max(span.first_day, @spans[earliest].first_day), end: min(span.end, end) }
}

// The first day from this one on that's past the other spans which have begun by it. It's the last
// possible day if they reach that.
pub fn Calendar.first_free_day(self, id: Text, start: Date) -> Date {
  claim every day: Date {
    if start <= day < result { @has_another(id, day) }
  }

  begun = @spans.partition_point(span => span.first_day <= start)
  if begun == 0 { return start }
  end = @end_without(@reaches[begun - 1], id) else return start
  max(start, end.day.plus_days(1) else end.day)
}

fn Calendar.end_without(self, reach: Reach, id: Str) -> End? {
  longest = @spans[reach.longest]
  if longest.id == id { reach.of_rest } else { longest.end }
}
