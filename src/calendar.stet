// Finds which of a code's deployments cover a day, without looking at each of them. A stranger can
// register a code any number of times, and a read asks this of every batch that it passes.
import time { Date }

// What a calendar needs of a deployment. `is_hidden` is for one viewer.
pub data Span { id: Text, first_day: Date, last_day: Date, is_hidden: Bool }

pub spec fn Span.covers(self, day: Date) -> Bool { @first_day <= day <= @last_day }

// How far some spans reach: the position of one that ends last, the last day of the rest, and the
// last day of the hidden ones.
data Reach { longest: Size, of_rest: Date?, of_hidden: Date? }

spec fn Reach.is_of(self, spans: [Span], count: Int) -> Bool {
  @longest < count <= spans.size
    and (every i in 0..count {
      spans[i].last_day <= spans[@longest].last_day
        and (i == @longest or (@of_rest is some(last) and spans[i].last_day <= last))
        and (not spans[i].is_hidden or (@of_hidden is some(last) and spans[i].last_day <= last))
    })
    and (@of_rest is none
      or any i in 0..count { i != @longest and @of_rest == some(spans[i].last_day) })
    and (@of_hidden is none
      or any i in 0..count { spans[i].is_hidden and @of_hidden == some(spans[i].last_day) })
}

// The spans are in the order of their first days, and each has the Reach of itself and those
// before.
pub type Calendar { pub readonly spans: List<Span>, reaches: List<Reach> }
  claim every j in 0..@spans.size {
    every i in 0..j {
      @spans[i].first_day <= @spans[j].first_day and @spans[i].id != @spans[j].id
    }
  }

  claim @reaches.size == @spans.size
    and every at in 0..@spans.size { @reaches[at].is_of(@spans, at + 1) }

pub fn Calendar.of(given: [Span]) -> Calendar {
  proved require given.all_distinct(span => span.id)
  claim every span: Span { result.spans.has(span) == given.has(span) }

  spans = given.sorted_by(span => span.first_day)
  var reaches = List<Reach>()
  for at in 0..spans.size {
    invariant reaches.size == at and every i in 0..at { reaches[i].is_of(spans, i + 1) }

    reaches.push(reach_through(spans, at, reaches.last()))
  }

  Calendar { spans, reaches }
}

fn reach_through(spans: [Span], at: Size, before: Reach?) -> Reach {
  proved require at < spans.size and if before is some(it) { it.is_of(spans, at) } else { at == 0 }
  claim result.is_of(spans, at + 1)

  last = spans[at].last_day
  var reach = before else Reach { longest: at, of_rest: none, of_hidden: none }
  if spans[at].is_hidden { reach.of_hidden = max(reach.of_hidden else last, last) }
  if before is none { return reach }
  if last > spans[reach.longest].last_day {
    reach.of_rest = spans[reach.longest].last_day
    reach.longest = at
  } else {
    reach.of_rest = max(reach.of_rest else last, last)
  }

  reach
}

pub spec fn Calendar.has(self, id: Text, day: Date) -> Bool {
  any span in @spans { span.id == id and span.covers(day) }
}

pub spec fn Calendar.hides(self, day: Date) -> Bool {
  any span in @spans { span.is_hidden and span.covers(day) }
}

// A day is `hidden` if any span that covers it is.
pub type Cover = hidden | nobody | only(Text) | several

pub fn Calendar.cover(self, day: Date) -> Cover {
  claim (result is :hidden) == @hides(day)
  claim match result {
    :hidden => true
    :nobody => every id: Text { not @has(id, day) }
    :only(only) => every id: Text { @has(id, day) == (id == only) }
    :several => any one: Text {
      any other: Text { one != other and @has(one, day) and @has(other, day) }
    }
  }

  begun = @spans.partition_point(span => span.first_day <= day)
  if begun == 0 { return :nobody }
  reach = @reaches[begun - 1]
  if reach.of_hidden is some(last) and day <= last { return :hidden }
  longest = @spans[reach.longest]
  if reach.of_rest is some(last) and day <= last {
    prove @has(longest.id, day)
    prove any i in 0..begun { @spans[i].id != longest.id and @has(@spans[i].id, day) }
    return :several
  }

  if day <= longest.last_day { :only(longest.id) } else { :nobody }
}

// The ids of the spans that cover the day, in order. This does look at each span.
pub fn Calendar.claimants(self, day: Date) -> List<Text> {
  claim every id: Text { result.has(id) == @has(id, day) }
  claim result.all_distinct(id => id)

  var ids = List<Text>()
  for at, span in @spans {
    invariant every id: Text {
      ids.has(id) == any i in 0..at { @spans[i].id == id and @spans[i].covers(day) }
    }

    invariant ids.all_distinct(id => id)

    if span.first_day <= day <= span.last_day { ids.push(span.id) }
  }

  ids.sort()
  ids
}
