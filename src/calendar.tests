fn january(day: Int) -> Date { Date.of(2027, 1, day) else panic("that's a day") }

fn span_of(id: Str, first: Int, last: Int?) -> Span {
  Span { id, first_day: january(first), end: End.of(last.map(it => january(it))), is_hidden: true }
}

test "a span shares from its first common day to its last, and never with itself" {
  calendar = Calendar.of([span_of("c", 20, none), span_of("a", 1, 10), span_of("b", 10, 12)])
  shares = [span_of("a", 1, 10), span_of("x", 11, 25), span_of("x", 13, none)].map(span => {
    calendar.shared_with(span).map(it => (it.first_day.day, it.end))
  })

  expect shares[0] == (10, End.of(january(10))) and shares[1] == (11, End.of(january(25)))
  expect shares[2] == (20, End.of(none))
  expect calendar.shared_with(each(span_of("c", 20, none), span_of("x", 13, 19))) is none
}

test "a sharing that reaches the last possible day still ends" {
  closed = Span { ..span_of("a", 1, none), end: End.of(last_possible_day) }
  expect Calendar.of([closed]).shared_with(span_of("b", 1, none))?.end.is_never == false
}
