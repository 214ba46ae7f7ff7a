fn drift(start: (Millis, Millis), end: (Millis, Millis)) -> Drift {
  Drift {
    start: Comparison { reading: Reading(start.0), true_time: start.1 },
    end: Comparison { reading: Reading(end.0), true_time: end.1 },
  }
}

test "a clock that starts ahead and gains is corrected in proportion" {
  gaining = drift((5_000, 0), (105_100, 100_000))
  expect gaining.correct(Reading(5_000)) == 0
  expect gaining.correct(Reading(55_050)) == 50_000
  expect gaining.correct(Reading(105_100)) == 100_000
}

test "a clock that loses is corrected too, and the result is rounded down" {
  losing = drift((0, -10), (3, 0))
  expect losing.correct(Reading(1)) == -7 and losing.correct(Reading(2)) == -4
}

test "the longest span doesn't overflow" {
  whole = drift((time.min_millis, time.min_millis), (time.max_millis, time.max_millis))
  reading: Millis = each(time.min_millis, 0, time.max_millis - 1, time.max_millis)
  expect whole.correct(Reading(reading)) == reading
}
