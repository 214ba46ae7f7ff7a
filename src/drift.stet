// Corrects the times in a log for its receiver's clock, which is taken to drift steadily.
import time

// Milliseconds since 1970, in the years that a date can be written for.
pub type Millis = Int where time.min_millis <= it <= time.max_millis

// What a receiver's clock showed. It has its own type, so it can't be used as a true time.
pub type Reading = distinct Int where time.min_millis <= Int(it) <= time.max_millis

pub fn Reading.moment(self) -> Moment { Moment.from_ms(Int(self)) }

// The receiver's clock beside a trusted one.
pub data Comparison { reading: Reading, true_time: Millis }

// How far ahead the receiver's clock is.
spec fn Comparison.lead(self) -> Int { Int(@reading) - @true_time }

pub data Drift { start: Comparison, end: Comparison }
  where start.reading < end.reading and start.true_time < end.true_time

// Whether a real clock could have gained or lost this much. Drift itself allows any amount, since
// logs that were stored before there was a limit are still corrected.
pub fn Drift.is_plausible(self) -> Bool {
  // It's out by no more than ten minutes and a thousandth of the true span, with nothing rounded.
  claim result
    == (1_000 * (@end.lead() - @start.lead()).abs()
      <= 600_000_000 + @end.true_time - @start.true_time)

  true_span = @end.true_time - @start.true_time
  gain = Int(@end.reading) - Int(@start.reading) - true_span
  gain.abs() <= 10m.ms() + true_span / 1_000
}

// The drift is only known between the two comparisons.
pub fn Drift.covers(self, reading: Reading) -> Bool { @start.reading <= reading <= @end.reading }

// Rounds down to a millisecond, so that rounding never carries a ping into the next day.
pub fn Drift.correct(self, reading: Reading) -> Millis {
  require @covers(reading)

  // The result is as far through the true span as the reading is through the receiver's.
  claim (result - @start.true_time) * (Int(@end.reading) - Int(@start.reading))
    <= (Int(reading) - Int(@start.reading)) * (@end.true_time - @start.true_time)
    < (result + 1 - @start.true_time) * (Int(@end.reading) - Int(@start.reading))

  // No ping is moved to a time when the receiver wasn't listening.
  claim @start.true_time <= result <= @end.true_time

  elapsed = i128(Int(reading) - Int(@start.reading))
  receiver_span = i128(Int(@end.reading) - Int(@start.reading))
  true_span = i128(@end.true_time - @start.true_time)
  @start.true_time + Int(elapsed * true_span / receiver_span)
}

// Correcting never makes an animal swim backward in time.
pub proof fn keeps_order(drift: Drift, earlier: Reading, later: Reading) {
  require drift.covers(earlier), drift.covers(later), earlier <= later
  claim drift.correct(earlier) <= drift.correct(later)
}

// With a plausible drift, a ping is never far from where the first comparison alone would put it.
// So no slip in the second can move it by more than the limit.
pub proof fn stays_near(drift: Drift, reading: Reading) {
  require drift.is_plausible(), drift.covers(reading)
  claim (drift.correct(reading) - (Int(reading) - drift.start.lead())).abs()
    <= 600_000 + (drift.end.true_time - drift.start.true_time) / 1_000

  elapsed = Int(reading) - Int(drift.start.reading)
  receiver_span = Int(drift.end.reading) - Int(drift.start.reading)
  true_span = drift.end.true_time - drift.start.true_time
  moved = drift.correct(reading) - drift.start.true_time
  scales_within(elapsed, receiver_span, true_span, moved, 600_000 + true_span / 1_000)
}

proof fn scales_within(part: Int, whole: Int, new_whole: Int, new_part: Int, limit: Int) {
  require 0 <= part <= whole, whole > 0, (new_whole - whole).abs() <= limit
  require new_part * whole <= part * new_whole < (new_part + 1) * whole
  claim (new_part - part).abs() <= limit
}
