// Corrects the times in a log for its receiver's clock, which is taken to drift steadily.
import time

// Milliseconds since 1970, in the years that a date can be written for.
pub type Millis = Int where time.min_millis <= it <= time.max_millis

// What a receiver's clock showed. It has its own type, so it can't be used as a true time.
pub type Reading = distinct Int where time.min_millis <= Int(it) <= time.max_millis

pub fn Reading.moment(self) -> Moment { Moment.from_ms(Int(self)) }

// The receiver's clock beside a trusted one.
pub data Comparison { reading: Reading, true_time: Millis }

pub data Drift { start: Comparison, end: Comparison }
  where start.reading < end.reading and start.true_time < end.true_time

// The drift is only known between the two comparisons.
pub fn Drift.covers(self, reading: Reading) -> Bool { @start.reading <= reading <= @end.reading }

// Rounds down to a millisecond, so that rounding never carries a ping into the next day.
pub fn Drift.correct(self, reading: Reading) -> Millis {
  require @covers(reading)

  // The result is as far through the true span as the reading is through the receiver's.
  claim (result - @start.true_time) * (Int(@end.reading) - Int(@start.reading))
    <= (Int(reading) - Int(@start.reading)) * (@end.true_time - @start.true_time)
    < (result + 1 - @start.true_time) * (Int(@end.reading) - Int(@start.reading))

  // No ping is moved to a time when the receiver wasn't listening.
  claim @start.true_time <= result <= @end.true_time

  elapsed = i128(Int(reading) - Int(@start.reading))
  receiver_span = i128(Int(@end.reading) - Int(@start.reading))
  true_span = i128(@end.true_time - @start.true_time)
  @start.true_time + Int(elapsed * true_span / receiver_span)
}

// Correcting never makes an animal swim backward in time.
pub proof fn keeps_order(drift: Drift, earlier: Reading, later: Reading) {
  require drift.covers(earlier), drift.covers(later), earlier <= later
  claim drift.correct(earlier) <= drift.correct(later)
}
