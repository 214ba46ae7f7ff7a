// The days that a track or a list of visits is asked for.
import time { Date }
import server/http

// The days are in UTC, and both are included.
pub data Period { from: Date?, to: Date? }
  where not (from is some(first) and to is some(last) and last < first),
    "can't have `from` after `to`"

pub Period is http.Query

pub fn Period.begins_after(self, day: Date) -> Bool { @from is some(first) and day < first }

pub fn Period.ends_before(self, day: Date) -> Bool { @to is some(last) and last < day }
