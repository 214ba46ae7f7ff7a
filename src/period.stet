// The days that a track, a list of visits or a summary is asked for.
import time { Date }
import server/http

// The days are in UTC, and both are included.
pub data Period { from: Date?, to: Date? }
  where not (from is some(first) and to is some(last) and last < first),
    "can't have `from` after `to`"

pub Period is http.Query

// The claims' own wording of "this is one of the chosen days".
pub spec fn Period.includes(self, day: Date) -> Bool { (@from else day) <= day <= (@to else day) }

pub fn Period.begins_after(self, day: Date) -> Bool { @from is some(first) and day < first }

pub fn Period.ends_before(self, day: Date) -> Bool { @to is some(last) and last < day }
