// The names and ids that several tables use.
import codec
import unicode

pub type Name = Text
  where not unicode.trim(it).is_empty() and it.char_count() <= 200, "must have 1 to 200 characters"

// Ids are random. Those from `tx.new_id()` begin with a counter, and the gaps between them would
// give away rows that are hidden.
pub fn new_id() -> Text { codec.hex(Random.bytes(16)) }
