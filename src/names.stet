// The names and ids that several tables use.
import codec
import unicode

pub type Name = Text
  where not unicode.trim(it).is_empty() and it.char_count() <= 200, "must have 1 to 200 characters"

// A tag's code or a receiver's serial number, such as A69-1601-12345.
pub type Code = Text
  where is_code(it),
    "must be 1 to 64 letters, digits, dots, hyphens or underscores, beginning with a letter or a digit"

fn is_code(text: Str) -> Bool {
  first = text.get(0) else return false
  text.size <= 64
    and (first.is_letter() or first.is_digit())
    and text.bytes.all(byte => byte.is_letter() or byte.is_digit() or byte is '.' | '-' | '_')
}

// Codes are stored and compared in capitals, so that a ping can't miss its embargo by its spelling.
pub fn normalize(code: Str) -> Text { code.upper_ascii() }

// Ids are random. Those from `tx.new_id()` begin with a counter, and the gaps between them would
// give away rows that are hidden.
pub fn new_id() -> Text { codec.hex(Random.bytes(16)) }
