// Keeps a spreadsheet from running a name in a CSV. The library's `Writer.for_people` isn't used,
// since it changes the middle of a name too, and quotes every cell in its row.
import unicode

// Some spreadsheets take the full-width signs for the plain ones, and some trim a cell first.
fn may_run(text: Str) -> Bool {
  text.get(0) is some('\t' | '\r' | '\n')
    or unicode.trim(text).chars.first() is some('=' | '+' | '-' | '@' | '＝' | '＋' | '－' | '＠')
}

pub fn text_cell(text: Str) -> Text {
  if may_run(text) { "'{text}" } else { text }
}

test "text that could run gets an apostrophe" {
  text = each("=1", "+1+1", "-1+1", "@SUM(A1)", "\t=1", "\r=1", "\n=1", " =1", "\u{a0}=1", "＝1")
  expect text_cell(text) == "'{text}"
}

test "other text is left as it is" {
  text = each("", "Weir", "a=b", "Reef-1", "007", "'Bay", " Weir", "Île")
  expect text_cell(text) == text
}
