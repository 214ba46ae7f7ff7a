// How every list is asked for and sent.
import error
import json { Json }
import server/http
import server/store

pub type PageSize = Int where 1 <= it <= 1_000

pub data Paging { cursor: Text = "", limit: PageSize = 100 }
pub Paging is http.Query

// For a list that has cursors of its own, and not the store's. Returns what the page comes after,
// or none for the first page, and refuses a cursor that `parse` can't read.
pub fn Paging.after<K: Owned>(self, parse: fn(Str) -> K?) -> K? {
  if @cursor.is_empty() { return none }
  some(parse(@cursor) else fail bad_cursor())
}

// `next` is the cursor for the following page, or null after the last.
pub data Listing<T> { items: List<T>, next: Text? }
pub Listing<T: Json> is Json { writes_null = true }

pub fn Listing.of<T: Owned>(take page: store.Page<T>) -> Listing<T> {
  Listing { items: page.items, next: page.next }
}

// Makes a page of such a list. `find` returns at least as many items as it's asked for, or all that
// are left.
pub fn Listing.fetch<T: Owned, E>(
  limit: PageSize,
  find: fn(Size) -> List<T> fails E,
  cursor_of: fn(T) -> Text,
) -> Listing<T> {
  // One more than a page shows whether there's another.
  var items = find(limit + 1)
  next: Text? = if items.size > limit { cursor_of(items[limit - 1]) } else { none }
  items.truncate(limit)
  Listing { items, next }
}

pub fn bad_cursor() -> error.Error {
  error.with_field(error.bad_request("must be the `next` of an earlier page"), "cursor")
}
