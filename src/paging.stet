// How every list is asked for and sent.
import error
import json { Json }
import server/http
import server/store

pub type PageSize = Int where 1 <= it <= 1_000

pub data Paging { cursor: Text = "", limit: PageSize = 100 }
pub Paging is http.Query

// `next` is the cursor for the following page, or null after the last.
pub data Listing<T> { items: List<T>, next: Text? }
pub Listing<T: Json> is Json { writes_null = true }

pub fn Listing.of<T: Owned>(take page: store.Page<T>) -> Listing<T> {
  Listing { items: page.items, next: page.next }
}

pub fn bad_cursor() -> error.Error {
  error.with_field(error.bad_request("must be the `next` of an earlier page"), "cursor")
}
