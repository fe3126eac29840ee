// Lists of files are sent a page at a time.
import json { Json }
import server/http
import server/store

pub type Limit = Int where 1 <= it <= 200

pub data Wanted is http.Query { cursor: Text = "", limit: Limit = 50 }

// `next` is the cursor for the following page, or null on the last.
pub data Page<T> { files: List<T>, next: Text? }
pub Page<T: Json> is Json { writes_null = true }

pub fn Page.new<T: Owned>(take page: store.Page<T>) -> Page<T> {
  Page { files: page.items, next: page.next }
}
