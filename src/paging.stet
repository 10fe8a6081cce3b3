// Every list is sent a page at a time.
import json { Json }
import server/http
import server/store

pub type PageSize = Int where 1 <= it <= 200
pub const usual_page_size = 50

// `from` is the `next` of the page before.
pub data Paging is http.Query { from: Text = "", limit: PageSize = usual_page_size }

pub data ByGrower is http.Query {
  grower: Text?,
  from: Text = "",
  limit: PageSize = usual_page_size,
}

pub data Listing<T: Owned> { items: List<T>, next: Text? }
pub Listing<T: Json> is Json { writes_null = true }

pub fn listing<T: Owned>(take page: store.Page<T>) -> Listing<T> {
  Listing { items: page.items, next: page.next }
}
