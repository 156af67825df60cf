// Lists that are sent a page at a time.
import json { Json }
import server/http
import server/store

pub type PageSize = Int where 1 <= it <= 200

// `from` is the `next` of the page before.
pub data Wanted is http.Query { from: Text = "", limit: PageSize = 50 }

pub data Page<T> { items: List<T>, next: Text? }
pub Page<T: Json> is Json { writes_null = true }

pub fn Page.new<T: Owned>(take page: store.Page<T>) -> Page<T> {
  Page { items: take page.items, next: take page.next }
}

pub type RangeSize = Int where 1 <= it <= 50_000

// A page of readings or cells, which go by their position in the list.
pub data WantedRange is http.Query { from: Size = 0, limit: RangeSize = 1000 }

pub fn WantedRange.of<T>(self, items: [T]) -> [T] {
  items[min(@from, items.size)..].first_items(@limit)
}

pub fn WantedRange.next(self, total: Size) -> Int? {
  if @from + @limit < total { @from + @limit } else { none }
}
