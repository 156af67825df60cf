// Lists that are sent a page at a time.
import json { Json }
import server/http
import server/store

pub type PageSize = Int where 1 <= it <= 200

// `from` is the `next` of the page before.
pub data Wanted is http.Query { from: Text = "", limit: PageSize = 50 }

pub data Page<T> { items: List<T>, next: Text? }
pub Page<T: Json> is Json { writes_null = true }

pub fn Page.new<T: Owned>(take page: store.Page<T>) -> Page<T> {
  Page { items: take page.items, next: take page.next }
}

pub type SpanSize = Int where 1 <= it <= 50_000

// A page of readings or cells, which go by their position in the list.
pub data Span is http.Query { from: Size = 0, limit: SpanSize = 1000 }

pub fn Span.of<T>(self, items: [T]) -> [T] { items[min(@from, items.size)..].first_items(@limit) }

pub fn Span.next(self, total: Size) -> Int? {
  if @from + @limit < total { @from + @limit } else { none }
}
