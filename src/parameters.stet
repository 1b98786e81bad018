// Query parameters that several routes share.
import error
import server/http
import ./span { Range }

pub type PageSize = Int where 1 <= it <= 1_000
pub data Paging is http.Query { offset: Size = 0, limit: PageSize = 100 }

pub fn Paging.items_of<T>(self, all: [T]) -> [T] {
  all[min(@offset, all.size)..].first_items(@limit)
}

// The offset of the next page, if there is one.
pub fn Paging.next(self, total: Size) -> Int? {
  if @offset + @limit < total { @offset + @limit } else { none }
}

pub data When is http.Query { from: Moment?, to: Moment? }

pub fn When.range(self) -> Range {
  if @from is some(from) and @to is some(to) and from >= to {
    fail error.bad_request("from has to be before to")
  }

  Range { from: @from, to: @to }
}
