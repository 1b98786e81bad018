// Query parameters that several routes share.
import error
import url
import server/http
import ./span { Range }

// The library ignores a name that no `Query` has, so a mistyped one would get a confident answer.
pub fn allow_only(request: http.Request, names: [Str]) {
  query = request.target().cut('?').1 else return
  for given in url.parse_query(query) {
    if not names.has(given.name) {
      fail refusal(given.name, "isn't a parameter of this request")
    }
  }
}

pub fn refusal(name: Str, reason: error.Sentence) -> error.Error {
  error.with_field(error.bad_request(reason), name)
}

pub type PageSize = Int where 1 <= it <= 1_000
pub data Paging is http.Query { offset: Size = 0, limit: PageSize = 100 }

pub fn Paging.items_of<T>(self, all: [T]) -> [T] {
  all[min(@offset, all.size)..].first_items(@limit)
}

// The offset of the next page, if there is one.
pub fn Paging.next(self, total: Size) -> Int? {
  if @offset + @limit < total { @offset + @limit } else { none }
}

pub data When is http.Query { from: Moment?, to: Moment? }

pub fn When.range(self) -> Range {
  if @from is some(from) and @to is some(to) and from >= to {
    fail error.bad_request("from has to be before to")
  }

  Range { from: @from, to: @to }
}
