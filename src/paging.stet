// The query and the reply that all lists share.
import json { Json }
import server/http

type PageSize = Int where 1 <= it <= 200

// `limit` is optional, and has no default, so that an empty value counts as left out.
pub data PageQuery is http.Query { from: Text = "", limit: PageSize? }

pub fn PageQuery.size(self) -> PageSize {
  // Without this, the proof of `privacy.list_experiments` runs out of search.
  claim result == (@limit else 50)

  @limit else 50
}

// `next` is the `from` of the following page, or null after the last.
pub data Listing<T> { items: List<T>, next: Text? }
pub Listing<T: Json> is Json { writes_null = true }
