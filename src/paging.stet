// The query and the reply that all lists share.
import json { Json }
import server/http

type PageSize = Int where 1 <= it <= 200

pub data Wanted is http.Query { from: Text = "", limit: PageSize = 50 }

// `next` is the `from` of the following page, or null after the last.
pub data Listing<T> { items: List<T>, next: Text? }
pub Listing<T: Json> is Json { writes_null = true }
