// The query that picks a page of a list.
import server/http
import ./ranges { Limit }

// `from` is the `next` of the page before.
pub data Wanted { from: Text = "", limit: Limit = 100 }
pub Wanted is http.Query
