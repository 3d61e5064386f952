// The query of a list that's sent in pages. `from` is the previous page's `next`.
import server/http

type PageSize = Int where 1 <= it <= 1_000
pub data Paging is http.Query { from: Text = "", limit: PageSize = 200 }
