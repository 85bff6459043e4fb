import server/http

pub type PageSize = Int where 1 <= it <= 1000

// The query of a list that comes in pages. `cursor` is the last page's `next`.
pub data Wanted is http.Query { cursor: Text = "", limit: PageSize = 200 }
