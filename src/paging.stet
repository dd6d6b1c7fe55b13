// The query of a route that sends its list in pages.
import server/http

pub type PageSize = Int where 1 <= it <= 1000

// `cursor` is the last page's `next`.
pub data Paging { cursor: Text = "", limit: PageSize = 100 }
pub Paging is http.Query
