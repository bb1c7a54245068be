// How a caller asks for part of a list.
import server/http

pub type PageSize = Int where 1 <= it <= 1000

// `cursor` is the previous page's `next`.
pub data PageWanted is http.Query { cursor: Text = "", limit: PageSize = 100 }
