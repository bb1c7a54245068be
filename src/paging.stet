// How a caller asks for part of a list.
import error
import server/http

pub type PageSize = Int where 1 <= it <= 1000

// `cursor` is the previous page's `next`.
pub data PageWanted is http.Query { cursor: Text = "", limit: PageSize = 100 }

// The batches that started at or after `from`, and before `to`.
pub data Period is http.Query { from: Moment? = none, to: Moment? = none }

// The two ends of the period, as keys of an index by product and start.
pub fn Period.keys(self, product: Str) -> ((Text, Moment), (Text, Moment)) {
  (from, to) = (@from else earliest, @to else latest)
  if from > to {
    fail error.bad_request("`from` is after `to`.", code: "bad_period")
  }

  ((product, from), (product, to))
}

// These are outside the years 0 to 9999, which are all that RFC 3339 can write.
const earliest = Moment.from_seconds(-300_000_000_000)
const latest = Moment.from_seconds(300_000_000_000)
