// The query of a route that sends its list in pages.
import time { Timestamp }
import server/http
import ./calendar { Calendar, Stretch }

pub type PageSize = Int where 1 <= it <= 1000

// `cursor` is the last page's `next`.
pub data Paging { cursor: Text = "", limit: PageSize = 100 }
pub Paging is http.Query

// Returns the interval that a page begins with, which is the month's end if `from` is after that.
pub fn page_start(calendar: Calendar, month: Stretch, from: Timestamp?) -> Int {
  moment = from?.moment() else return month.first
  calendar.interval_at(moment).clamp(month.first, month.end)
}
