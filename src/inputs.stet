// Parts of a request that several routes read.
import time
import server/http
import server/owned
import server/row_ids { Id }
import ./access { Venues }

// Postgres can't store a NUL.
pub type Name = Text
  where not it.is_blank() and it.char_count() <= 200 and not it.bytes.has(0),
    "must have 1 to 200 characters, and not be blank or have a NUL"

// Postgres has no year 0. The last year leaves room for any time zone, and for a visit's length.
pub type Time = Moment where 1 <= time.date(it).year <= 9998, "must be in the years 1 to 9998"

// A list's `after` and `limit`, from the query string.
pub type Paging = owned.Wanted<100>

pub data AtVenue is http.Query { venue_id: Id<Venues>? = none }
