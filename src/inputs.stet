// Parts of a request that several routes read.
import server/http
import server/owned
import server/row_ids { Id }
import ./access { Venues }

pub type Name = Text
  where not it.is_blank() and it.char_count() <= 200,
    "must have 1 to 200 characters, and not be blank"

// A list's `after` and `limit`, from the query string.
pub type Paging = owned.Wanted<100>

pub data AtVenue is http.Query { venue_id: Id<Venues>? = none }
