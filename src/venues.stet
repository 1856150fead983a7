// The venues that the firm looks after.
import json { Json }
import sql { Row }
import server/db { Tx }
import server/http { Created }
import server/row
import server/row_ids { Id }
import server/verbs { Verbs }
import ./access { Dispatcher, Venues }

pub fn add_routes(edit router: http.Router<Text>) { router.change("POST /venues", add_venue) }

pub type Name = Text
  where not it.is_blank() and it.char_count() <= 200,
    "must have 1 to 200 characters, and not be blank"

data Venue is Json, Row { id: Id<Venues>, name: Text }
data Named is Json { name: Name }

fn add_venue(dispatcher: Dispatcher, edit tx: Tx, new: Named) -> Created<Venue> {
  Created(
    row.required(
      tx.execute_one<Venue>(
        "insert into {access.all_venues(dispatcher)} (name) values ({new.name}) returning *"
      )
    )
  )
}
