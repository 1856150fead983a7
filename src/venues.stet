// The venues that the firm looks after.
import json { Json }
import sql { Row }
import server/db { Page, Tx }
import server/http { Created }
import server/row
import server/row_ids { Id }
import server/verbs { Verbs }
import ./access { Dispatcher, Login, Person, Venues }
import ./inputs { Name, Paging }

pub fn add_routes(edit router: http.Router<Login>) {
  router.query("GET /venues", list_venues)
  router.change("POST /venues", add_venue)
}

pub data Venue is Json, Row { id: Id<Venues>, name: Text }

fn list_venues(person: Person, edit tx: Tx, paging: Paging) -> Page<Venue> {
  tx.page<Venue>(access.visible_venues(person), "id", paging.page())
}

data Named is Json { name: Name }

fn add_venue(dispatcher: Dispatcher, edit tx: Tx, new: Named) -> Created<Venue> {
  Created(row.required(tx.execute_one<Venue>("""
    insert into {access.all_venues(dispatcher)} (name) values ({new.name}) returning *
    """)))
}
