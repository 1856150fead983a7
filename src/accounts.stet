// The dispatcher adds accounts, and hands out their tokens.
import error
import json { Json }
import sql { Row }
import server/auth
import server/db { Page, Tx }
import server/http { Created }
import server/row
import server/row_ids { Id }
import server/verbs { Verbs }
import ./access { Accounts, Dispatcher, Login, Role, Venues }
import ./inputs { Name, Paging }
import ./venues { Venue }

pub fn add_routes(edit router: http.Router<Login>) {
  router.query("GET /accounts", list_accounts)
  router.change("POST /accounts", add_account)

  // A token is never stored, so a retry can't be sent the same one. It gets a new one.
  router.change("POST /accounts/:id/token", replace_token, key: :ignored)
  router.change("DELETE /accounts/:id/token", revoke_token, key: :ignored)
}

data Account is Json, Row { id: Id<Accounts>, name: Text, role: Role, venue_id: Id<Venues>? }

fn list_accounts(dispatcher: Dispatcher, edit tx: Tx, paging: Paging) -> Page<Account> {
  tx.page<Account>(access.all_accounts(dispatcher), "id", paging.page())
}

data NewAccount is Json { name: Name, role: Role, venue_id: Id<Venues>? }

fn add_account(dispatcher: Dispatcher, edit tx: Tx, new: NewAccount) -> Created<Account> {
  if (new.role == :manager) != (new.venue_id is not none) {
    fail error.bad_request("A manager needs a venue_id, and nobody else has one.")
  }

  if new.venue_id is some(id) {
    _ = error.found(tx.find<Venue>(access.all_venues(dispatcher), id))
  }

  Created(row.required(tx.execute_one<Account>("""
    insert into {access.all_accounts(dispatcher)} (name, role, venue_id)
    values ({new.name}, {new.role}, {new.venue_id}) returning *
    """)))
}

// The account's last token stops working.
fn replace_token(dispatcher: Dispatcher, edit tx: Tx, id: Int) -> http.Response {
  token = auth.new_token()
  store_token(dispatcher, edit tx, id, token.hash)
  http.json_with_token(201, "token", token)
}

fn revoke_token(dispatcher: Dispatcher, edit tx: Tx, id: Int) {
  store_token(dispatcher, edit tx, id, none)
}

fn store_token(dispatcher: Dispatcher, edit tx: Tx, id: Int, hash: [u8; 32]?) {
  if id == access.first_dispatcher_id {
    fail error.conflict("That account's token is a setting.", code: "token_is_a_setting")
  }

  tx.must_change("update {access.all_accounts(dispatcher)} set token_hash = {hash} where id = {id}")
}
