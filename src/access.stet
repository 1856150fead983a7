// Who is calling, and which rows they may reach. A statement takes each table from one of these
// functions, so a handler can't forget whose rows it's allowed.
import keys
import sql
import server/auth
import server/http { Staff }
import server/row_ids
import server/tables

// ## Callers

pub const dispatcher_rank = 1

pub type Dispatcher = Staff<Text>

const first_dispatcher_id: Str = "1"

pub fn sign_in(request: http.SignInRequest, dispatcher_token: keys.Key) -> auth.SignIn<Text> {
  proof = auth.verify_key("DISPATCHER_TOKEN", request.bearer(), dispatcher_token) catch e {
    return auth.key_unavailable(e)
  }

  auth.by_proof_lookup(proof, _ => :found(copy first_dispatcher_id, dispatcher_rank))
}

// ## Tables

pub type Venues {}
Venues is tables.Shared { name = "venue" }

pub Venues is row_ids.Table {
  Key = Int
  fn column() -> row_ids.Column { Venues.whole().ids_in("id") }
}

pub fn all_venues(_: Dispatcher) -> sql.Writable<Venues, sql.Everyone> { Venues.rows() }
