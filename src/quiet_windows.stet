// Quiet windows: the periods in which a venue has promised that a room will be silent.
import error
import json { Json }
import sql { Row }
import server/db { Page, Tx }
import server/http { Created }
import server/row
import server/row_ids { Id }
import server/verbs { Verbs }
import ./access { Login, Manager, Person, Rooms }
import ./ids
import ./inputs { Paging, Time }
import ./pianos { Room }
import ./statuses

pub fn add_routes(edit router: http.Router<Login>) {
  router.query("GET /quiet-windows", list_windows)
  router.change("POST /quiet-windows", promise_window)
  router.change("DELETE /quiet-windows/:id", withdraw_window)
}

pub data QuietWindow is Json, Row {
  id: Int,
  room_id: Id<Rooms>,
  starts_at: Moment,
  ends_at: Moment,
}

data InRoom is http.Query { room_id: Id<Rooms>? = none }

fn list_windows(person: Person, edit tx: Tx, filter: InRoom, paging: Paging) -> Page<QuietWindow> {
  var windows = access.visible_windows(person)
  if filter.room_id is some(id) { windows = windows.where("room_id = {id}") }
  tx.page<QuietWindow>(windows, "starts_at, id", paging.page())
}

data NewWindow is Json { room_id: Id<Rooms>, starts_at: Time, ends_at: Time }

fn promise_window(manager: Manager, edit tx: Tx, new: NewWindow) -> Created<QuietWindow> {
  if new.ends_at <= new.starts_at {
    fail error.bad_request("A window has to end after it starts.")
  }

  room = error.found(tx.find<Room>(access.visible_rooms(manager.person()), new.room_id))
  Created(row.required(tx.execute_one<QuietWindow>("""
    insert into {access.own_windows(manager)} (id, venue_id, room_id, starts_at, ends_at)
    values ({ids.new_id()}, {room.venue_id}, {room.id}, {new.starts_at}, {new.ends_at}) returning *
    """)))
}

// The rule concert_visit_is_quiet would refuse this too, but its 409 has no code.
fn withdraw_window(manager: Manager, edit tx: Tx, id: Int) {
  windows = access.own_windows(manager)
  gone =
    error.found(tx.execute_one<QuietWindow>("delete from {windows} where id = {id} returning *"))
  disturbed = tx.one<Int>("""
    select id from {statuses.still_to_do(access.visible_visits(manager.person()))}
    where room_id = {gone.room_id} and ends_at > {gone.starts_at} and ends_at <= {gone.ends_at}
      and class = 'concert'
      and not exists (select 1 from {windows} quiet where quiet.room_id = visit.room_id
        and quiet.starts_at <= visit.starts_at and visit.ends_at <= quiet.ends_at)
    limit 1
    """)
  if disturbed is not none {
    fail error.conflict("A concert tuning is booked in that quiet window.", code: "window_needed")
  }
}
