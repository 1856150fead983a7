// Venues' rooms, and the pianos in them. The dispatcher keeps both lists, since a piano's class
// decides which allowance pays for it.
import error
import json { Json }
import sql { Row }
import server/db { Page, Tx }
import server/http { Created }
import server/row
import server/row_ids { Id }
import server/verbs { Verbs }
import ./access { Dispatcher, Login, Person, Pianos, Rooms, Venues }
import ./inputs { AtVenue, Name, Paging }
import ./statuses
import ./tuning { Class }
import ./venues { Venue }

pub fn add_routes(edit router: http.Router<Login>) {
  router.query("GET /rooms", list_rooms)
  router.change("POST /rooms", add_room)
  router.query("GET /pianos", list_pianos)
  router.change("POST /pianos", add_piano)
  router.change("PUT /pianos/:id/retired", set_retired)
  router.change("DELETE /pianos/:id", remove_piano)
}

pub data Room is Json, Row { id: Id<Rooms>, venue_id: Id<Venues>, name: Text }

fn list_rooms(person: Person, edit tx: Tx, filter: AtVenue, paging: Paging) -> Page<Room> {
  var rooms = access.visible_rooms(person)
  if filter.venue_id is some(id) { rooms = rooms.where("venue_id = {id}") }
  tx.page<Room>(rooms, "id", paging.page())
}

data NewRoom is Json { venue_id: Id<Venues>, name: Name }

fn add_room(dispatcher: Dispatcher, edit tx: Tx, new: NewRoom) -> Created<Room> {
  venue = error.found(tx.find<Venue>(access.all_venues(dispatcher), new.venue_id))
  Created(row.required(tx.execute_one<Room>("""
    insert into {access.all_rooms(dispatcher)} (venue_id, name) values ({venue.id}, {new.name})
    returning *
    """)))
}

pub data Piano is Json, Row {
  id: Id<Pianos>,
  venue_id: Id<Venues>,
  room_id: Id<Rooms>,
  name: Text,
  class: Class,
  is_retired: Bool,
}

fn list_pianos(person: Person, edit tx: Tx, filter: AtVenue, paging: Paging) -> Page<Piano> {
  var pianos = access.visible_pianos(person)
  if filter.venue_id is some(id) { pianos = pianos.where("venue_id = {id}") }
  tx.page<Piano>(pianos, "id", paging.page())
}

data NewPiano is Json { room_id: Id<Rooms>, name: Name, class: Class }

fn add_piano(dispatcher: Dispatcher, edit tx: Tx, new: NewPiano) -> Created<Piano> {
  room = error.found(tx.find<Room>(access.all_rooms(dispatcher), new.room_id))
  Created(row.required(tx.execute_one<Piano>("""
    insert into {access.all_pianos(dispatcher)} (venue_id, room_id, name, class)
    values ({room.venue_id}, {room.id}, {new.name}, {new.class}) returning *
    """)))
}

data Retirement is Json { is_retired: Bool }

// The rule retired_piano_has_no_work would refuse this too, but with no code.
fn set_retired(dispatcher: Dispatcher, edit tx: Tx, id: Id<Pianos>, wanted: Retirement) -> Piano {
  unfinished = statuses.still_to_do(access.all_visits(dispatcher))
  if wanted.is_retired
      and tx.one<Int>("select id from {unfinished} where piano_id = {id} limit 1") is not none {
    fail error.conflict("That piano has a visit that's still to be done.", code: "has_visits")
  }

  error.found(tx.execute_one<Piano>("""
    update {access.all_pianos(dispatcher)} set is_retired = {wanted.is_retired}
    where id = {id} returning *
    """))
}

// This is for a piano that was entered by mistake.
fn remove_piano(dispatcher: Dispatcher, edit tx: Tx, id: Id<Pianos>) {
  visits = access.all_visits(dispatcher)
  if tx.one<Int>("select id from {visits} where piano_id = {id} limit 1") is not none {
    fail error.conflict("Visits have been booked for that piano.", code: "has_visits")
  }

  tx.must_change("delete from {access.all_pianos(dispatcher)} where id = {id}")
}
