// The routes for visits. booking.stet decides what may be booked, and visit.stet what may change.
import error
import json { Json }
import sql
import server/db { Db, Page, Tx }
import server/http { Created }
import server/row_ids { Id }
import server/verbs { Verbs }
import ./access { Dispatcher, Login, Manager, Person, Pianos, Venues, Visits }
import ./assignments
import ./booking { Booking, Refusal }
import ./calendar
import ./diaries
import ./ids
import ./inputs { Paging, Time }
import ./pianos { Piano }
import ./visit { Action, Move, Readings, Status, Visit }

pub fn add_routes(edit router: http.Router<Login>) {
  router.query("GET /visits", list_visits)
  router.query("GET /visits/:id", show_visit)
  router.change("POST /visits", request_visit)
  router.change("PUT /visits/:id/time", move_visit)
  router.change("POST /visits/:id/check-in", check_in)
  router.change("PUT /visits/:id/readings", record_readings)
  router.change("POST /visits/:id/cancel", cancel_visit)
  router.change("POST /visits/:id/void", void_visit)
}

data Filter is http.Query {
  venue_id: Id<Venues>? = none,
  piano_id: Id<Pianos>? = none,
  tuner_id: Int? = none,
  status: Status? = none,
  from: Time? = none,
}

fn list_visits(person: Person, edit tx: Tx, filter: Filter, paging: Paging) -> Page<Visit> {
  var visits = access.visible_visits(person)
  if filter.venue_id is some(id) { visits = visits.where("venue_id = {id}") }
  if filter.piano_id is some(id) { visits = visits.where("piano_id = {id}") }
  if filter.tuner_id is some(id) { visits = visits.where("tuner_id = {id}") }
  if filter.status is some(status) { visits = visits.where("status = {status}") }
  if filter.from is some(from) { visits = visits.where("starts_at >= {from}") }
  tx.page<Visit>(visits, "starts_at, id", paging.page())
}

fn show_visit(person: Person, edit tx: Tx, id: Int) -> Visit {
  error.found(tx.find<Visit>(access.visible_visits(person), id))
}

data NewVisit is Json { piano_id: Id<Pianos>, starts_at: Time }

fn request_visit(manager: Manager, edit tx: Tx, new: NewVisit) -> Created<Visit> {
  // A request adds one visit at most, and that's the one in its reply.
  claim add_visit.calls.size <= 1
  claim if succeeds {
    any add_visit(_, _, _, _) returned added { added == result.value }
  }

  // It's what `decide_time` allowed for the piano and time that were asked for, with every other
  // visit counted. That function's claims say the rest.
  claim before add_visit(_, _, piano, booked) {
    (any Tx.find<Piano, sql.Rows<Pianos>, Id<Pianos>>(_, _, id) returned found {
      id == new.piano_id and found == some(piano)
    })
      and (any decide_time(_, _, subject, at, moved) returned decided {
        subject == piano and at == new.starts_at and moved is none and decided == booked
      })
  }

  piano = error.found(tx.find<Piano>(access.visible_pianos(manager.person()), new.piano_id))
  booked = decide_time(manager.person(), edit tx, piano, new.starts_at, moved: none)
  Created(add_visit(manager, edit tx, piano, booked))
}

// A visit that's being `moved` isn't counted against its own new time.
fn decide_time(person: Person, edit tx: Tx, piano: Piano, starts_at: Time, moved: Int?) -> Booking {
  // It's what `decide` allowed for that piano and time, by the clock, on the diary that was read.
  claim if succeeds {
    result.request.piano_id == piano.id
      and result.request.class == piano.class
      and not piano.is_retired
      and result.request.starts_at == starts_at
      and (any calendar.date_of(at) returned day { at == starts_at and day == result.request.day })
      and (any booking.decide(_, _, _) returned decided { decided == result })
  }

  claim before booking.decide(request, diary, now) {
    (any diaries.read(_, _, subject, asked, left_out) returned stored {
      subject == piano and asked == [request] and left_out == moved and stored == diary
    }) and last Clock.now returned now
  }

  request = diaries.request_for(piano, starts_at)
  diary = diaries.read(person, edit tx, piano, [request], moved)
  booking.decide(request, diary, Clock.now()) catch reason { fail refused(reason) }
}

fn refused(reason: Refusal) -> error.Error { error.conflict(reason.message, code: "{reason}") }

// The row is itself the draw on the allowance, so there's no counter to keep in step with it. It
// can only conflict with a visit that has taken the room since the diary was read.
fn add_visit(manager: Manager, edit tx: Tx, piano: Piano, booked: Booking) -> Visit {
  tx.execute_one<Visit>("""
    insert into {access.own_visits(manager)}
      (id, venue_id, room_id, piano_id, class, contract_id, day, starts_at, ends_at, utc_offset)
    values ({ids.new_id()}, {piano.venue_id}, {piano.room_id}, {booked.request.piano_id},
      {booked.request.class}, {booked.contract_id}, {booked.request.day}, {booked.period.starts_at},
      {booked.period.ends_at}, {calendar.utc_offset_at(booked.period.starts_at)})
    on conflict do nothing returning *
    """)
    else fail refused(:room_taken)
}

data NewTime is Json { starts_at: Time }

fn move_visit(person: Person, edit tx: Tx, id: Int, new: NewTime) -> Visit {
  claim if succeeds { result.starts_at == new.starts_at }

  // It has to be a visit that the caller may move, even to name the time that it has. That then
  // changes nothing.
  claim if succeeds {
    any find_movable(caller, _, sought) returned current {
      caller.job == person.job
        and sought == id
        and (current.starts_at != new.starts_at or result == current)
    }
  }

  // Only this visit is changed, and only to what was decided for its piano, without counting it.
  claim before change_visit(caller, _, changed, action) {
    caller.job == person.job
      and changed == id
      and action is :move(to)
      and any find_movable(_, _, visit_id) returned current {
        visit_id == id
          and current.starts_at != new.starts_at
          and any Tx.find<Piano, sql.Rows<Pianos>, Id<Pianos>>(_, _, sought) returned found {
            sought == current.piano_id and any decide_time(_, _, piano, at, moved) returned booked {
              found == some(piano)
                and at == new.starts_at
                and moved == some(id)
                and booked == to.booked
            }
          }
      }
  }

  // For the dispatcher, its tuner counts as free just if they were found so for the new time.
  claim before change_visit(_, _, _, action) {
    if action is :move(to) and person.job == :dispatcher {
      any assignments.can_keep_tuner(_, _, subject, period) returned is_free {
        is_free == to.is_tuner_free
          and period == to.booked.period
          and any find_movable(_, _, visit_id) returned current {
            visit_id == id and current == subject
          }
      }
    }
  }

  current = find_movable(person, edit tx, id)
  if new.starts_at == current.starts_at { return current }

  piano = error.found(tx.find<Piano>(access.visible_pianos(person), current.piano_id))

  // A room's moves take turns. Otherwise those to one time each wait in the constraint for the
  // others, and with enough of them the deadlocks never clear. A booking's `on conflict` backs off.
  access.lock_room(edit tx, piano.room_id)
  booked = decide_time(person, edit tx, piano, new.starts_at, moved: id)
  is_tuner_free = person.as_dispatcher() is some(dispatcher)
    and assignments.can_keep_tuner(dispatcher, edit tx, current, booked.period)
  to = Move { booked, utc_offset: calendar.utc_offset_at(new.starts_at), is_tuner_free }

  // Another visit may have taken the room since the diary was read. An update has no `on conflict`,
  // so this gives the constraint's refusal its code.
  tx.savepoint(nested => change_visit(person, edit nested, id, :move(to))) catch e {
    if e.cause == :duplicate("one_tuning_per_room") { fail refused(:room_taken) }
    fail e
  }
}

fn check_in(person: Person, edit tx: Tx, id: Int) -> Visit {
  claim if succeeds { result.status == :attended and is_its_tuner(person, result) }

  change_visit(person, edit tx, id, :check_in)
}

fn record_readings(person: Person, edit tx: Tx, id: Int, readings: Readings) -> Visit {
  claim if succeeds {
    is_its_tuner(person, result)
      and result.pitch_before == some(readings.pitch_before)
      and result.pitch_after == some(readings.pitch_after)
  }

  change_visit(person, edit tx, id, :record(readings))
}

spec fn is_its_tuner(person: Person, visit: Visit) -> Bool {
  person.job is :tuner(id) and visit.tuner_id == some(id)
}

fn cancel_visit(person: Person, edit tx: Tx, id: Int) -> Visit {
  claim if succeeds { result.status == :canceled }

  change_visit(person, edit tx, id, :cancel)
}

// This is for readings that were recorded by mistake.
fn void_visit(dispatcher: Dispatcher, edit tx: Tx, id: Int) -> Visit {
  claim if succeeds { result.status == :canceled }

  change_visit(access.as_person(dispatcher), edit tx, id, :void)
}

// Refuses a caller or a visit before a move's new time is looked at.
fn find_movable(person: Person, edit tx: Tx, id: Int) -> Visit {
  claim if succeeds {
    result.why_not_move(person.job) is none
      and any Tx.find<Visit, sql.Rows<Visits>, Int>(_, _, sought) returned found {
        sought == id and found == some(result)
      }
  }

  claim never uses Db.write

  current = error.found(tx.find<Visit>(access.visible_visits(person), id))
  if current.why_not_move(person.job) is some(reason) { fail refused_change(reason) }
  current
}

// Every change to a booked visit goes through here.
pub fn change_visit(person: Person, edit tx: Tx, id: Int, action: Action) -> Visit {
  // What's saved is what `Visit.after` made of the visit with this id, for this caller and action.
  claim before Tx.save<Visits, sql.Everyone, Visit>(_, _, stored, saved) {
    (any Tx.find<Visit, sql.Writable<Visits, sql.Everyone>, Int>(_, _, sought) returned found {
      sought == id and found == some(stored)
    })
      and (any Visit.after(visit, by, taken, _) returned decided {
        visit == stored and by == person.job and taken == action and decided == saved
      })
  }

  claim before Visit.after(_, _, _, now) { last Clock.now returned now }

  // The reply is what was saved, and nothing else is written.
  claim if succeeds {
    any Tx.save<Visits, sql.Everyone, Visit>(_, _, _, saved) returned _ { saved == result }
  }

  claim Tx.save.calls.size <= 1
  claim never uses Db.write except [Tx.save]

  visits = access.changeable_visits(person)
  before = error.found(tx.find<Visit>(visits, id))
  after = before.after(person.job, action, Clock.now()) catch reason { fail refused_change(reason) }
  tx.save(visits, before, after)
  after
}

fn refused_change(reason: visit.Refusal) -> error.Error {
  error.new(reason.http_status, reason.message, code: "{reason}")
}
