// The routes that give a visit its time, by booking or moving it. booking.stet decides what may be
// booked, on the facts that diaries.stet gathers.
import error
import json { Json }
import sql
import server/db { Tx }
import server/http { Created }
import server/row_ids { Id }
import server/verbs { Verbs }
import ./access { Login, Manager, Person, Pianos }
import ./assignments
import ./booking { Booking, Refusal }
import ./calendar
import ./diaries
import ./ids
import ./inputs { Time }
import ./pianos { Piano }
import ./visit { Move, Visit }
import ./visits

pub fn add_routes(edit router: http.Router<Login>) {
  router.change("POST /visits", request_visit)
  router.change("PUT /visits/:id/time", move_visit)
}

data NewVisit is Json { piano_id: Id<Pianos>, starts_at: Time }

fn request_visit(manager: Manager, edit tx: Tx, new: NewVisit) -> Created<Visit> {
  // A request adds one visit at most, and that's the one in its reply.
  claim add_visit.calls.size <= 1
  claim if succeeds {
    any add_visit(_, _, _, _) returned added { added == result.value }
  }

  // It's what `decide_time` allowed for the piano and time that were asked for, with every other
  // visit counted. That function's claims say the rest.
  claim before add_visit(_, _, piano, booked) {
    (any Tx.find<Piano, sql.Rows<Pianos>, Id<Pianos>>(_, _, id) returned found {
      id == new.piano_id and found == some(piano)
    })
      and (any decide_time(_, _, subject, at, moved) returned decided {
        subject == piano and at == new.starts_at and moved is none and decided == booked
      })
  }

  piano = error.found(tx.find<Piano>(access.visible_pianos(manager.person()), new.piano_id))
  booked = decide_time(manager.person(), edit tx, piano, new.starts_at, moved: none)
  Created(add_visit(manager, edit tx, piano, booked))
}

// A visit that's being `moved` isn't counted against its own new time.
fn decide_time(person: Person, edit tx: Tx, piano: Piano, starts_at: Time, moved: Int?) -> Booking {
  // It's what `decide` allowed for that piano and time, by the clock, on the diary that was read.
  claim if succeeds {
    result.request.piano_id == piano.id
      and result.request.class == piano.class
      and not piano.is_retired
      and result.request.starts_at == starts_at
      and (any calendar.date_of(at) returned day { at == starts_at and day == result.request.day })
      and (any booking.decide(_, _, _) returned decided { decided == result })
  }

  claim before booking.decide(request, diary, now) {
    (any diaries.read(_, _, subject, asked, left_out) returned stored {
      subject == piano and asked == [request] and left_out == moved and stored == diary
    }) and last Clock.now returned now
  }

  request = diaries.request_for(piano, starts_at)
  diary = diaries.read(person, edit tx, piano, [request], moved)
  booking.decide(request, diary, Clock.now()) catch reason { fail refused(reason) }
}

fn refused(reason: Refusal) -> error.Error { error.conflict(reason.message, code: "{reason}") }

// The row is itself the draw on the allowance, so there's no counter to keep in step with it. It
// can only conflict with a visit that has taken the room since the diary was read.
fn add_visit(manager: Manager, edit tx: Tx, piano: Piano, booked: Booking) -> Visit {
  tx.execute_one<Visit>("""
    insert into {access.own_visits(manager)}
      (id, venue_id, room_id, piano_id, class, contract_id, day, starts_at, ends_at, utc_offset)
    values ({ids.new_id()}, {piano.venue_id}, {piano.room_id}, {booked.request.piano_id},
      {booked.request.class}, {booked.contract_id}, {booked.request.day}, {booked.period.starts_at},
      {booked.period.ends_at}, {calendar.utc_offset_at(booked.period.starts_at)})
    on conflict do nothing returning *
    """)
    else fail refused(:room_taken)
}

data NewTime is Json { starts_at: Time }

fn move_visit(person: Person, edit tx: Tx, id: Int, new: NewTime) -> Visit {
  claim if succeeds { result.starts_at == new.starts_at }

  // It has to be a visit that the caller may move, even to name the time that it has. That then
  // changes nothing.
  claim if succeeds {
    any visits.find_movable(caller, _, sought) returned current {
      caller.job == person.job
        and sought == id
        and (current.starts_at != new.starts_at or result == current)
    }
  }

  // Only this visit is changed, and only to what was decided for its piano, without counting it.
  claim before visits.change_visit(caller, _, changed, action) {
    caller.job == person.job
      and changed == id
      and action is :move(to)
      and any visits.find_movable(_, _, visit_id) returned current {
        visit_id == id
          and current.starts_at != new.starts_at
          and any Tx.find<Piano, sql.Rows<Pianos>, Id<Pianos>>(_, _, sought) returned found {
            sought == current.piano_id and any decide_time(_, _, piano, at, moved) returned booked {
              found == some(piano)
                and at == new.starts_at
                and moved == some(id)
                and booked == to.booked
            }
          }
      }
  }

  // For the dispatcher, its tuner counts as free just if they were found so for the new time.
  claim before visits.change_visit(_, _, _, action) {
    if action is :move(to) and person.job == :dispatcher {
      any assignments.can_keep_tuner(_, _, subject, period) returned is_free {
        is_free == to.is_tuner_free
          and period == to.booked.period
          and any visits.find_movable(_, _, visit_id) returned current {
            visit_id == id and current == subject
          }
      }
    }
  }

  current = visits.find_movable(person, edit tx, id)
  if new.starts_at == current.starts_at { return current }

  piano = error.found(tx.find<Piano>(access.visible_pianos(person), current.piano_id))

  // A room's moves take turns. Otherwise those to one time each wait in the constraint for the
  // others, and with enough of them the deadlocks never clear. A booking's `on conflict` backs off.
  access.lock_room(edit tx, piano.room_id)
  booked = decide_time(person, edit tx, piano, new.starts_at, moved: id)
  is_tuner_free = person.as_dispatcher() is some(dispatcher)
    and assignments.can_keep_tuner(dispatcher, edit tx, current, booked.period)
  to = Move { booked, utc_offset: calendar.utc_offset_at(new.starts_at), is_tuner_free }

  // Another visit may have taken the room since the diary was read. An update has no `on conflict`,
  // so this gives the constraint's refusal its code.
  tx.savepoint(nested => visits.change_visit(person, edit nested, id, :move(to))) catch e {
    if e.cause == :duplicate("one_tuning_per_room") { fail refused(:room_taken) }
    fail e
  }
}
