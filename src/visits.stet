// The routes that show a visit, or take it from its check-in to its end. Every change to a visit is
// saved here, once visit.stet has allowed it. scheduling.stet books and moves visits, and
// assignments.stet gives them tuners.
import error
import sql
import server/db { Db, Page, Tx }
import server/http
import server/row_ids { Id }
import server/verbs { Verbs }
import ./access { Dispatcher, Login, Person, Pianos, Venues, Visits }
import ./inputs { Paging, Time }
import ./visit { Action, Readings, Refusal, Status, Visit }

pub fn add_routes(edit router: http.Router<Login>) {
  router.query("GET /visits", list_visits)
  router.query("GET /visits/:id", show_visit)
  router.change("POST /visits/:id/check-in", check_in)
  router.change("PUT /visits/:id/readings", record_readings)
  router.change("POST /visits/:id/cancel", cancel_visit)
  router.change("POST /visits/:id/void", void_visit)
}

data Filter is http.Query {
  venue_id: Id<Venues>? = none,
  piano_id: Id<Pianos>? = none,
  tuner_id: Int? = none,
  status: Status? = none,
  from: Time? = none,
}

fn list_visits(person: Person, edit tx: Tx, filter: Filter, paging: Paging) -> Page<Visit> {
  var visits = access.visible_visits(person)
  if filter.venue_id is some(id) { visits = visits.where("venue_id = {id}") }
  if filter.piano_id is some(id) { visits = visits.where("piano_id = {id}") }
  if filter.tuner_id is some(id) { visits = visits.where("tuner_id = {id}") }
  if filter.status is some(status) { visits = visits.where("status = {status}") }
  if filter.from is some(from) { visits = visits.where("starts_at >= {from}") }
  tx.page<Visit>(visits, "starts_at, id", paging.page())
}

fn show_visit(person: Person, edit tx: Tx, id: Int) -> Visit {
  error.found(tx.find<Visit>(access.visible_visits(person), id))
}

fn check_in(person: Person, edit tx: Tx, id: Int) -> Visit {
  claim if succeeds { result.status == :attended and is_its_tuner(person, result) }

  change_visit(person, edit tx, id, :check_in)
}

fn record_readings(person: Person, edit tx: Tx, id: Int, readings: Readings) -> Visit {
  claim if succeeds {
    is_its_tuner(person, result)
      and result.pitch_before == some(readings.pitch_before)
      and result.pitch_after == some(readings.pitch_after)
  }

  change_visit(person, edit tx, id, :record(readings))
}

spec fn is_its_tuner(person: Person, visit: Visit) -> Bool {
  person.job is :tuner(id) and visit.tuner_id == some(id)
}

fn cancel_visit(person: Person, edit tx: Tx, id: Int) -> Visit {
  claim if succeeds { result.status == :canceled }

  change_visit(person, edit tx, id, :cancel)
}

// This is for readings that were recorded by mistake.
fn void_visit(dispatcher: Dispatcher, edit tx: Tx, id: Int) -> Visit {
  claim if succeeds { result.status == :canceled }

  change_visit(access.as_person(dispatcher), edit tx, id, :void)
}

// Refuses a caller or a visit before a move's new time is looked at.
pub fn find_movable(person: Person, edit tx: Tx, id: Int) -> Visit {
  claim if succeeds {
    result.why_not_move(person.job) is none
      and any Tx.find<Visit, sql.Rows<Visits>, Int>(_, _, sought) returned found {
        sought == id and found == some(result)
      }
  }

  claim never uses Db.write

  current = error.found(tx.find<Visit>(access.visible_visits(person), id))
  if current.why_not_move(person.job) is some(reason) { fail refused(reason) }
  current
}

// Every change to a booked visit goes through here.
pub fn change_visit(person: Person, edit tx: Tx, id: Int, action: Action) -> Visit {
  // What's saved is what `Visit.after` made of the visit with this id, for this caller and action.
  claim before Tx.save<Visits, sql.Everyone, Visit>(_, _, stored, saved) {
    (any Tx.find<Visit, sql.Writable<Visits, sql.Everyone>, Int>(_, _, sought) returned found {
      sought == id and found == some(stored)
    })
      and (any Visit.after(visit, by, taken, _) returned decided {
        visit == stored and by == person.job and taken == action and decided == saved
      })
  }

  claim before Visit.after(_, _, _, now) { last Clock.now returned now }

  // The reply is what was saved, and nothing else is written.
  claim if succeeds {
    any Tx.save<Visits, sql.Everyone, Visit>(_, _, _, saved) returned _ { saved == result }
  }

  claim Tx.save.calls.size <= 1
  claim never uses Db.write except [Tx.save]

  visits = access.changeable_visits(person)
  before = error.found(tx.find<Visit>(visits, id))
  after = before.after(person.job, action, Clock.now()) catch reason { fail refused(reason) }
  tx.save(visits, before, after)
  after
}

fn refused(reason: Refusal) -> error.Error {
  error.new(reason.http_status, reason.message, code: "{reason}")
}
