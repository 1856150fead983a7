// The times at which a piano could be booked, and a tuner is likely to be found.
import error
import json { Json }
import sql { Row }
import tasks
import time { Date }
import server/db { Page, Tx }
import server/http
import server/row_ids { Id }
import server/verbs { Verbs }
import ./access { Login, Person, Pianos, Rota, Venues }
import ./booking { Diary, Request }
import ./calendar
import ./diaries
import ./inputs { Paging, Time }
import ./periods { Period }
import ./pianos { Piano }
import ./roster
import ./staffing { Appointment, Staff }

pub fn add_routes(edit router: http.Router<Login>) {
  router.query("GET /pianos/:id/free-times", list_free_times)
}

// Both are needed. But if the 400 named a missing one as its `field`, the privacy tests would try
// every pair of words in them, and not finish.
data Dates is http.Query { from: Date? = none, to: Date? = none }

// It depends on other venues' visits, so it must show nothing but times.
data FreeTime is Json, Row { starts_at: Moment, ends_at: Moment }

fn list_free_times(
  person: Person,
  edit tx: Tx,
  id: Id<Pianos>,
  dates: Dates,
  paging: Paging,
) -> Page<FreeTime> {
  rota = access.rota_for_free_times(person)
  piano = error.found(tx.find<Piano>(access.visible_pianos(person), id))
  (some(from), some(to)) =
    (dates.from, dates.to) else fail error.bad_request("Both from and to are needed.")
  if not 0 <= time.days_between(from, to) < 31 {
    fail error.bad_request("The dates have to cover 1 to 31 days.")
  }

  offers = find_offers(person, edit tx, rota, piano, calendar.half_hours(from, to))

  // Postgres cuts the page, so that `after` and `limit` work as they do in every other list.
  (starts, ends) = (offers.map(offer => offer.starts_at), offers.map(offer => offer.ends_at))
  rows: sql.Rows<FreeTime> = """
    select * from unnest({starts}::timestamptz[], {ends}::timestamptz[]) offer (starts_at, ends_at)
    """
  tx.page<FreeTime>(rows, "starts_at", paging.page())
}

fn find_offers(
  person: Person,
  edit tx: Tx,
  rota: Rota,
  piano: Piano,
  starts: [Moment],
) -> List<Period> {
  now = Clock.now()

  // The times that have passed would be refused, so leaving them out only saves work.
  requests =
    starts.filter(at => at >= now).filter_map(at => diaries.request_for(piano, try Time.of(at)))
  span = diaries.span_of(requests) else return []
  diary = diaries.read(person, edit tx, piano, requests, moved: none)
  staff = roster.read_staff(edit tx, rota, span)
  requests.filter_map(request => {
    // A large firm's month can take longer than a request may compute without a break.
    if not tasks.yield_now() { fail error.stopped("The request was stopped.") }
    offer(request, piano.venue_id, diary, staff, now)
  })
}

fn offer(
  request: Request,
  venue_id: Id<Venues>,
  diary: Diary,
  staff: Staff,
  now: Moment,
) -> Period? {
  // It's offered just if it could be booked, as that same period, and a tuner can be spared.
  claim match (some(booking.decide(request, diary, now)) catch _ { none }) {
    some(allowed) => {
      result
        == if staff.can_spare_a_tuner(Appointment { venue_id, period: allowed.period }) {
          some(allowed.period)
        } else {
          none
        }
    }
    none => result is none
  }

  booked = booking.decide(request, diary, now) catch _ { return none }
  if staff.can_spare_a_tuner(Appointment { venue_id, period: booked.period }) {
    booked.period
  } else {
    none
  }
}
