// The times at which a piano could be booked, and a tuner is likely to be found.
import error
import json { Json }
import sql { Row }
import tasks
import time { Date }
import server/db { Page, Tx }
import server/http
import server/row_ids { Id }
import server/verbs { Verbs }
import ./access { Login, Person, Pianos, Rota, Venues }
import ./booking { Diary, Request }
import ./calendar
import ./contracts { Contract }
import ./inputs { Paging, Time }
import ./periods { Period }
import ./pianos { Piano }
import ./roster
import ./staffing { Appointment, Staff }
import ./statuses

pub fn add_routes(edit router: http.Router<Login>) {
  router.query("GET /pianos/:id/free-times", list_free_times)
}

// Both are needed. But if the 400 named a missing one as its `field`, the privacy tests would try
// every pair of words in them, and not finish.
data Dates is http.Query { from: Date? = none, to: Date? = none }

// It depends on other venues' visits, so it must show nothing but times.
data FreeTime is Json, Row { starts_at: Moment, ends_at: Moment }

fn list_free_times(
  person: Person,
  edit tx: Tx,
  id: Id<Pianos>,
  dates: Dates,
  paging: Paging,
) -> Page<FreeTime> {
  rota = access.rota_for_free_times(person)
  piano = error.found(tx.find<Piano>(access.visible_pianos(person), id))
  (some(from), some(to)) =
    (dates.from, dates.to) else fail error.bad_request("Both from and to are needed.")
  if not 0 <= time.days_between(from, to) < 31 {
    fail error.bad_request("The dates have to cover 1 to 31 days.")
  }

  offers = find_offers(person, edit tx, rota, piano, calendar.half_hours(from, to))

  // Postgres cuts the page, so that `after` and `limit` work as they do in every other list.
  (starts, ends) = (offers.map(offer => offer.starts_at), offers.map(offer => offer.ends_at))
  rows: sql.Rows<FreeTime> = """
    select * from unnest({starts}::timestamptz[], {ends}::timestamptz[]) offer (starts_at, ends_at)
    """
  tx.page<FreeTime>(rows, "starts_at", paging.page())
}

fn find_offers(
  person: Person,
  edit tx: Tx,
  rota: Rota,
  piano: Piano,
  starts: [Moment],
) -> List<Period> {
  now = Clock.now()

  // A booking can only name a Time, and Postgres can't be asked about every date that has passed.
  requests = starts.filter(at => at >= now).filter_map(at => {
    Request {
      piano_id: piano.id,
      class: piano.class,
      is_retired: piano.is_retired,
      starts_at: try Time.of(at),
      day: calendar.date_of(at),
    }
  })

  (first, last) = (requests.first() else return [], requests[requests.size - 1])
  span = Period { starts_at: first.starts_at, ends_at: last.period().ends_at }
  diary = read_diary(person, edit tx, piano, span)
  staff = roster.read_staff(edit tx, rota, span)
  requests.filter_map(request => {
    // A large firm's month can take longer than a request may compute without a break.
    if not tasks.yield_now() { fail error.stopped("The request was stopped.") }
    offer(request, piano.venue_id, diary, staff, now)
  })
}

fn offer(
  request: Request,
  venue_id: Id<Venues>,
  diary: Diary,
  staff: Staff,
  now: Moment,
) -> Period? {
  // It's offered just if it could be booked, as that same period, and a tuner can be spared.
  claim match (some(booking.decide(request, diary, now)) catch _ { none }) {
    some(allowed) => {
      result
        == if staff.can_spare_a_tuner(Appointment { venue_id, period: allowed.period }) {
          some(allowed.period)
        } else {
          none
        }
    }
    none => result is none
  }

  booked = booking.decide(request, diary, now) catch _ { return none }
  if staff.can_spare_a_tuner(Appointment { venue_id, period: booked.period }) {
    booked.period
  } else {
    none
  }
}

// All that bears on booking the piano for a visit inside `span`.
fn read_diary(person: Person, edit tx: Tx, piano: Piano, span: Period) -> Diary {
  Diary {
    contracts: tx.all<Contract>("""
      select * from {contracts.with_use(person)} contract
      where venue_id = {piano.venue_id}
        and ends_on >= {calendar.date_of(span.starts_at)} and starts_on <= {calendar.date_of(span.ends_at)}
      """),
    quiet: tx.all<Period>("""
      select starts_at, ends_at from {access.visible_windows(person)}
      where room_id = {piano.room_id} and ends_at > {span.starts_at} and starts_at < {span.ends_at}
      """),
    taken: tx.all<Period>("""
      select starts_at, ends_at from {statuses.standing(access.visible_visits(person))}
      where room_id = {piano.room_id} and ends_at > {span.starts_at} and starts_at < {span.ends_at}
      """),
  }
}
