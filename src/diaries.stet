// Gathers the facts that booking.stet decides on. Bookings, moves and free times all get them here,
// so a time that's offered is judged just as its booking will be (rule 10 in NOTES.md).
import sql
import server/db { Tx }
import ./access { Person }
import ./booking { Diary, Request }
import ./calendar
import ./contracts { Contract }
import ./inputs { Time }
import ./periods { Period }
import ./pianos { Piano }
import ./statuses

pub fn request_for(piano: Piano, starts_at: Time) -> Request {
  Request {
    piano_id: piano.id,
    class: piano.class,
    is_retired: piano.is_retired,
    starts_at,
    day: calendar.date_of(starts_at),
  }
}

// The time that has to be read for `requests`, which are in order of start. Postgres has no year 0,
// which a zone or a travel time can reach from the year 1. So this leaves out both of those years,
// whose requests are refused whatever is read.
pub fn span_of(requests: [Request]) -> Period? {
  first = try requests.first_where(request => request.day.year > 1)
  Period { starts_at: first.starts_at, ends_at: requests[requests.size - 1].period().ends_at }
}

// Reads only what bears on `requests`, so that other bookings seldom conflict with them. A visit
// that's being `moved` isn't counted, so it takes up neither its room nor a tuning.
pub fn read(person: Person, edit tx: Tx, piano: Piano, requests: [Request], moved: Int?) -> Diary {
  span = span_of(requests) else return Diary { contracts: [], quiet: [], taken: [] }
  first_end = span.starts_at + piano.class.visit_length
  last_start = span.ends_at - piano.class.visit_length
  var visits = access.visible_visits(person)
  if moved is some(id) { visits = visits.where("id <> {id}") }

  // A room may have any number of windows. With a single request, each that's found covers it, so
  // one is enough.
  limit: sql.Fragment<Period> = if requests.size == 1 { "limit 1" } else { "limit all" }
  Diary {
    contracts: tx.all<Contract>("""
      select * from {contracts.with_use_by(person, visits)} contract
      where venue_id = {piano.venue_id}
        and ends_on >= {calendar.date_of(span.starts_at)} and starts_on <= {calendar.date_of(last_start)}
      """),
    quiet: tx.all<Period>("""
      select starts_at, ends_at from {access.visible_windows(person)}
      where room_id = {piano.room_id} and ends_at >= {first_end} and starts_at <= {last_start} {limit}
      """),
    taken: tx.all<Period>("""
      select starts_at, ends_at from {statuses.standing(visits)}
      where room_id = {piano.room_id} and ends_at > {span.starts_at} and starts_at < {span.ends_at}
      """),
  }
}
