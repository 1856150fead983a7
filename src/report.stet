// The dispatcher's question: which venues have pianos still untuned this contract year, and
// either allowance left to cover them or a visit that was missed?
import json { Json }
import sql { Row }
import time { Date }
import server/db { Page, Tx }
import server/http
import server/row_ids { Id }
import server/verbs { Verbs }
import ./access { Contracts, Dispatcher, Login, Pianos, Rooms, Venues }
import ./calendar
import ./contracts { Contract }
import ./inputs { Paging }
import ./statuses
import ./tuning { Class }

pub fn add_routes(edit router: http.Router<Login>) {
  router.query("GET /reports/untuned", list_untuned)
}

// A piano that isn't retired, and has no completed visit under its venue's current contract. If it
// `is_booked`, a visit that's still to be done has already drawn its tuning from that contract. If
// it `is_overdue`, such a visit has reached its end.
data UntunedPiano is Json, Row {
  id: Id<Pianos>,
  venue_id: Id<Venues>,
  room_id: Id<Rooms>,
  name: Text,
  class: Class,
  is_booked: Bool,
  is_overdue: Bool,
}

data UntunedVenue is Json {
  venue_id: Id<Venues>,
  name: Text,
  contract_id: Id<Contracts>,
  ends_on: Date,
  ordinary_left: Int,
  concert_left: Int,
  covers_all: Bool,
  pianos: List<UntunedPiano>,
}

data Listed is Row { name: Text, contract: Contract }

fn list_untuned(dispatcher: Dispatcher, edit tx: Tx, paging: Paging) -> Page<UntunedVenue> {
  now = Clock.now()
  today = calendar.date_of(now)
  untuned = untuned_pianos(dispatcher, today, now)
  venues: sql.Rows<Listed> = """
    select venue.name, contract.*
    from {contracts.with_use(access.as_person(dispatcher))} contract
    join {access.all_venues(dispatcher)} on venue.id = contract.venue_id
    where {today} between contract.starts_on and contract.ends_on and exists (
      select 1 from {untuned} piano
      where piano.venue_id = venue.id and (
        piano.is_overdue
        or piano.class = 'ordinary' and contract.ordinary_used < contract.ordinary_tunings
        or piano.class = 'concert' and contract.concert_used < contract.concert_tunings))
    """
  page = tx.page<Listed>(venues, "venue_id", paging.page())

  ids = page.items.map(listed => listed.contract.venue_id.value)
  pianos =
    tx.all<UntunedPiano>("select * from {untuned} piano where venue_id = any({ids}) order by id")
  items = page.items.map(listed => {
    describe(listed, pianos.filter(piano => piano.venue_id == listed.contract.venue_id))
  })

  Page { items, next: page.next }
}

fn untuned_pianos(dispatcher: Dispatcher, today: Date, now: Moment) -> sql.Rows<UntunedPiano> {
  visits = access.all_visits(dispatcher)

  // These would include completed visits, but a piano that has one is left out below. So they give
  // the same flags as `still_to_do` would, and are a little quicker to find.
  booked = statuses.standing(visits)
  overdue = booked.where("ends_at <= {now}")

  // The visit is for this piano, under the current contract.
  is_for_it: sql.Fragment<UntunedPiano> =
    "visit.piano_id = piano.id and visit.contract_id = contract.id"
  """
    select piano.*,
      exists (select 1 from {booked} where {is_for_it}) as is_booked,
      exists (select 1 from {overdue} where {is_for_it}) as is_overdue
    from {access.all_pianos(dispatcher)}
    join {access.all_contracts(dispatcher)} on contract.venue_id = piano.venue_id
    where {today} between contract.starts_on and contract.ends_on and not piano.is_retired
      and not exists (select 1 from {statuses.completed(visits)} where {is_for_it})
    """
}

fn describe(listed: Listed, take pianos: List<UntunedPiano>) -> UntunedVenue {
  spec terms = listed.contract
  claim result.pianos == old pianos
  claim result.ordinary_left + terms.ordinary_used == terms.ordinary_tunings
  claim result.concert_left + terms.concert_used == terms.concert_tunings

  // It's covered just if booking each piano that isn't booked would overdraw neither class.
  claim result.covers_all
    == (terms.ordinary_used + unbooked(result.pianos, :ordinary) <= terms.ordinary_tunings
      and terms.concert_used + unbooked(result.pianos, :concert) <= terms.concert_tunings)

  contract = listed.contract
  UntunedVenue {
    venue_id: contract.venue_id,
    name: listed.name,
    contract_id: contract.id,
    ends_on: contract.ends_on,
    ordinary_left: contract.left(:ordinary),
    concert_left: contract.left(:concert),
    covers_all: covers_all(contract, pianos),
    pianos,
  }
}

fn covers_all(contract: Contract, pianos: [UntunedPiano]) -> Bool {
  Class.all.all(class => {
    pianos.count(piano => piano.class == class and not piano.is_booked) <= contract.left(class)
  })
}

spec fn unbooked(pianos: [UntunedPiano], class: Class) -> Int {
  pianos.count(piano => not piano.is_booked and piano.class == class)
}
