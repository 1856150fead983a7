// Venues' annual contracts, each of which allows so many tunings for each class of piano.
import error
import json { Json }
import sql { Row }
import time { Date }
import server/db { Page, Tx }
import server/http { Created }
import server/row_ids { Id }
import server/verbs { Verbs }
import ./access { Contracts, Dispatcher, Login, Person, Venues, Visits }
import ./inputs { AtVenue, Paging }
import ./statuses
import ./tuning { Class }
import ./venues { Venue }

pub fn add_routes(edit router: http.Router<Login>) {
  router.query("GET /contracts", list_contracts)
  router.change("POST /contracts", add_contract)
  router.change("PUT /contracts/:id/tunings", correct_tunings)
  router.change("DELETE /contracts/:id", remove_contract)
}

// It's in force on both `starts_on` and `ends_on`. Each visit that isn't canceled uses a tuning.
pub data Contract is Json, Row {
  id: Id<Contracts>,
  venue_id: Id<Venues>,
  starts_on: Date,
  ends_on: Date,
  ordinary_tunings: Size,
  ordinary_used: Size,
  concert_tunings: Size,
  concert_used: Size,
}

pub fn Contract.left(self, class: Class) -> Int {
  match class {
    :ordinary => @ordinary_tunings - @ordinary_used
    :concert => @concert_tunings - @concert_used
  }
}

// The contracts that `person` may see, with the tunings that each has used.
pub fn with_use(person: Person) -> sql.Rows<Contract> {
  with_use_by(person, access.visible_visits(person))
}

// The same, counting only these visits.
pub fn with_use_by(person: Person, visits: sql.Rows<Visits>) -> sql.Rows<Contract> {
  """
    select contract.*, used.* from {access.visible_contracts(person)}, lateral (
      select count(*) filter (where class = 'ordinary') as ordinary_used,
        count(*) filter (where class = 'concert') as concert_used
      from {statuses.standing(visits)}
      where visit.contract_id = contract.id) used
    """
}

fn list_contracts(person: Person, edit tx: Tx, filter: AtVenue, paging: Paging) -> Page<Contract> {
  var contracts = with_use(person)
  if filter.venue_id is some(id) { contracts = contracts.where("venue_id = {id}") }
  tx.page<Contract>(contracts, "id", paging.page())
}

// Postgres has no year 0, and a Date has no year 10000.
type FirstDay = Date where 1 <= it.year <= 9998, "must be in the years 1 to 9998"

// The day before the anniversary. That of February 29 is March 1.
fn last_day(first: FirstDay) -> Date {
  next_year = Date.of(first.year + 1, first.month, first.day)
  anniversary = next_year else Date { year: first.year + 1, month: 3, day: 1 }
  anniversary.plus_days(-1) else panic("an anniversary isn't the calendar's first day")
}

data NewContract is Json {
  venue_id: Id<Venues>,
  starts_on: FirstDay,
  ordinary_tunings: Size,
  concert_tunings: Size,
}

fn add_contract(dispatcher: Dispatcher, edit tx: Tx, new: NewContract) -> Created<Contract> {
  venue = error.found(tx.find<Venue>(access.all_venues(dispatcher), new.venue_id))
  added = tx.execute_one<Contract>("""
    insert into {access.all_contracts(dispatcher)}
      (venue_id, starts_on, ends_on, ordinary_tunings, concert_tunings)
    values ({venue.id}, {new.starts_on}, {last_day(new.starts_on)}, {new.ordinary_tunings},
      {new.concert_tunings})
    on conflict do nothing returning *, 0 as ordinary_used, 0 as concert_used
    """)
    else fail error.conflict("The venue has a contract in that year.", code: "contract_overlaps")
  Created(added)
}

data Tunings is Json { ordinary_tunings: Size, concert_tunings: Size }

// Returns none if a class has already used more than that.
fn Contract.with_tunings(self, new: Tunings) -> Contract? {
  claim (result is none)
    == (new.ordinary_tunings < @ordinary_used or new.concert_tunings < @concert_used)
  claim if result is some(accepted) {
    accepted == Contract {
      ..self,
      ordinary_tunings: new.ordinary_tunings,
      concert_tunings: new.concert_tunings,
    }
  }

  corrected = Contract {
    ..self,
    ordinary_tunings: new.ordinary_tunings,
    concert_tunings: new.concert_tunings,
  }

  if corrected.left(:ordinary) < 0 or corrected.left(:concert) < 0 { none } else { corrected }
}

fn correct_tunings(
  dispatcher: Dispatcher,
  edit tx: Tx,
  id: Id<Contracts>,
  new: Tunings,
) -> Contract {
  current = error.found(tx.find<Contract>(with_use(access.as_person(dispatcher)), id))
  corrected = current.with_tunings(new)
    else fail error.conflict("More tunings than that have been used.", code: "already_used")
  tx.must_change("""
    update {access.all_contracts(dispatcher)}
    set ordinary_tunings = {corrected.ordinary_tunings}, concert_tunings = {corrected.concert_tunings}
    where id = {id}
    """)
  corrected
}

// This is for a contract that was entered by mistake.
fn remove_contract(dispatcher: Dispatcher, edit tx: Tx, id: Id<Contracts>) {
  visits = access.all_visits(dispatcher)
  if tx.one<Int>("select id from {visits} where contract_id = {id} limit 1") is not none {
    fail error.conflict("Visits have been booked under that contract.", code: "has_visits")
  }

  tx.must_change("delete from {access.all_contracts(dispatcher)} where id = {id}")
}
