// Who is calling, and which rows they may reach. A statement takes each table from one of these
// functions, so a handler can't forget whose rows it's allowed.
import error
import json { Json }
import keys
import sql { Row }
import server/auth
import server/db { Tx }
import server/http { SignedIn, Staff }
import server/row_ids { Id }
import server/tables
import server/verbs

// ## Callers

// In order of rank, since the library knows a role by its number.
pub type Role = tuner | manager | dispatcher
pub Role is Json
pub Role is Row

// A migration adds this account. Its token is a setting, and every other is stored as its hash.
pub const first_dispatcher_id = 1

// The token that a request came with. It may have ended by the time that the body has arrived, so
// each caller's `admit` looks it up again, in the request's own transaction.
pub type Login = from_settings | stored(account_id: Int, hash: [u8; 32])

fn account_id_of(login: Login) -> Text {
  match login {
    :from_settings => "{first_dispatcher_id}"
    :stored(id, _) => "{id}"
  }
}

data Account is Row { id: Int, role: Role, venue_id: Id<Venues>? }

fn holder_of(hash: [u8; 32]) -> sql.Statement<Account> {
  "select * from {Accounts.rows()} where token_hash = {hash}"
}

pub fn sign_in(request: http.SignInRequest, dispatcher_token: keys.Key) -> auth.SignIn<Login> {
  proof = auth.verify_key("DISPATCHER_TOKEN", request.bearer(), dispatcher_token) catch e {
    return auth.key_unavailable(e)
  }

  if proof is not none {
    return auth.by_proof_lookup_with_id(
      proof,
      _ => :found(Login.from_settings, Int(Role.dispatcher)),
      account_id_of,
    )
  }

  auth.by_hash_with_id(request.bearer(), hash => {
    account = db.one<Account>(holder_of(hash)) else return :unknown
    :found(Login.stored(account.id, hash), Int(account.role))
  }, account_id_of)
}

pub type Job = tuner(Int) | manager(Id<Venues>) | dispatcher

// Anyone who is signed in. A tuner's job has their account's id.
pub check Person { pub readonly job: Job }

pub Person is verbs.Caller<Login> {
  checks = []
  fn admit(take by: SignedIn<Login>, _given: (), edit tx: Tx) -> Person {
    Person { job: job_of(edit tx, by.id) }
  }
}

pub check Dispatcher {}

pub Dispatcher is verbs.Caller<Login> {
  checks = ["dispatcher"]
  fn admit(take by: Staff<Login>, _given: (), edit tx: Tx) -> Dispatcher {
    if job_of(edit tx, by.id) != :dispatcher { fail error.forbidden() }
    Dispatcher {}
  }
}

pub fn as_person(_: Dispatcher) -> Person { Person { job: :dispatcher } }

pub fn Person.as_dispatcher(self) -> Dispatcher? {
  if @job == :dispatcher { Dispatcher {} } else { none }
}

pub check Manager { pub readonly venue_id: Id<Venues> }

pub Manager is verbs.Caller<Login> {
  checks = ["manager"]
  fn admit(take by: SignedIn<Login>, _given: (), edit tx: Tx) -> Manager {
    :manager(venue_id) = job_of(edit tx, by.id) else fail error.forbidden()
    Manager { venue_id }
  }
}

pub fn Manager.person(self) -> Person { Person { job: :manager(@venue_id) } }

fn job_of(edit tx: Tx, login: Login) -> Job {
  :stored(_, hash) = login else return :dispatcher
  account = tx.one<Account>(holder_of(hash)) else fail error.new(401, "That token no longer works.")
  match account.role {
    :tuner => :tuner(account.id)
    :manager => :manager(account.venue_id else panic("a constraint gives each manager a venue"))
    :dispatcher => :dispatcher
  }
}

// ## Accounts

pub type Accounts {}

Accounts is tables.Shared {
  name = "account"
  fixed = ["role", "venue_id"]
}

pub Accounts is row_ids.Table {
  Key = Int
  fn column() -> row_ids.Column { Accounts.whole().ids_in("id") }
}

pub fn all_accounts(_: Dispatcher) -> sql.Writable<Accounts, sql.Everyone> { Accounts.rows() }

fn all_tuners() -> sql.Rows<Accounts> { Accounts.rows().read_only().where("role = 'tuner'") }

// The tuners whose hours and rota entries they may read.
pub fn visible_tuners(person: Person) -> sql.Rows<Accounts> {
  tuners = all_tuners()
  match person.job {
    :dispatcher => tuners
    :manager(_) => fail error.forbidden()
    :tuner(id) => tuners.where("id = {id}")
  }
}

// ## Venues

pub type Venues {}
Venues is tables.Shared { name = "venue" }

pub Venues is row_ids.Table {
  Key = Int
  fn column() -> row_ids.Column { Venues.whole().ids_in("id") }
}

pub fn all_venues(_: Dispatcher) -> sql.Writable<Venues, sql.Everyone> { Venues.rows() }

pub fn visible_venues(person: Person) -> sql.Rows<Venues> {
  venues = Venues.rows().read_only()
  match person.job {
    :dispatcher => venues
    :manager(venue_id) => venues.where("id = {venue_id}")
    :tuner(id) => venues.where("id in (select visit.venue_id from {visits_of_tuner(id)})")
  }
}

// ## Rooms

pub type Rooms {}

Rooms is tables.Shared {
  name = "room"
  fixed = ["venue_id"]
}

pub Rooms is row_ids.Table {
  Key = Int
  fn column() -> row_ids.Column { Rooms.whole().ids_in("id") }
}

pub fn all_rooms(_: Dispatcher) -> sql.Writable<Rooms, sql.Everyone> { Rooms.rows() }

pub fn visible_rooms(person: Person) -> sql.Rows<Rooms> {
  rooms = Rooms.rows().read_only()
  match person.job {
    :dispatcher => rooms
    :manager(venue_id) => rooms.where("venue_id = {venue_id}")
    :tuner(id) => rooms.where("id in (select visit.room_id from {visits_of_tuner(id)})")
  }
}

// Locking takes writable rows, which a manager isn't given. This reads and changes nothing.
pub fn lock_room(edit tx: Tx, id: Id<Rooms>) {
  _ = tx.one<Int>("select id from {Rooms.rows()} where id = {id} for no key update")
}

// ## Pianos

pub type Pianos {}

Pianos is tables.Shared {
  name = "piano"
  fixed = ["venue_id", "room_id", "class"]
}

pub Pianos is row_ids.Table {
  Key = Int
  fn column() -> row_ids.Column { Pianos.whole().ids_in("id") }
}

pub fn all_pianos(_: Dispatcher) -> sql.Writable<Pianos, sql.Everyone> { Pianos.rows() }

pub fn visible_pianos(person: Person) -> sql.Rows<Pianos> {
  pianos = Pianos.rows().read_only()
  match person.job {
    :dispatcher => pianos
    :manager(venue_id) => pianos.where("venue_id = {venue_id}")
    :tuner(id) => pianos.where("id in (select visit.piano_id from {visits_of_tuner(id)})")
  }
}

// ## Contracts

pub type Contracts {}

Contracts is tables.Shared {
  name = "contract"
  fixed = ["venue_id", "starts_on", "ends_on"]
}

pub Contracts is row_ids.Table {
  Key = Int
  fn column() -> row_ids.Column { Contracts.whole().ids_in("id") }
}

pub fn all_contracts(_: Dispatcher) -> sql.Writable<Contracts, sql.Everyone> { Contracts.rows() }

pub fn visible_contracts(person: Person) -> sql.Rows<Contracts> {
  contracts = Contracts.rows().read_only()
  match person.job {
    :dispatcher => contracts
    :manager(venue_id) => contracts.where("venue_id = {venue_id}")
    :tuner(_) => fail error.forbidden()
  }
}

// ## Quiet windows

pub type QuietWindows {}

QuietWindows is tables.Shared {
  name = "quiet_window"
  fixed = ["venue_id", "room_id"]
}

pub fn own_windows(manager: Manager) -> sql.Writable<QuietWindows, sql.Everyone> {
  QuietWindows.rows().restrict_to("venue_id = {manager.venue_id}")
}

pub fn visible_windows(person: Person) -> sql.Rows<QuietWindows> {
  windows = QuietWindows.rows().read_only()
  match person.job {
    :dispatcher => windows
    :manager(venue_id) => windows.where("venue_id = {venue_id}")
    :tuner(_) => fail error.forbidden()
  }
}

// ## Visits

pub type Visits {}

Visits is tables.Shared {
  name = "visit"
  fixed = ["venue_id", "room_id", "piano_id", "class"]
}

pub fn all_visits(_: Dispatcher) -> sql.Rows<Visits> { Visits.rows().read_only() }

pub fn own_visits(manager: Manager) -> sql.Writable<Visits, sql.Everyone> {
  Visits.rows().restrict_to("venue_id = {manager.venue_id}")
}

pub fn visible_visits(person: Person) -> sql.Rows<Visits> { visits_for(person.job).read_only() }

// These are the visits that they can see. `Visit.after` decides what they may do to one.
pub fn changeable_visits(person: Person) -> sql.Writable<Visits, sql.Everyone> {
  visits_for(person.job)
}

fn visits_of_tuner(id: Int) -> sql.Rows<Visits> { visits_for(:tuner(id)).read_only() }

fn visits_for(job: Job) -> sql.Writable<Visits, sql.Everyone> {
  match job {
    :dispatcher => Visits.rows()
    :manager(venue_id) => Visits.rows().where("venue_id = {venue_id}")
    :tuner(id) => Visits.rows().where("tuner_id = {id}")
  }
}

// ## Weekly hours

pub type WeeklyHours {}

WeeklyHours is tables.Shared {
  name = "weekly_hours"
  fixed = ["tuner_id"]
}

pub fn all_hours(_: Dispatcher) -> sql.Writable<WeeklyHours, sql.Everyone> { WeeklyHours.rows() }

pub fn visible_hours(person: Person) -> sql.Rows<WeeklyHours> {
  WeeklyHours.rows()
    .read_only()
    .where("tuner_id in (select account.id from {visible_tuners(person)})")
}

// ## Rota entries

pub type RotaEntries {}

RotaEntries is tables.Shared {
  name = "rota_entry"
  fixed = ["tuner_id", "kind", "starts_at", "ends_at"]
}

pub fn all_entries(_: Dispatcher) -> sql.Writable<RotaEntries, sql.Everyone> { RotaEntries.rows() }

pub fn visible_entries(person: Person) -> sql.Rows<RotaEntries> {
  RotaEntries.rows()
    .read_only()
    .where("tuner_id in (select account.id from {visible_tuners(person)})")
}

// ## The rota

// What decides whether a tuner is free, across all venues.
pub data Rota {
  tuners: sql.Rows<Accounts>,
  hours: sql.Rows<WeeklyHours>,
  entries: sql.Rows<RotaEntries>,
  visits: sql.Rows<Visits>,
}

pub fn whole_rota(_: Dispatcher) -> Rota { rota() }

// Free times are the one reply to a manager that may depend on other venues, so a limit keeps this
// to their module.
pub fn rota_for_free_times(person: Person) -> Rota {
  match person.job {
    :dispatcher | :manager(_) => rota()
    :tuner(_) => fail error.forbidden()
  }
}

fn rota() -> Rota {
  Rota {
    tuners: all_tuners(),
    hours: WeeklyHours.rows().read_only(),
    entries: RotaEntries.rows().read_only(),
    visits: Visits.rows().read_only(),
  }
}

// A visit doesn't clash with itself.
pub fn Rota.without_visit(self, id: Int) -> Rota {
  Rota { ..self, visits: @visits.where("id <> {id}") }
}
