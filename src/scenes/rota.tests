// A plain model of the rota, written from the spec's words, which shares no code with the server.
// Times are whole hours from the firm's midnight on 2027-03-02, which is day 0.
pub type Venue = oak | elm

pub table Room | venue: Venue {
  stage        | :oak
  foyer        | :oak
  gym          | :elm
}

pub table Piano  | room: Room | is_concert: Bool | minutes: Int {
  grand          | :stage     | true             | 120
  upright        | :stage     | false            | 90
  baby_grand     | :foyer     | true             | 120
  spinet         | :foyer     | false            | 90
  school_grand   | :gym       | true             | 120
  school_upright | :gym       | false            | 90
}

// Both venues' contracts end on day 0, and only Oak has renewed.
pub table Contract | venue: Venue | day: Int | ordinary: Int | concert: Int {
  oak_old          | :oak         | 0        | 3             | 1
  elm_old          | :elm         | 0        | 1             | 2
  oak_new          | :oak         | 1        | 2             | 3
}

pub table Person | manages: Venue? | is_tuner: Bool {
  ann            | :oak            | false
  bo             | :elm            | false
  tom            | none            | true
  una            | none            | true
  dispatcher     | none            | false
}

pub const travel_minutes = 60

pub type Stage = requested | assigned | attended | completed | canceled

pub data Visit {
  id: Int,
  piano: Piano,
  hour: Int,
  is_half_past: Bool = false,
  stage: Stage = :requested,
  tuner: Person? = none,
  pitch: Int? = none,
}

pub data Window { id: Int, room: Room, from: Int, until: Int }

// A rota entry, which is leave or overtime.
pub data Entry { id: Int, tuner: Person, is_leave: Bool, from: Int, until: Int }

// The time is a moment after the hour `now`. `hours` has the start and end of each tuner's week, if
// it has been set.
pub data Rota {
  visits: List<Visit> = [],
  windows: List<Window> = [],
  hours: Map<Person, (Int, Int)> = Map(),
  entries: List<Entry> = [],
  corrected: Map<Contract, (Int, Int)> = Map(),
  retired: Set<Piano> = Set(),
  now: Int,
}

pub fn contract_at(venue: Venue, hour: Int) -> Contract? {
  Contract.all.first_where(
    contract => contract.venue == venue and contract.day == min(hour / 24, 1)
  )
}

pub fn Visit.venue(self) -> Venue { @piano.room.venue }

pub fn Visit.contract(self) -> Contract? { contract_at(@venue(), @hour) }

pub fn Visit.first_minute(self) -> Int {
  @hour * 60 + if @is_half_past { 30 } else { 0 }
}

fn Visit.last_minute(self) -> Int { @first_minute() + @piano.minutes }

fn Visit.overlaps(self, other: Visit) -> Bool {
  other.stage != :canceled
    and other.id != @id
    and max(@first_minute(), other.first_minute()) < min(@last_minute(), other.last_minute())
}

fn Visit.clashes_with(self, other: Visit) -> Bool {
  gap = max(@first_minute(), other.first_minute()) - min(@last_minute(), other.last_minute())
  @overlaps(other)
    or (other.stage != :canceled and other.venue() != @venue() and gap < travel_minutes)
}

fn Visit.has_its_quiet(self, windows: [Window]) -> Bool {
  not @piano.is_concert or windows.any(window => {
    window.room == @piano.room and window.from <= @hour and @last_minute() <= window.until * 60
  })
}

pub fn Person.sees(self, visit: Visit) -> Bool {
  self == :dispatcher or @manages == some(visit.venue()) or visit.tuner == some(self)
}

fn Rota.draws(self, contract: Contract) -> List<Visit> {
  @visits.filter(visit => visit.stage != :canceled and visit.contract() == some(contract))
}

pub fn Rota.allowed(self, contract: Contract, is_concert: Bool) -> Int {
  (ordinary, concert) = @corrected.get(contract) else (contract.ordinary, contract.concert)
  if is_concert { concert } else { ordinary }
}

pub fn Rota.used(self, contract: Contract, is_concert: Bool) -> Int {
  @draws(contract).count(visit => visit.piano.is_concert == is_concert)
}

pub fn Rota.left(self, contract: Contract, is_concert: Bool) -> Int {
  @allowed(contract, is_concert) - @used(contract, is_concert)
}

// ## Working time

fn Rota.works(self, tuner: Person, hour: Int) -> Bool {
  entries = @entries.filter(entry => entry.tuner == tuner and entry.from <= hour < entry.until)
  if entries.any(entry => entry.is_leave) { return false }
  (from, until) = @hours.get(tuner) else return true
  from <= hour < until or not entries.is_empty()
}

fn Rota.is_on_duty(self, tuner: Person, visit: Visit) -> Bool {
  for minute in visit.first_minute()..visit.last_minute() {
    if not @works(tuner, minute / 60) { return false }
  }

  true
}

// Returns their ids, by start.
pub fn Rota.release(edit self, tuner: Person) -> List<Int> {
  ids = @visits
    .filter(visit => visit.tuner == some(tuner) and visit.stage == :assigned)
    .filter(visit => visit.hour > @now and not @is_on_duty(tuner, visit))
    .sorted_by(visit => visit.hour)
    .map(visit => visit.id)
  for edit visit in @visits {
    if ids.has(visit.id) { visit = Visit { ..visit, stage: :requested, tuner: none } }
  }

  ids
}

// ## Moving

pub fn Rota.moved(self, visit: Visit, by: Person, hour: Int) -> Visit {
  if hour == visit.hour { return visit }
  moved = Visit { ..visit, hour }
  is_kept =
    by == :dispatcher and visit.tuner is some(tuner) and @why_not_assign(moved, tuner).is_empty()
  if is_kept { moved } else { Visit { ..moved, stage: :requested, tuner: none } }
}

// ## Refusals
// Each function lists every reason that applies, as a 409's code or else as a status.

fn those_that_apply(reasons: [(Str, Bool)]) -> List<Text> {
  reasons.filter(reason => reason.1).map(reason => "{reason.0}")
}

pub fn Rota.why_not_book(self, new: Visit) -> List<Text> {
  if @retired.has(new.piano) { return ["piano_retired"] }
  contract = new.contract()
  those_that_apply([
    ("in_the_past", new.first_minute() <= @now * 60),
    ("no_contract", contract is none),
    ("allowance_spent", contract is some(year) and @left(year, new.piano.is_concert) <= 0),
    ("not_quiet", not new.has_its_quiet(@windows)),
    (
      "room_taken",
      @visits.any(other => other.piano.room == new.piano.room and new.overlaps(other)),
    ),
  ])
}

// Here only the first reason may be given.
pub fn Rota.why_not_assign(self, visit: Visit, tuner: Person) -> List<Text> {
  theirs = @visits.filter(other => other.tuner == some(tuner))
  var reasons = those_that_apply([
    ("already_{visit.stage}", visit.stage is :attended | :completed | :canceled),
    ("off_duty", not @is_on_duty(tuner, visit)),
    ("tuner_busy", theirs.any(other => visit.overlaps(other))),
    ("no_travel_time", theirs.any(other => visit.clashes_with(other))),
  ])
  reasons.truncate(1)
  reasons
}

pub fn Rota.why_not_check_in(self, visit: Visit, by: Person) -> List<Text> {
  if not by.sees(visit) { return ["404"] }
  if not by.is_tuner { return ["403"] }
  those_that_apply([
    ("already_{visit.stage}", visit.stage != :assigned),
    ("not_started", visit.hour > @now),
  ])
}

pub fn why_not_record(visit: Visit, by: Person) -> List<Text> {
  if not by.sees(visit) { return ["404"] }
  if not by.is_tuner { return ["403"] }
  those_that_apply([
    ("not_attended", visit.stage == :assigned),
    ("already_canceled", visit.stage == :canceled),
  ])
}

pub fn why_not_cancel(visit: Visit, by: Person) -> List<Text> {
  if not by.sees(visit) { return ["404"] }
  if by.is_tuner { return ["403"] }
  those_that_apply([
    ("already_attended", visit.stage == :attended and by != :dispatcher),
    ("already_{visit.stage}", visit.stage is :completed | :canceled),
  ])
}

pub fn why_not_void(visit: Visit, by: Person) -> List<Text> {
  if by != :dispatcher { return ["403"] }
  those_that_apply([
    ("not_completed", visit.stage is :requested | :assigned | :attended),
    ("already_canceled", visit.stage == :canceled),
  ])
}

pub fn Rota.why_not_move(self, visit: Visit, by: Person, hour: Int) -> List<Text> {
  if not by.sees(visit) { return ["404"] }
  if by.is_tuner { return ["403"] }
  if visit.stage is :attended | :completed | :canceled { return ["already_{visit.stage}"] }
  if hour == visit.hour { return [] }
  without_it = Rota { ..self, visits: @visits.filter(other => other.id != visit.id) }
  without_it.why_not_book(Visit { ..visit, hour })
}

pub fn Rota.why_not_withdraw(self, window: Window, by: Person) -> List<Text> {
  venue = by.manages else return ["403"]
  if venue != window.room.venue { return ["404"] }
  others = @windows.filter(other => other.id != window.id)
  pending = @visits.filter(visit => visit.stage is not :completed | :canceled)
  those_that_apply([("window_needed", pending.any(visit => not visit.has_its_quiet(others)))])
}

pub fn Rota.why_not_correct(self, contract: Contract, ordinary: Int, concert: Int) -> List<Text> {
  those_that_apply([
    ("already_used", ordinary < @used(contract, false) or concert < @used(contract, true)),
  ])
}

pub fn Rota.why_not_retire(self, piano: Piano) -> List<Text> {
  pending = @visits.filter(visit => visit.stage is :requested | :assigned | :attended)
  those_that_apply([("has_visits", pending.any(visit => visit.piano == piano))])
}

// ## Who and what is free

pub fn Rota.free_tuners(self, visit: Visit) -> List<Person> {
  Person.all.filter(person => person.is_tuner and @why_not_assign(visit, person).is_empty())
}

// The visits that could be booked on days 0 and 1.
pub fn Rota.bookable(self, piano: Piano) -> List<Visit> {
  List
    .filled_by(96, i => Visit { id: 0, piano, hour: i / 2, is_half_past: i % 2 == 1 })
    .filter(new => @why_not_book(new).is_empty())
}

pub fn Rota.free_times(self, piano: Piano) -> List<Visit> {
  @bookable(piano).filter(new => {
    @free_tuners(new).size
      > @visits.count(other => other.stage == :requested and new.clashes_with(other))
  })
}

// ## The report

pub fn Rota.untuned(self, contract: Contract) -> List<Piano> {
  Piano.all.filter(piano => {
    piano.room.venue == contract.venue
      and not @retired.has(piano)
      and not @draws(contract).any(visit => visit.piano == piano and visit.stage == :completed)
  })
}

pub fn Rota.is_booked(self, contract: Contract, piano: Piano) -> Bool {
  @draws(contract).any(visit => visit.piano == piano)
}

pub fn Rota.is_overdue(self, contract: Contract, piano: Piano) -> Bool {
  @draws(contract).any(visit => {
    visit.piano == piano and visit.stage != :completed and visit.last_minute() <= @now * 60
  })
}

pub fn Rota.can_cover_one(self, contract: Contract) -> Bool {
  @untuned(contract).any(piano => @left(contract, piano.is_concert) > 0)
}

pub fn Rota.reported(self) -> List<Contract> {
  Venue.all.filter_map(venue => contract_at(venue, @now)).filter(contract => {
    @can_cover_one(contract) or @untuned(contract).any(piano => @is_overdue(contract, piano))
  })
}

// Draws a tuning for each piano that still needs one, and sees whether they run out.
pub fn Rota.covers_all(self, contract: Contract) -> Bool {
  var left = [@left(contract, false), @left(contract, true)]
  for piano in @untuned(contract) {
    if not @is_booked(contract, piano) {
      left[if piano.is_concert { 1 } else { 0 }] -= 1
    }
  }

  left.all(tunings => tunings >= 0)
}
