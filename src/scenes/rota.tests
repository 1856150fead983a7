// A plain model of the rota, written from the spec's words, which shares no code with the server.
// Times are whole hours from the firm's midnight on 2027-03-02, which is day 0.
pub type Venue = oak | elm

pub table Room | venue: Venue {
  stage        | :oak
  foyer        | :oak
  gym          | :elm
}

pub table Piano  | room: Room | is_concert: Bool | minutes: Int {
  grand          | :stage     | true             | 120
  upright        | :stage     | false            | 90
  baby_grand     | :foyer     | true             | 120
  spinet         | :foyer     | false            | 90
  school_grand   | :gym       | true             | 120
  school_upright | :gym       | false            | 90
}

// Both venues' contracts end on day 0, and only Oak has renewed.
pub table Contract | venue: Venue | day: Int | ordinary: Int | concert: Int {
  oak_old          | :oak         | 0        | 3             | 1
  elm_old          | :elm         | 0        | 1             | 2
  oak_new          | :oak         | 1        | 2             | 3
}

pub table Person | manages: Venue? | is_tuner: Bool {
  ann            | :oak            | false
  bo             | :elm            | false
  tom            | none            | true
  una            | none            | true
  dispatcher     | none            | false
}

pub const travel_minutes = 60

pub type Stage = requested | assigned | attended | completed | canceled

pub data Entry {
  id: Int,
  piano: Piano,
  hour: Int,
  is_half_past: Bool = false,
  stage: Stage = :requested,
  tuner: Person? = none,
  pitch: Int? = none,
}

pub data Window { id: Int, room: Room, from: Int, until: Int }

// Leave or overtime.
pub data Spell { id: Int, tuner: Person, is_leave: Bool, from: Int, until: Int }

// The time is a moment after the hour `now`. `hours` has the start and end of each tuner's week, if
// it has been set.
pub data Rota {
  entries: List<Entry> = [],
  windows: List<Window> = [],
  hours: Map<Person, (Int, Int)> = Map(),
  spells: List<Spell> = [],
  corrected: Map<Contract, (Int, Int)> = Map(),
  retired: Set<Piano> = Set(),
  now: Int,
}

pub fn contract_at(venue: Venue, hour: Int) -> Contract? {
  Contract.all.first_where(
    contract => contract.venue == venue and contract.day == min(hour / 24, 1)
  )
}

pub fn Entry.venue(self) -> Venue { @piano.room.venue }

pub fn Entry.contract(self) -> Contract? { contract_at(@venue(), @hour) }

pub fn Entry.first_minute(self) -> Int {
  @hour * 60 + if @is_half_past { 30 } else { 0 }
}

fn Entry.last_minute(self) -> Int { @first_minute() + @piano.minutes }

fn Entry.overlaps(self, other: Entry) -> Bool {
  other.stage != :canceled
    and other.id != @id
    and max(@first_minute(), other.first_minute()) < min(@last_minute(), other.last_minute())
}

fn Entry.clashes_with(self, other: Entry) -> Bool {
  gap = max(@first_minute(), other.first_minute()) - min(@last_minute(), other.last_minute())
  @overlaps(other)
    or (other.stage != :canceled and other.venue() != @venue() and gap < travel_minutes)
}

fn Entry.has_its_quiet(self, windows: [Window]) -> Bool {
  not @piano.is_concert or windows.any(window => {
    window.room == @piano.room and window.from <= @hour and @last_minute() <= window.until * 60
  })
}

pub fn Person.sees(self, entry: Entry) -> Bool {
  self == :dispatcher or @manages == some(entry.venue()) or entry.tuner == some(self)
}

fn Rota.draws(self, contract: Contract) -> List<Entry> {
  @entries.filter(entry => entry.stage != :canceled and entry.contract() == some(contract))
}

pub fn Rota.allowed(self, contract: Contract, is_concert: Bool) -> Int {
  (ordinary, concert) = @corrected.get(contract) else (contract.ordinary, contract.concert)
  if is_concert { concert } else { ordinary }
}

pub fn Rota.used(self, contract: Contract, is_concert: Bool) -> Int {
  @draws(contract).count(entry => entry.piano.is_concert == is_concert)
}

pub fn Rota.left(self, contract: Contract, is_concert: Bool) -> Int {
  @allowed(contract, is_concert) - @used(contract, is_concert)
}

// ## Working time

fn Rota.works(self, tuner: Person, hour: Int) -> Bool {
  spells = @spells.filter(spell => spell.tuner == tuner and spell.from <= hour < spell.until)
  if spells.any(spell => spell.is_leave) { return false }
  (from, until) = @hours.get(tuner) else return true
  from <= hour < until or not spells.is_empty()
}

fn Rota.is_on_duty(self, tuner: Person, entry: Entry) -> Bool {
  for minute in entry.first_minute()..entry.last_minute() {
    if not @works(tuner, minute / 60) { return false }
  }

  true
}

// Returns their ids, by start.
pub fn Rota.release(edit self, tuner: Person) -> List<Int> {
  ids = @entries
    .filter(entry => entry.tuner == some(tuner) and entry.stage == :assigned)
    .filter(entry => entry.hour > @now and not @is_on_duty(tuner, entry))
    .sorted_by(entry => entry.hour)
    .map(entry => entry.id)
  for edit entry in @entries {
    if ids.has(entry.id) { entry = Entry { ..entry, stage: :requested, tuner: none } }
  }

  ids
}

// ## Moving

pub fn Rota.moved(self, entry: Entry, by: Person, hour: Int) -> Entry {
  if hour == entry.hour { return entry }
  moved = Entry { ..entry, hour }
  is_kept =
    by == :dispatcher and entry.tuner is some(tuner) and @why_not_assign(moved, tuner).is_empty()
  if is_kept { moved } else { Entry { ..moved, stage: :requested, tuner: none } }
}

// ## Refusals
// Each function lists every reason that applies, as a 409's code or else as a status.

fn those_that_apply(reasons: [(Str, Bool)]) -> List<Text> {
  reasons.filter(reason => reason.1).map(reason => "{reason.0}")
}

pub fn Rota.why_not_book(self, new: Entry) -> List<Text> {
  if @retired.has(new.piano) { return ["piano_retired"] }
  contract = new.contract()
  those_that_apply([
    ("in_the_past", new.first_minute() <= @now * 60),
    ("no_contract", contract is none),
    ("allowance_spent", contract is some(year) and @left(year, new.piano.is_concert) <= 0),
    ("not_quiet", not new.has_its_quiet(@windows)),
    (
      "room_taken",
      @entries.any(other => other.piano.room == new.piano.room and new.overlaps(other)),
    ),
  ])
}

// Here only the first reason may be given.
pub fn Rota.why_not_assign(self, entry: Entry, tuner: Person) -> List<Text> {
  theirs = @entries.filter(other => other.tuner == some(tuner))
  var reasons = those_that_apply([
    ("already_{entry.stage}", entry.stage is :attended | :completed | :canceled),
    ("off_duty", not @is_on_duty(tuner, entry)),
    ("tuner_busy", theirs.any(other => entry.overlaps(other))),
    ("no_travel_time", theirs.any(other => entry.clashes_with(other))),
  ])
  reasons.truncate(1)
  reasons
}

pub fn Rota.why_not_check_in(self, entry: Entry, by: Person) -> List<Text> {
  if not by.sees(entry) { return ["404"] }
  if not by.is_tuner { return ["403"] }
  those_that_apply([
    ("already_{entry.stage}", entry.stage != :assigned),
    ("not_started", entry.hour > @now),
  ])
}

pub fn why_not_record(entry: Entry, by: Person) -> List<Text> {
  if not by.sees(entry) { return ["404"] }
  if not by.is_tuner { return ["403"] }
  those_that_apply([
    ("not_attended", entry.stage == :assigned),
    ("already_canceled", entry.stage == :canceled),
  ])
}

pub fn why_not_cancel(entry: Entry, by: Person) -> List<Text> {
  if not by.sees(entry) { return ["404"] }
  if by.is_tuner { return ["403"] }
  those_that_apply([
    ("already_attended", entry.stage == :attended and by != :dispatcher),
    ("already_{entry.stage}", entry.stage is :completed | :canceled),
  ])
}

pub fn why_not_void(entry: Entry, by: Person) -> List<Text> {
  if by != :dispatcher { return ["403"] }
  those_that_apply([
    ("not_completed", entry.stage is :requested | :assigned | :attended),
    ("already_canceled", entry.stage == :canceled),
  ])
}

pub fn Rota.why_not_move(self, entry: Entry, by: Person, hour: Int) -> List<Text> {
  if not by.sees(entry) { return ["404"] }
  if by.is_tuner { return ["403"] }
  if entry.stage is :attended | :completed | :canceled { return ["already_{entry.stage}"] }
  if hour == entry.hour { return [] }
  without_it = Rota { ..self, entries: @entries.filter(other => other.id != entry.id) }
  without_it.why_not_book(Entry { ..entry, hour })
}

pub fn Rota.why_not_withdraw(self, window: Window, by: Person) -> List<Text> {
  venue = by.manages else return ["403"]
  if venue != window.room.venue { return ["404"] }
  others = @windows.filter(other => other.id != window.id)
  pending = @entries.filter(entry => entry.stage is not :completed | :canceled)
  those_that_apply([("window_needed", pending.any(entry => not entry.has_its_quiet(others)))])
}

pub fn Rota.why_not_correct(self, contract: Contract, ordinary: Int, concert: Int) -> List<Text> {
  those_that_apply([
    ("already_used", ordinary < @used(contract, false) or concert < @used(contract, true)),
  ])
}

pub fn Rota.why_not_retire(self, piano: Piano) -> List<Text> {
  pending = @entries.filter(entry => entry.stage is :requested | :assigned | :attended)
  those_that_apply([("has_visits", pending.any(entry => entry.piano == piano))])
}

// ## Who and what is free

pub fn Rota.free_tuners(self, entry: Entry) -> List<Person> {
  Person.all.filter(person => person.is_tuner and @why_not_assign(entry, person).is_empty())
}

// The visits that could be booked on days 0 and 1.
pub fn Rota.bookable(self, piano: Piano) -> List<Entry> {
  List
    .filled_by(96, i => Entry { id: 0, piano, hour: i / 2, is_half_past: i % 2 == 1 })
    .filter(new => @why_not_book(new).is_empty())
}

pub fn Rota.free_times(self, piano: Piano) -> List<Entry> {
  @bookable(piano).filter(new => {
    @free_tuners(new).size
      > @entries.count(other => other.stage == :requested and new.clashes_with(other))
  })
}

// ## The report

pub fn Rota.untuned(self, contract: Contract) -> List<Piano> {
  Piano.all.filter(piano => {
    piano.room.venue == contract.venue
      and not @retired.has(piano)
      and not @draws(contract).any(entry => entry.piano == piano and entry.stage == :completed)
  })
}

pub fn Rota.is_booked(self, contract: Contract, piano: Piano) -> Bool {
  @draws(contract).any(entry => entry.piano == piano)
}

pub fn Rota.is_overdue(self, contract: Contract, piano: Piano) -> Bool {
  @draws(contract).any(entry => {
    entry.piano == piano and entry.stage != :completed and entry.last_minute() <= @now * 60
  })
}

pub fn Rota.can_cover_one(self, contract: Contract) -> Bool {
  @untuned(contract).any(piano => @left(contract, piano.is_concert) > 0)
}

pub fn Rota.reported(self) -> List<Contract> {
  Venue.all.filter_map(venue => contract_at(venue, @now)).filter(contract => {
    @can_cover_one(contract) or @untuned(contract).any(piano => @is_overdue(contract, piano))
  })
}

// Draws a tuning for each piano that still needs one, and sees whether they run out.
pub fn Rota.covers_all(self, contract: Contract) -> Bool {
  var left = [@left(contract, false), @left(contract, true)]
  for piano in @untuned(contract) {
    if not @is_booked(contract, piano) {
      left[if piano.is_concert { 1 } else { 0 }] -= 1
    }
  }

  left.all(tunings => tunings >= 0)
}
