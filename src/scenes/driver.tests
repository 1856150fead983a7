// Takes a step on both the server and the plain model in rota.tests, and checks that they give it
// the same answer. The firm is in New York, where midnight comes five hours after UTC's.
import json { Json }
import time
import server/scenarios { Reply, TestClient, move_clock }
import /src/tuning { Class }
import ./helpers {
  User, add_contract, add_manager, add_piano, add_room, add_tuner, add_venue, dispatcher, set_clock,
  with_settings,
}
import ./rota { Contract, Entry, Person, Piano, Room, Rota, Venue, Visit, Window }

pub type Hour = Int where 20 <= it <= 27
pub type Hours = Int where 1 <= it <= 4
pub type Length = Int where 0 <= it <= 8
pub type Tunings = Int where 0 <= it <= 4
pub type Pick = Int where 0 <= it <= 5  // counts back from the newest visit, window or entry
pub type Tuner = Person where it.is_tuner

// If a step names nobody, it's taken by the visit's own tuner or manager.
pub type Step =
  | book(Piano, Hour)
  | assign(Pick, Tuner)
  | check_in(Pick, Person?)
  | record(Pick, Person?)
  | cancel(Pick, Person?)
  | move(Pick, Person?, Hour)
  | promise(Room, Hour, Hours)
  | withdraw(Pick, Person?)
  | wait(Hours)
  | set_hours(Tuner, Hour, Length)
  | add_entry(Tuner, Bool, Hour, Hours)
  | remove_entry(Pick)
  | ask_free_tuners(Pick)
  | ask_free_times(Piano)
  | correct(Contract, Tunings, Tunings)
  | void(Pick, Person)
  | retire(Piano)
  | bring_back(Piano)

pub fn moment_at(hour: Int) -> Moment {
  time.Date { year: 2027, month: 3, day: 2 }.start_of_day() + 1h * (hour + 5)
}

fn at(hour: Int) -> Text { time.format(moment_at(hour)) }

// The model, and the server's ids in the order of its tables. `outcomes` has what the steps have
// met.
pub data World {
  rota: Rota,
  people: List<User>,
  rooms: List<Int>,
  pianos: List<Int>,
  contracts: List<Int>,
  outcomes: Set<Text> = Set(),
}

pub fn with_model_server(scene: fn()) {
  with_settings(["TIME_ZONE=America/New_York", "TRAVEL_MINUTES={rota.travel_minutes}"], scene)
}

pub fn set_up() -> World {
  venues = Venue.all.map(venue => add_venue(venue.name))
  rooms = Room.all.map(room => add_room(venues[Int(room.venue)], room.name))
  var world = World {
    rota: Rota { now: 19 },
    people: Person.all.map(person => {
      if person.manages is some(venue) { return add_manager(person.name, venues[Int(venue)]) }
      if person.is_tuner { add_tuner(person.name) } else { User { id: 1, client: dispatcher() } }
    }),
    rooms,
    pianos: Piano.all.map(piano => {
      class = if piano.is_concert { Class.concert } else { :ordinary }
      add_piano(rooms[Int(piano.room)], piano.name, class)
    }),
    contracts: Contract.all.map(year => {
      starts_on = "{2026 + year.day}-03-03"
      add_contract(venues[Int(year.venue)], starts_on, year.ordinary, year.concert).int_at("id")
    }),
  }

  set_clock(time.format(moment_at(world.rota.now) + 1s))
  for room in Room.all { world.take_step(:promise(room, 22, 4)) }
  world
}

fn manager_of(venue: Venue) -> Person {
  if venue == :oak { :ann } else { :bo }
}

pub fn World.client(self, person: Person) -> TestClient { @people[Int(person)].client }

// Checks a reply against the model's reasons to refuse, and returns whether it succeeded.
fn World.agrees(edit self, reply: Reply, success: Int, reasons: [Text]) -> Bool {
  has_code = reply.status() == 409 and reply.body.contains(`"code"`)
  outcome = if has_code { reply.text_at("code") } else { "{reply.status()}" }
  if reasons.is_empty() { expect outcome == "{success}" } else { expect reasons.has(outcome) }
  @outcomes.add(outcome)
  reasons.is_empty()
}

// A step that has nothing to pick is skipped.
fn picked<T: Copy + Owned>(items: [T], pick: Pick) -> T? {
  if items.is_empty() { none } else { items[items.size - 1 - pick % items.size] }
}

pub fn World.take_step(edit self, step: Step) {
  match step {
    :book(piano, hour) => @book(piano, hour)
    :assign(pick, tuner) => @assign(picked(@rota.visits, pick) else return, tuner)
    :check_in(pick, who) => @check_in(@for_tuner(pick, who) else return)
    :record(pick, who) => @record(@for_tuner(pick, who) else return)
    :cancel(pick, who) => @cancel(@for_manager(pick, who) else return)
    :move(pick, who, hour) => @move(@for_manager(pick, who) else return, hour)
    :void(pick, by) => @void(picked(@rota.visits, pick) else return, by)
    :promise(room, from, hours) => @promise(room, from, from + hours)
    :withdraw(pick, who) => @withdraw(picked(@rota.windows, pick) else return, who)
    :wait(hours) => @wait(hours)
    :set_hours(tuner, from, length) => @set_hours(tuner, from, from + length)
    :add_entry(tuner, is_leave, from, hours) => @add_entry(tuner, is_leave, from, from + hours)
    :remove_entry(pick) => @remove_entry(picked(@rota.entries, pick) else return)
    :ask_free_tuners(pick) => @ask_free_tuners(picked(@rota.visits, pick) else return)
    :ask_free_times(piano) => @ask_free_times(piano)
    :correct(year, ordinary, concert) => @correct(year, ordinary, concert)
    :retire(piano) => @retire(piano)
    :bring_back(piano) => @bring_back(piano)
  }
}

fn World.wait(edit self, hours: Int) {
  move_clock(1h * hours)
  @rota.now += hours
}

// ## Visits

// A visit, and who tries to change it.
data Attempt { visit: Visit, by: Person }

// Tom stands in if the visit has no tuner.
fn World.for_tuner(self, pick: Pick, who: Person?) -> Attempt? {
  visit = try picked(@rota.visits, pick)
  Attempt { visit, by: who else visit.tuner else :tom }
}

fn World.for_manager(self, pick: Pick, who: Person?) -> Attempt? {
  visit = try picked(@rota.visits, pick)
  Attempt { visit, by: who else manager_of(visit.venue()) }
}

fn World.save(edit self, changed: Visit) {
  for edit visit in @rota.visits {
    if visit.id == changed.id { visit = changed }
  }
}

fn World.book(edit self, piano: Piano, hour: Int) {
  new = Visit { id: 0, piano, hour }
  reply = helpers.book(@client(manager_of(new.venue())), @pianos[Int(piano)], at(hour))
  if @agrees(reply, 201, @rota.why_not_book(new)) {
    @rota.visits.push(Visit { ..new, id: reply.int_at("id") })
  }
}

fn World.assign(edit self, visit: Visit, tuner: Person) {
  reply = helpers.assign(visit.id, @people[Int(tuner)].id)
  if @agrees(reply, 200, @rota.why_not_assign(visit, tuner)) {
    @save(Visit { ..visit, stage: :assigned, tuner })
  }
}

fn World.check_in(edit self, attempt: Attempt) {
  Attempt { visit, by } = attempt
  if @agrees(helpers.check_in(@client(by), visit.id), 200, @rota.why_not_check_in(visit, by)) {
    @save(Visit { ..visit, stage: :attended })
  }
}

fn World.record(edit self, attempt: Attempt) {
  Attempt { visit, by } = attempt
  pitch = (visit.pitch else 430) + 1
  reply = helpers.record(@client(by), visit.id, "{pitch}", "{pitch + 5}")
  if @agrees(reply, 200, rota.why_not_record(visit, by)) {
    @save(Visit { ..visit, stage: :completed, pitch })
  }
}

fn World.cancel(edit self, attempt: Attempt) {
  Attempt { visit, by } = attempt
  if @agrees(helpers.cancel(@client(by), visit.id), 200, rota.why_not_cancel(visit, by)) {
    @save(Visit { ..visit, stage: :canceled })
  }
}

fn World.move(edit self, attempt: Attempt, hour: Int) {
  Attempt { visit, by } = attempt
  reply = helpers.move(@client(by), visit.id, at(hour))
  if not @agrees(reply, 200, @rota.why_not_move(visit, by, hour)) {
    reason = if reply.status() == 409 { reply.text_at("code") } else { "access" }
    @outcomes.add("move refused: {reason}")
    return
  }

  moved = @rota.moved(visit, by, hour)
  @save(moved)
  if moved.contract() != visit.contract() { @outcomes.add("moved to another contract") }
  if hour != visit.hour and by == :dispatcher and visit.tuner is not none {
    @outcomes.add(if moved.tuner is none { "tuner lost" } else { "tuner kept" })
  }
}

fn World.void(edit self, visit: Visit, by: Person) {
  if @agrees(helpers.void(@client(by), visit.id), 200, rota.why_not_void(visit, by)) {
    @save(Visit { ..visit, stage: :canceled })
    @outcomes.add("voided")
  }
}

// ## Quiet windows

fn World.promise(edit self, room: Room, from: Int, until: Int) {
  reply = helpers.promise(@client(manager_of(room.venue)), @rooms[Int(room)], at(from), at(until))
  @rota.windows.push(Window { id: reply.int_at("id"), room, from, until })
}

fn World.withdraw(edit self, window: Window, who: Person?) {
  by = who else manager_of(window.room.venue)
  reply = @client(by).delete("/quiet-windows/{window.id}")
  if @agrees(reply, 204, @rota.why_not_withdraw(window, by)) {
    @rota.windows.retain(other => other.id != window.id)
  }
}

// ## Contracts and pianos

fn World.correct(edit self, year: Contract, ordinary: Int, concert: Int) {
  reply = helpers.set_tunings(@contracts[Int(year)], ordinary, concert)
  if @agrees(reply, 200, @rota.why_not_correct(year, ordinary, concert)) {
    @rota.corrected[year] = (ordinary, concert)
    @outcomes.add("corrected")
  }
}

fn World.retire(edit self, piano: Piano) {
  if @agrees(helpers.set_retired(@pianos[Int(piano)], true), 200, @rota.why_not_retire(piano)) {
    @rota.retired.add(piano)
  }
}

fn World.bring_back(edit self, piano: Piano) {
  expect helpers.set_retired(@pianos[Int(piano)], false).status() == 200
  @rota.retired.retain(other => other != piano)
}

// ## Working time

fn World.set_hours(edit self, tuner: Person, from: Int, until: Int) {
  @rota.hours[tuner] = (from, until)
  @check_released(helpers.set_hours(@people[Int(tuner)].id, shifts(from, until)), tuner)
}

fn World.add_entry(edit self, tuner: Person, is_leave: Bool, from: Int, until: Int) {
  kind = if is_leave { "leave" } else { "overtime" }
  reply = helpers.add_entry(@people[Int(tuner)].id, kind, at(from), at(until))
  @rota.entries.push(Entry { id: reply.int_at("id"), tuner, is_leave, from, until })
  @check_released(reply, tuner)
}

fn World.remove_entry(edit self, entry: Entry) {
  @rota.entries.retain(other => other.id != entry.id)
  @check_released(helpers.remove_entry(entry.id), entry.tuner)
}

// A shift for each hour. Day 0 is a Tuesday.
fn shifts(from: Int, until: Int) -> List<Text> {
  List.filled_by(until - from, i => {
    (day, hour) = (if from + i < 24 { "tue" } else { "wed" }, (from + i) % 24)
    "{day} {hour.zero_pad(2)}:00 {(hour + 1).zero_pad(2)}:00"
  })
}

fn World.check_released(edit self, reply: Reply, tuner: Person) {
  ids = @rota.release(tuner)
  expect helpers.released(reply) == ids
  if not ids.is_empty() { @outcomes.add("released") }
}

// ## Who and what is free

pub fn listed<T: Json + Owned>(client: TestClient, path: Str) -> List<T> {
  json.decode<List<T>>(client.get(path).json_at("items"))
}

data ShownTuner is Json { name: Text }
data ShownTime is Json { starts_at: Moment }

fn World.ask_free_tuners(self, visit: Visit) {
  expect listed<ShownTuner>(dispatcher(), "/visits/{visit.id}/free-tuners")
    == @rota.free_tuners(visit).map(tuner => ShownTuner { name: tuner.name })
}

fn World.ask_free_times(edit self, piano: Piano) {
  path = "/pianos/{@pianos[Int(piano)]}/free-times?from=2027-03-02&to=2027-03-03"
  free = @rota.free_times(piano)
  expect listed<ShownTime>(@client(manager_of(piano.room.venue)), path)
    == free.map(new => ShownTime { starts_at: moment_at(0) + 1m * new.first_minute() })
  if 0 < free.size < @rota.bookable(piano).size { @outcomes.add("some times withheld") }
}
