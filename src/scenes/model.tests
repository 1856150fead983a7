// Takes the same steps on the server and on the plain model in rota.tests, and compares them after
// each one. The firm is in New York, where midnight comes five hours after UTC's.
import json { Json }
import keys
import random { Rng }
import time
import server/scenarios { Reply, TestClient, move_clock }
import /src/tuning { Class }
import ./helpers {
  User, add_contract, add_manager, add_piano, add_room, add_tuner, add_venue, dispatcher, set_clock,
  with_settings,
}
import ./rota { Contract, Entry, Person, Piano, Room, Rota, Venue, Visit, Window }

with scenarios
with Keys, keys.KeyChecks = helpers.fake_keys()

type Hour = Int where 20 <= it <= 27
type Hours = Int where 1 <= it <= 4
type Length = Int where 0 <= it <= 8
type Tunings = Int where 0 <= it <= 4
type Pick = Int where 0 <= it <= 5  // counts back from the newest visit, window or entry
type Tuner = Person where it.is_tuner

// If a step names nobody, it's taken by the visit's own tuner or manager.
type Step =
  | book(Piano, Hour)
  | assign(Pick, Tuner)
  | check_in(Pick, Person?)
  | record(Pick, Person?)
  | cancel(Pick, Person?)
  | move(Pick, Person?, Hour)
  | promise(Room, Hour, Hours)
  | withdraw(Pick, Person?)
  | wait(Hours)
  | set_hours(Tuner, Hour, Length)
  | add_entry(Tuner, Bool, Hour, Hours)
  | remove_entry(Pick)
  | ask_free_tuners(Pick)
  | ask_free_times(Piano)
  | correct(Contract, Tunings, Tunings)
  | void(Pick, Person)
  | retire(Piano)
  | bring_back(Piano)

type Steps = List<Step> where it.size <= 24

fn moment_at(hour: Int) -> Moment {
  time.Date { year: 2027, month: 3, day: 2 }.start_of_day() + 1h * (hour + 5)
}

fn at(hour: Int) -> Text { time.format(moment_at(hour)) }

// The server's ids, in the order of the model's tables.
data World {
  rota: Rota,
  people: List<User>,
  rooms: List<Int>,
  pianos: List<Int>,
  contracts: List<Int>,
  outcomes: Set<Text> = Set(),
}

fn with_model_server(scene: fn()) {
  with_settings(["TIME_ZONE=America/New_York", "TRAVEL_MINUTES={rota.travel_minutes}"], scene)
}

fn set_up() -> World {
  venues = Venue.all.map(venue => add_venue(venue.name))
  rooms = Room.all.map(room => add_room(venues[Int(room.venue)], room.name))
  var world = World {
    rota: Rota { now: 19 },
    people: Person.all.map(person => {
      if person.manages is some(venue) { return add_manager(person.name, venues[Int(venue)]) }
      if person.is_tuner { add_tuner(person.name) } else { User { id: 1, client: dispatcher() } }
    }),
    rooms,
    pianos: Piano.all.map(piano => {
      class = if piano.is_concert { Class.concert } else { :ordinary }
      add_piano(rooms[Int(piano.room)], piano.name, class)
    }),
    contracts: Contract.all.map(year => {
      starts_on = "{2026 + year.day}-03-03"
      add_contract(venues[Int(year.venue)], starts_on, year.ordinary, year.concert).int_at("id")
    }),
  }

  set_clock(time.format(moment_at(world.rota.now) + 1s))
  for room in Room.all { world.take_step(:promise(room, 22, 4)) }
  world
}

fn manager_of(venue: Venue) -> Person {
  if venue == :oak { :ann } else { :bo }
}

fn World.client(self, person: Person) -> TestClient { @people[Int(person)].client }

// Checks a reply against the model's reasons to refuse, and returns whether it succeeded.
fn World.agrees(edit self, reply: Reply, success: Int, reasons: [Text]) -> Bool {
  has_code = reply.status() == 409 and reply.body.contains(`"code"`)
  outcome = if has_code { reply.text_at("code") } else { "{reply.status()}" }
  if reasons.is_empty() { expect outcome == "{success}" } else { expect reasons.has(outcome) }
  @outcomes.add(outcome)
  reasons.is_empty()
}

// A step that has nothing to pick is skipped.
fn picked<T: Copy + Owned>(items: [T], pick: Pick) -> T? {
  if items.is_empty() { none } else { items[items.size - 1 - pick % items.size] }
}

fn World.take_step(edit self, step: Step) {
  match step {
    :book(piano, hour) => @book(piano, hour)
    :assign(pick, tuner) => @assign(picked(@rota.visits, pick) else return, tuner)
    :check_in(pick, who) => @check_in(@for_tuner(pick, who) else return)
    :record(pick, who) => @record(@for_tuner(pick, who) else return)
    :cancel(pick, who) => @cancel(@for_manager(pick, who) else return)
    :move(pick, who, hour) => @move(@for_manager(pick, who) else return, hour)
    :void(pick, by) => @void(picked(@rota.visits, pick) else return, by)
    :promise(room, from, hours) => @promise(room, from, from + hours)
    :withdraw(pick, who) => @withdraw(picked(@rota.windows, pick) else return, who)
    :wait(hours) => @wait(hours)
    :set_hours(tuner, from, length) => @set_hours(tuner, from, from + length)
    :add_entry(tuner, is_leave, from, hours) => @add_entry(tuner, is_leave, from, from + hours)
    :remove_entry(pick) => @remove_entry(picked(@rota.entries, pick) else return)
    :ask_free_tuners(pick) => @ask_free_tuners(picked(@rota.visits, pick) else return)
    :ask_free_times(piano) => @ask_free_times(piano)
    :correct(year, ordinary, concert) => @correct(year, ordinary, concert)
    :retire(piano) => @retire(piano)
    :bring_back(piano) => @bring_back(piano)
  }
}

fn World.wait(edit self, hours: Int) {
  move_clock(1h * hours)
  @rota.now += hours
}

// ## Visits

// A visit, and who tries to change it.
data Attempt { visit: Visit, by: Person }

// Tom stands in if the visit has no tuner.
fn World.for_tuner(self, pick: Pick, who: Person?) -> Attempt? {
  visit = try picked(@rota.visits, pick)
  Attempt { visit, by: who else visit.tuner else :tom }
}

fn World.for_manager(self, pick: Pick, who: Person?) -> Attempt? {
  visit = try picked(@rota.visits, pick)
  Attempt { visit, by: who else manager_of(visit.venue()) }
}

fn World.save(edit self, changed: Visit) {
  for edit visit in @rota.visits {
    if visit.id == changed.id { visit = changed }
  }
}

fn World.book(edit self, piano: Piano, hour: Int) {
  new = Visit { id: 0, piano, hour }
  reply = helpers.book(@client(manager_of(new.venue())), @pianos[Int(piano)], at(hour))
  if @agrees(reply, 201, @rota.why_not_book(new)) {
    @rota.visits.push(Visit { ..new, id: reply.int_at("id") })
  }
}

fn World.assign(edit self, visit: Visit, tuner: Person) {
  reply = helpers.assign(visit.id, @people[Int(tuner)].id)
  if @agrees(reply, 200, @rota.why_not_assign(visit, tuner)) {
    @save(Visit { ..visit, stage: :assigned, tuner })
  }
}

fn World.check_in(edit self, attempt: Attempt) {
  Attempt { visit, by } = attempt
  if @agrees(helpers.check_in(@client(by), visit.id), 200, @rota.why_not_check_in(visit, by)) {
    @save(Visit { ..visit, stage: :attended })
  }
}

fn World.record(edit self, attempt: Attempt) {
  Attempt { visit, by } = attempt
  pitch = (visit.pitch else 430) + 1
  reply = helpers.record(@client(by), visit.id, "{pitch}", "{pitch + 5}")
  if @agrees(reply, 200, rota.why_not_record(visit, by)) {
    @save(Visit { ..visit, stage: :completed, pitch })
  }
}

fn World.cancel(edit self, attempt: Attempt) {
  Attempt { visit, by } = attempt
  if @agrees(helpers.cancel(@client(by), visit.id), 200, rota.why_not_cancel(visit, by)) {
    @save(Visit { ..visit, stage: :canceled })
  }
}

fn World.move(edit self, attempt: Attempt, hour: Int) {
  Attempt { visit, by } = attempt
  reply = helpers.move(@client(by), visit.id, at(hour))
  if not @agrees(reply, 200, @rota.why_not_move(visit, by, hour)) {
    reason = if reply.status() == 409 { reply.text_at("code") } else { "access" }
    @outcomes.add("move refused: {reason}")
    return
  }

  moved = @rota.moved(visit, by, hour)
  @save(moved)
  if moved.contract() != visit.contract() { @outcomes.add("moved to another contract") }
  if hour != visit.hour and by == :dispatcher and visit.tuner is not none {
    @outcomes.add(if moved.tuner is none { "tuner lost" } else { "tuner kept" })
  }
}

fn World.void(edit self, visit: Visit, by: Person) {
  if @agrees(helpers.void(@client(by), visit.id), 200, rota.why_not_void(visit, by)) {
    @save(Visit { ..visit, stage: :canceled })
    @outcomes.add("voided")
  }
}

// ## Quiet windows

fn World.promise(edit self, room: Room, from: Int, until: Int) {
  reply = helpers.promise(@client(manager_of(room.venue)), @rooms[Int(room)], at(from), at(until))
  @rota.windows.push(Window { id: reply.int_at("id"), room, from, until })
}

fn World.withdraw(edit self, window: Window, who: Person?) {
  by = who else manager_of(window.room.venue)
  reply = @client(by).delete("/quiet-windows/{window.id}")
  if @agrees(reply, 204, @rota.why_not_withdraw(window, by)) {
    @rota.windows.retain(other => other.id != window.id)
  }
}

// ## Contracts and pianos

fn World.correct(edit self, year: Contract, ordinary: Int, concert: Int) {
  reply = helpers.set_tunings(@contracts[Int(year)], ordinary, concert)
  if @agrees(reply, 200, @rota.why_not_correct(year, ordinary, concert)) {
    @rota.corrected[year] = (ordinary, concert)
    @outcomes.add("corrected")
  }
}

fn World.retire(edit self, piano: Piano) {
  if @agrees(helpers.set_retired(@pianos[Int(piano)], true), 200, @rota.why_not_retire(piano)) {
    @rota.retired.add(piano)
  }
}

fn World.bring_back(edit self, piano: Piano) {
  expect helpers.set_retired(@pianos[Int(piano)], false).status() == 200
  @rota.retired.retain(other => other != piano)
}

// ## Working time

fn World.set_hours(edit self, tuner: Person, from: Int, until: Int) {
  @rota.hours[tuner] = (from, until)
  @check_released(helpers.set_hours(@people[Int(tuner)].id, shifts(from, until)), tuner)
}

fn World.add_entry(edit self, tuner: Person, is_leave: Bool, from: Int, until: Int) {
  kind = if is_leave { "leave" } else { "overtime" }
  reply = helpers.add_entry(@people[Int(tuner)].id, kind, at(from), at(until))
  @rota.entries.push(Entry { id: reply.int_at("id"), tuner, is_leave, from, until })
  @check_released(reply, tuner)
}

fn World.remove_entry(edit self, entry: Entry) {
  @rota.entries.retain(other => other.id != entry.id)
  @check_released(helpers.remove_entry(entry.id), entry.tuner)
}

// A shift for each hour. Day 0 is a Tuesday.
fn shifts(from: Int, until: Int) -> List<Text> {
  List.filled_by(until - from, i => {
    (day, hour) = (if from + i < 24 { "tue" } else { "wed" }, (from + i) % 24)
    "{day} {hour.zero_pad(2)}:00 {(hour + 1).zero_pad(2)}:00"
  })
}

fn World.check_released(edit self, reply: Reply, tuner: Person) {
  ids = @rota.release(tuner)
  expect helpers.released(reply) == ids
  if not ids.is_empty() { @outcomes.add("released") }
}

// ## Who and what is free

data ShownTuner is Json { name: Text }
data ShownTime is Json { starts_at: Moment }

fn World.ask_free_tuners(self, visit: Visit) {
  expect listed<ShownTuner>(dispatcher(), "/visits/{visit.id}/free-tuners")
    == @rota.free_tuners(visit).map(tuner => ShownTuner { name: tuner.name })
}

fn World.ask_free_times(edit self, piano: Piano) {
  path = "/pianos/{@pianos[Int(piano)]}/free-times?from=2027-03-02&to=2027-03-03"
  free = @rota.free_times(piano)
  expect listed<ShownTime>(@client(manager_of(piano.room.venue)), path)
    == free.map(new => ShownTime { starts_at: moment_at(0) + 1m * new.first_minute() })
  if 0 < free.size < @rota.bookable(piano).size { @outcomes.add("some times withheld") }
}

// ## What the server shows

data ShownContract is Json {
  ordinary_tunings: Int,
  ordinary_used: Int,
  concert_tunings: Int,
  concert_used: Int,
}

data ShownRetirement is Json { is_retired: Bool }
data ShownWindow is Json { id: Int }
data ShownPiano is Json { name: Text, is_booked: Bool, is_overdue: Bool }

data ShownVisit is Json {
  id: Int,
  contract_id: Int,
  day: Text,
  starts_at: Moment,
  ends_at: Moment,
  status: Text,
  tuner_id: Int?,
  pitch_before: F64?,
  pitch_after: F64?,
}

data ShownVenue is Json {
  contract_id: Int,
  ordinary_left: Int,
  concert_left: Int,
  covers_all: Bool,
  pianos: List<ShownPiano>,
}

fn listed<T: Json + Owned>(client: TestClient, path: Str) -> List<T> {
  json.decode<List<T>>(client.get(path).json_at("items"))
}

fn World.shown_visit(self, visit: Visit) -> ShownVisit {
  ShownVisit {
    id: visit.id,
    contract_id: @contracts[Int(visit.contract() else panic("it was booked under one"))],
    day: if visit.hour < 24 { "2027-03-02" } else { "2027-03-03" },
    starts_at: moment_at(visit.hour),
    ends_at: moment_at(visit.hour) + 1m * visit.piano.minutes,
    status: visit.stage.name,
    tuner_id: visit.tuner.map(tuner => @people[Int(tuner)].id),
    pitch_before: visit.pitch.map(pitch => F64(pitch)),
    pitch_after: visit.pitch.map(pitch => F64(pitch + 5)),
  }
}

fn World.compare(self) {
  expect listed<ShownContract>(dispatcher(), "/contracts")
    == Contract.all.map(year => ShownContract {
      ordinary_tunings: @rota.allowed(year, false),
      ordinary_used: @rota.used(year, false),
      concert_tunings: @rota.allowed(year, true),
      concert_used: @rota.used(year, true),
    })

  expect listed<ShownVenue>(dispatcher(), "/reports/untuned")
    == @rota.reported().map(year => ShownVenue {
      contract_id: @contracts[Int(year)],
      ordinary_left: @rota.left(year, false),
      concert_left: @rota.left(year, true),
      covers_all: @rota.covers_all(year),
      pianos: @rota.untuned(year).map(piano => ShownPiano {
        name: piano.name,
        is_booked: @rota.is_booked(year, piano),
        is_overdue: @rota.is_overdue(year, piano),
      }),
    })

  expect listed<ShownRetirement>(dispatcher(), "/pianos")
    == Piano.all.map(piano => ShownRetirement { is_retired: @rota.retired.has(piano) })

  expect listed<ShownWindow>(dispatcher(), "/quiet-windows")
    == @rota.windows
      .sorted_by(window => (window.from, window.id))
      .map(window => ShownWindow { id: window.id })

  for person in Person.all {
    seen =
      @rota.visits.filter(visit => person.sees(visit)).sorted_by(visit => (visit.hour, visit.id))
    expect listed<ShownVisit>(@client(person), "/visits") == seen.map(visit => @shown_visit(visit))
  }
}

fn play(steps: [Step]) -> World {
  var world = set_up()
  for step in steps {
    world.take_step(step)
    world.compare()
  }

  world
}

// The early steps come before any visit has started, so that there's something to work on.
test "the server agrees with a plain list of visits" (early: Steps, later: Steps) {
  set_time_limit(5m)
  steps = early.filter(step => step is not :wait(_)) + [Step.wait(4)] + later
  with_model_server(() => { _ = play(steps) })
}

// ## Long runs
// Short lists of steps seldom take one visit through all its stages, or spend an allowance.

fn one_of<T: Copy>(edit rng: Rng, choices: [T]) -> T { choices[rng.below(choices.size)] }

fn random_step(edit rng: Rng, now: Hour) -> Step {
  (pick, hour) = (rng.below(6), min(now + rng.below(4), 27))
  who: Person? = if rng.below(3) == 0 { one_of(edit rng, Person.all) } else { none }
  match rng.below(20) {
    0..=4 => :book(one_of(edit rng, Piano.all), hour)
    5..=8 => :assign(pick, one_of(edit rng, [Person.tom, :una]))
    9..=12 => :check_in(pick, who)
    13..=15 => :record(pick, who)
    16 | 17 => :cancel(pick, who)
    18 => :promise(one_of(edit rng, Room.all), hour, 1 + rng.below(4))
    else => :withdraw(pick, who)
  }
}

fn busy_night(seed: Int) -> List<Step> {
  var rng = random.new(u64(seed)), steps = List<Step>()
  for now in 20..=27 {
    steps.push(:wait(1))
    for _ in 0..20 { steps.push(random_step(edit rng, now)) }
  }

  steps
}

type Seed = Int where 1 <= it <= 12

test "the server agrees with the model through a busy night" (seed: Seed) {
  set_time_limit(5m)
  with_model_server(() => { _ = play(busy_night(seed)) })
}

test "a busy night meets every refusal, so the comparison isn't an idle one" {
  set_time_limit(5m)
  with_model_server(() => {
    world = play(busy_night(0))
    expect world.outcomes.keys().sorted() == [
      "200", "201", "204", "403", "404", "allowance_spent", "already_attended", "already_canceled",
      "already_completed", "in_the_past", "no_contract", "not_attended",
      "not_quiet", "not_started", "room_taken", "tuner_busy", "window_needed",
    ]
  })
}

// Visits are booked further ahead than on a busy night, so that there's time to release them.
fn random_rota_step(edit rng: Rng, now: Hour) -> Step {
  (pick, hour, tuner) = (rng.below(6), 20 + rng.below(8), one_of(edit rng, [Person.tom, :una]))
  match rng.below(20) {
    0..=2 => :book(one_of(edit rng, Piano.all), max(hour, now))
    3..=8 => :assign(pick, tuner)
    9 => :set_hours(tuner, 20 + rng.below(3), rng.below(9))
    10 | 11 => :add_entry(tuner, rng.below(3) == 0, hour, 1 + rng.below(4))
    12 | 13 => :remove_entry(pick)
    14 | 15 => :ask_free_tuners(pick)
    16..=18 => :ask_free_times(one_of(edit rng, Piano.all))
    else => random_step(edit rng, now)
  }
}

fn changing_rota(seed: Int) -> List<Step> {
  var rng = random.new(u64(seed)), steps = List<Step>()

  // By chance alone, visits at the two venues are seldom just too close for one tuner.
  steps += [:book(:spinet, 21), :book(:school_upright, 23), :book(:upright, 25)]
  for now in 20..=23 {
    for _ in 0..35 { steps.push(random_rota_step(edit rng, now)) }
    steps.push(:wait(1))
  }

  steps
}

test "the server agrees with the model while the rota keeps changing" (seed: Seed) {
  set_time_limit(5m)
  with_model_server(() => { _ = play(changing_rota(seed)) })
}

test "a changing rota meets each of its outcomes" {
  set_time_limit(5m)
  with_model_server(() => {
    world = play(changing_rota(0))
    for outcome in ["off_duty", "tuner_busy", "no_travel_time", "released", "some times withheld"] {
      expect world.outcomes.has(outcome)
    }
  })
}

fn restless_night(seed: Int) -> List<Step> {
  var rng = random.new(u64(seed)), steps = List<Step>()

  // These spend Oak's new ordinary tunings, and leave one of the old year's to be moved.
  steps += [:book(:upright, 27), :book(:spinet, 27), :book(:spinet, 21), :move(0, none, 24)]

  // By chance alone, a visit is seldom moved onto another of its tuner's, out of its window, or
  // past the end of Elm's contract.
  steps += [:assign(0, :tom), :assign(2, :tom), :move(2, :dispatcher, 22)]
  steps += [:book(:grand, 24), :move(0, none, 25), :book(:school_grand, 23), :move(0, none, 24)]
  for now in 20..=24 {
    for _ in 0..22 {
      (pick, hour, tuner) =
        (rng.below(6), now + rng.below(28 - now), one_of(edit rng, [Person.tom, :una]))
      match rng.below(10) {
        0..=2 => steps += [:assign(pick, tuner), :move(pick, :dispatcher, hour)]
        3 => steps.push(:move(pick, none, hour))
        4 => steps.push(:move(pick, one_of(edit rng, Person.all), 20 + rng.below(8)))
        5..=7 => steps.push(random_rota_step(edit rng, now))
        else => steps.push(random_step(edit rng, now))
      }
    }

    steps.push(:wait(1))
  }

  steps
}

test "the server agrees with the model while visits keep moving" (seed: Seed) {
  set_time_limit(5m)
  with_model_server(() => { _ = play(restless_night(seed)) })
}

test "moving visits meets each of its outcomes" {
  set_time_limit(5m)
  with_model_server(() => {
    world = play(restless_night(0))
    for outcome in ["tuner kept", "tuner lost", "moved to another contract"] {
      expect world.outcomes.has(outcome)
    }

    for reason in [
      "access", "in_the_past", "no_contract", "allowance_spent", "not_quiet", "room_taken",
    ] {
      expect world.outcomes.has("move refused: {reason}")
    }
  })
}

fn night_of_mistakes(seed: Int) -> List<Step> {
  var rng = random.new(u64(seed)), steps = List<Step>()
  steps += [:book(:spinet, 20), :void(0, :dispatcher), :retire(:spinet)]
  for now in 20..=26 {
    // By chance alone, too few visits are completed for a void to find one.
    steps += [:book(one_of(edit rng, Piano.all), now), :wait(1)]
    steps += [
      :assign(0, one_of(edit rng, [Person.tom, :una])),
      :check_in(0, none),
      :record(0, none),
    ]
    for _ in 0..14 {
      piano = one_of(edit rng, Piano.all)
      match rng.below(12) {
        0 | 1 => steps.push(:correct(one_of(edit rng, Contract.all), rng.below(5), rng.below(3)))
        2 => steps += [:void(0, one_of(edit rng, Person.all)), :void(rng.below(3), :dispatcher)]
        3 => steps += [:retire(piano), :ask_free_times(piano)]
        4 => steps.push(:bring_back(piano))
        else => steps.push(random_step(edit rng, now))
      }
    }
  }

  steps
}

test "the server agrees with the model while mistakes are put right" (seed: Seed) {
  set_time_limit(5m)
  with_model_server(() => { _ = play(night_of_mistakes(seed)) })
}

test "putting mistakes right meets each of its outcomes" {
  set_time_limit(5m)
  with_model_server(() => {
    world = play(night_of_mistakes(0))
    for outcome in [
      "corrected", "already_used", "voided", "not_completed", "has_visits", "piano_retired",
    ] {
      expect world.outcomes.has(outcome)
    }
  })
}

test "the server agrees with the model on either side of the travel time" {
  with_model_server(() => {
    world = play([
      :book(:grand, 22),
      :assign(0, :tom),
      :book(:school_upright, 20),
      :assign(0, :tom),
      :book(:spinet, 20),
      :assign(0, :tom),
      :cancel(0, none),
      :cancel(2, none),
      :assign(1, :tom),
      :book(:upright, 22),
      :assign(0, :tom),
      :book(:upright, 24),
      :assign(0, :tom),
    ])
    expect world.outcomes.has("no_travel_time")
  })
}

// Oak spends all of its old year's tunings. Two visits then end, each at any of its stages.
test "the server agrees with the model on which visits were missed" {
  progress: List<Step> = [:assign(0, :tom), :check_in(0, none), :record(0, none)]
  other: List<Step> = [:assign(1, :una), :check_in(1, none), :record(1, none)]
  var steps: List<Step> = [:book(:upright, 23), :book(:spinet, 23), :promise(:stage, 20, 2)]
  steps += [:book(:grand, 20), :book(:spinet, 20), :wait(1)]
  steps.extend(progress[..each(0..=3)])
  steps.extend(other[..each(0..=3)])
  steps += [:wait(1), :wait(1)]
  with_model_server(() => { expect not play(steps).rota.can_cover_one(:oak_old) })
}
