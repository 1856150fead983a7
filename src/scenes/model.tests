// Compares the server with a plain list of visits, written from the spec's words. Times are whole
// hours from midnight on 2027-03-02. One contract ends on that day, and the next starts on March 3.
import keys
import time
import server/scenarios { move_clock }
import ./helpers {
  User, add_contract, add_manager, add_piano, add_room, add_tuner, add_venue, assign, book, cancel,
  check_in, dispatcher, promise, record, with_server,
}

with scenarios
with Keys, keys.KeyChecks = helpers.fake_keys()

// The grand and the upright share the stage, which is quiet from hour 22 until hour 26.
table Piano | is_concert: Bool | room: Int | minutes: Int {
  grand     | true             | 1         | 120
  upright   | false            | 1         | 90
  spinet    | false            | 2         | 90
}

type Hour = Int where 21 <= it <= 26
type Pick = Int where 0 <= it <= 5
type Tuner = tom | una

// `work` has the tuner check in and then record readings.
type Step = book(Piano, Hour) | assign(Pick, Tuner) | work(Pick, Tuner) | cancel(Pick) | pass_a_day
type Steps = List<Step> where it.size <= 24

data Entry {
  id: Int,
  piano: Piano,
  hour: Int,
  tuner: Tuner? = none,
  is_done: Bool = false,
  is_canceled: Bool = false,
}

data Model { entries: List<Entry> = [], now: Int = 1 }

fn contract_at(hour: Int) -> Int {
  if hour < 24 { 0 } else { 1 }
}

fn Entry.clashes_with(self, other: Entry) -> Bool {
  not other.is_canceled
    and other.id != @id
    and max(@hour, other.hour) * 60
      < min(@hour * 60 + @piano.minutes, other.hour * 60 + other.piano.minutes)
}

// Each contract allows two ordinary tunings and one concert tuning.
fn Model.left(self, contract: Int, is_concert: Bool) -> Int {
  (if is_concert { 1 } else { 2 }) - @entries.count(entry => {
    not entry.is_canceled
      and contract_at(entry.hour) == contract
      and entry.piano.is_concert == is_concert
  })
}

fn Model.can_book(self, new: Entry) -> Bool {
  new.hour > @now
    and @left(contract_at(new.hour), new.piano.is_concert) > 0
    and (not new.piano.is_concert or 22 <= new.hour <= 24)
    and not @entries.any(other => other.piano.room == new.piano.room and new.clashes_with(other))
}

fn Model.untuned(self) -> List<Piano> {
  Piano.all.filter(piano => {
    not @entries.any(
      entry => entry.is_done
        and entry.piano == piano
        and contract_at(entry.hour) == contract_at(@now)
    )
  })
}

fn at(hour: Int) -> Text {
  time.format(time.Date { year: 2027, month: 3, day: 2 }.start_of_day() + 1h * hour)
}

data World { manager: User, tuners: List<User>, pianos: List<Int> }

fn set_up() -> World {
  venue = add_venue("Oak Hall")
  manager = add_manager("ann", venue)
  rooms = [add_room(venue, "Stage"), add_room(venue, "Foyer")]
  for starts_on in ["2026-03-03", "2027-03-03"] { _ = add_contract(venue, starts_on, 2, 1) }
  _ = promise(manager.client, rooms[0], at(22), at(26))
  pianos = Piano.all.map(piano => {
    add_piano(
      rooms[piano.room - 1],
      piano.name,
      if piano.is_concert { :concert } else { :ordinary },
    )
  })

  move_clock(16h)
  World { manager, tuners: [add_tuner("tom"), add_tuner("una")], pianos }
}

fn Model.take_step(edit self, world: World, step: Step) {
  match step {
    :book(piano, hour) => {
      reply = book(world.manager.client, world.pianos[Int(piano)], at(hour))
      is_allowed = @can_book(Entry { id: 0, piano, hour })
      expect reply.status() == if is_allowed { 201 } else { 409 }
      if is_allowed { @entries.push(Entry { id: reply.int_at("id"), piano, hour }) }
    }
    :assign(pick, tuner) => if not @entries.is_empty() {
      entry = @entries[pick % @entries.size]
      is_allowed = not entry.is_done
        and not entry.is_canceled
        and not @entries.any(other => other.tuner == some(tuner) and entry.clashes_with(other))
      expect assign(entry.id, world.tuners[Int(tuner)].id).status()
        == if is_allowed { 200 } else { 409 }
      if is_allowed { @entries[pick % @entries.size].tuner = tuner }
    }
    :work(pick, tuner) => if not @entries.is_empty() {
      (entry, client) = (@entries[pick % @entries.size], world.tuners[Int(tuner)].client)
      expected = if entry.tuner != some(tuner) {
        404
      } else if entry.is_canceled or entry.hour > @now {
        409
      } else {
        200
      }

      _ = check_in(client, entry.id)
      expect record(client, entry.id).status() == expected
      if expected == 200 { @entries[pick % @entries.size].is_done = true }
    }
    :cancel(pick) => if not @entries.is_empty() {
      edit entry = @entries[pick % @entries.size]
      is_allowed = not entry.is_done and not entry.is_canceled
      expect cancel(world.manager.client, entry.id).status() == if is_allowed { 200 } else { 409 }
      if is_allowed { entry.is_canceled = true }
    }
    :pass_a_day => {
      move_clock(24h)
      @now += 24
    }
  }
}

fn Model.compare(self) {
  contracts = dispatcher().get("/contracts")
  for contract in 0..2 {
    expect contracts.int_at("items.{contract}.ordinary_used") == 2 - @left(contract, false)
    expect contracts.int_at("items.{contract}.concert_used") == 1 - @left(contract, true)
  }

  report = dispatcher().get("/reports/untuned")
  untuned = @untuned()
  is_listed = untuned.any(piano => @left(contract_at(@now), piano.is_concert) > 0)
  expect report.int_at("items.size") == if is_listed { 1 } else { 0 }
  if not is_listed { return }

  expect report.int_at("items.0.pianos.size") == untuned.size
  for i, piano in untuned {
    expect report.text_at("items.0.pianos.{i}.name") == piano.name
  }
}

// The first day's steps come before any visit has started, so that there's something to work on.
test "the server agrees with a plain list of visits" (first_day: Steps, later: Steps) {
  set_time_limit(5m)
  with_server(() => {
    world = set_up()
    var model = Model {}
    for step in first_day.filter(step => step != :pass_a_day) + [Step.pass_a_day] + later {
      model.take_step(world, step)
      model.compare()
    }
  })
}
