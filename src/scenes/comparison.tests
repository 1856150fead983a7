// Plays steps through driver.tests, and after each one compares the server's lists with the
// model's.
import json { Json }
import ./driver { Step, World, listed, moment_at, set_up }
import ./helpers { dispatcher }
import ./rota { Contract, Person, Piano, Visit }

data ShownContract is Json {
  ordinary_tunings: Int,
  ordinary_used: Int,
  concert_tunings: Int,
  concert_used: Int,
}

data ShownRetirement is Json { is_retired: Bool }
data ShownWindow is Json { id: Int }
data ShownPiano is Json { name: Text, is_booked: Bool, is_overdue: Bool }

data ShownVisit is Json {
  id: Int,
  contract_id: Int,
  day: Text,
  starts_at: Moment,
  ends_at: Moment,
  status: Text,
  tuner_id: Int?,
  pitch_before: F64?,
  pitch_after: F64?,
}

data ShownVenue is Json {
  contract_id: Int,
  ordinary_left: Int,
  concert_left: Int,
  covers_all: Bool,
  pianos: List<ShownPiano>,
}

fn shown_visit(world: World, visit: Visit) -> ShownVisit {
  ShownVisit {
    id: visit.id,
    contract_id: world.contracts[Int(visit.contract() else panic("it was booked under one"))],
    day: if visit.hour < 24 { "2027-03-02" } else { "2027-03-03" },
    starts_at: moment_at(visit.hour),
    ends_at: moment_at(visit.hour) + 1m * visit.piano.minutes,
    status: visit.stage.name,
    tuner_id: visit.tuner.map(tuner => world.people[Int(tuner)].id),
    pitch_before: visit.pitch.map(pitch => F64(pitch)),
    pitch_after: visit.pitch.map(pitch => F64(pitch + 5)),
  }
}

fn compare(world: World) {
  expect listed<ShownContract>(dispatcher(), "/contracts")
    == Contract.all.map(year => ShownContract {
      ordinary_tunings: world.rota.allowed(year, false),
      ordinary_used: world.rota.used(year, false),
      concert_tunings: world.rota.allowed(year, true),
      concert_used: world.rota.used(year, true),
    })

  expect listed<ShownVenue>(dispatcher(), "/reports/untuned")
    == world.rota.reported().map(year => ShownVenue {
      contract_id: world.contracts[Int(year)],
      ordinary_left: world.rota.left(year, false),
      concert_left: world.rota.left(year, true),
      covers_all: world.rota.covers_all(year),
      pianos: world.rota.untuned(year).map(piano => ShownPiano {
        name: piano.name,
        is_booked: world.rota.is_booked(year, piano),
        is_overdue: world.rota.is_overdue(year, piano),
      }),
    })

  expect listed<ShownRetirement>(dispatcher(), "/pianos")
    == Piano.all.map(piano => ShownRetirement { is_retired: world.rota.retired.has(piano) })

  expect listed<ShownWindow>(dispatcher(), "/quiet-windows")
    == world.rota.windows
      .sorted_by(window => (window.from, window.id))
      .map(window => ShownWindow { id: window.id })

  for person in Person.all {
    seen = world.rota.visits
      .filter(visit => person.sees(visit))
      .sorted_by(visit => (visit.hour, visit.id))
    expect listed<ShownVisit>(world.client(person), "/visits")
      == seen.map(visit => shown_visit(world, visit))
  }
}

pub fn play(steps: [Step]) -> World {
  var world = set_up()
  for step in steps {
    world.take_step(step)
    compare(world)
  }

  world
}
