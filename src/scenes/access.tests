// Who may reach what. The first two tests find each route by themselves, including any that's added
// later.
import keys
import sql
import time
import server/access_test { Customer }
import server/request_search
import server/scenarios { Reply, TestClient, anonymous, move_clock }
import server/test_db
import /src/hours { Weekday }
import ./helpers {
  add_entry, add_manager, add_piano, add_tuner, assign, cancel, check_in, dispatcher, march, move,
  open_hall, promise, record, set_clock, set_hours, set_retired, set_tunings, stored, void,
  weekdays_with_lunch, with_server,
}

with scenarios
with Keys, keys.KeyChecks = helpers.fake_keys()

// A venue with visits at every stage, and two tuners who work only there.
fn set_up_venue(name: Str) -> Customer {
  (hall, tuner) = (open_hall(name, ordinary: 6), add_tuner("{name} tuner"))
  (colleague, leaver) = (add_tuner("{name} colleague"), add_manager("{name} leaver", hall.venue))
  _ = add_piano(hall.foyer, "{name} spare", :ordinary)
  _ = dispatcher().delete("/pianos/{add_piano(hall.foyer, "{name} mistake", :concert)}")
  _ = set_retired(add_piano(hall.foyer, "{name} sold", :ordinary), true)
  _ = dispatcher().post("/accounts", `{"name":"Deputy","role":"dispatcher"}`)
  var visits = List<Int>()
  for _ in 0..4 {
    id = hall.assigned(hall.upright, time.format(Clock.now() + 1m), tuner.id)
    move_clock(2h)
    visits.push(id)
  }

  for id in visits[..3] { _ = check_in(tuner.client, id) }
  for id in visits[..2] { _ = record(tuner.client, id) }
  _ = void(dispatcher(), visits[0])
  _ = cancel(hall.manager, hall.booked(hall.grand, march(3, "09:00")))
  _ = hall.assigned(hall.grand, march(4, "09:00"), colleague.id)
  waiting = hall.booked(hall.grand, march(5, "13:00"))
  _ = move(hall.manager, waiting, march(5, "09:00"))
  _ = promise(hall.manager, hall.foyer, march(5, "09:00"), march(5, "12:00"))
  _ = set_hours(tuner.id, Weekday.all.map(day => "{day} 00:00 24:00"))
  for kind in ["leave", "overtime"] {
    _ = add_entry(tuner.id, kind, march(6, "09:00"), march(7, "09:00"))
  }

  _ = set_tunings(hall.contract, 7, 3)
  _ = set_hours(colleague.id, weekdays_with_lunch)
  _ = hall.manager.get("/pianos/{hall.upright}/free-times?from=2027-03-08&to=2027-03-08")

  readings: Sql = "select id, pitch_before, pitch_after from visit where pitch_before is not null"
  Customer {
    people: [hall.manager, tuner.client, colleague.client],
    staff: [dispatcher()],
    staff_only: [
      "/accounts/*",
      "/reports/*",
      "/visits/:id/tuner",
      "/visits/:id/void",
      "/visits/:id/free-tuners",
      "PUT /tuners/*",
      "POST DELETE /rota-entries/*",
      "POST /venues",
      "POST /rooms",
      "POST PUT DELETE /pianos/*",
      "POST PUT DELETE /contracts/*",
    ],
    never_changes: [([hall.manager, dispatcher(), colleague.client], readings)],
    leavers: [
      (leaver.client, dispatcher().new_request("DELETE", "/accounts/{leaver.id}/token", "")),
    ],
    refused: [
      (tuner.client, "/contracts/*"),
      (tuner.client, "/quiet-windows/*"),
      (tuner.client, "/pianos/:id/free-times"),
      (hall.manager, "/tuners/*"),
      (hall.manager, "/rota-entries/*"),
    ],
  }
}

test "each route keeps venues apart" {
  set_time_limit(5m)
  access_test.run(with_server, set_up_venue, read_rows: test_db.rows)
}

// Each search takes several seconds.
type Seed = request_search.Seed where it < 24

test "no request breaks a rule or gets a 500" (seed: Seed) {
  set_time_limit(5m)
  request_search.run(with_server, seed, set_up_venue, requests: 150)
}

// ## Writes that the access test may not be able to repeat

// Each of them is refused with their status, and nothing is changed.
fn expect_refused(callers: [(TestClient, Int)], send: fn(TestClient) -> Reply) {
  before = stored()
  for (client, status) in callers { expect send(client).status() == status }
  expect stored() == before
}

test "only the dispatcher assigns a tuner or deletes a piano, and nothing else changes" {
  with_server(() => {
    (oak, elm, tom, una) = (open_hall(), open_hall("Elm"), add_tuner("tom"), add_tuner("una"))
    id = oak.assigned(oak.upright, march(2, "09:00"), tom.id)
    _ = elm.assigned(elm.upright, march(3, "09:00"), una.id)
    others = [
      (oak.manager, 403),
      (elm.manager, 403),
      (tom.client, 403),
      (una.client, 403),
      (anonymous(), 401),
    ]
    before = stored()

    expect_refused(others, client => client.put("/visits/{id}/tuner", "\{\"tuner_id\":{una.id}}"))
    expect assign(id, una.id).int_at("tuner_id") == una.id
    expect assign(id, tom.id).status() == 200 and stored() == before

    spare = add_piano(oak.foyer, "Spare", :ordinary)
    expect_refused(others, client => client.delete("/pianos/{spare}"))
    expect_refused([(dispatcher(), 409)], client => client.delete("/pianos/{oak.upright}"))
    expect dispatcher().delete("/pianos/{spare}").status() == 204 and stored() == before
  })
}

test "nobody else records or corrects a tuner's readings, and they touch no other visit" {
  with_server(() => {
    (oak, elm, tom, una) = (open_hall(), open_hall("Elm"), add_tuner("tom"), add_tuner("una"))
    id = oak.assigned(oak.upright, march(2, "09:00"), tom.id)
    _ = oak.attended(oak.grand, march(2, "09:00"), una)
    _ = check_in(tom.client, id)

    others = [
      (oak.manager, 403),
      (dispatcher(), 403),
      (elm.manager, 404),
      (una.client, 404),
      (anonymous(), 401),
    ]
    for pitch in ["430", "435"] {
      expect_refused(others, client => record(client, id, pitch))
      before = stored()
      expect record(tom.client, id, pitch).status() == 200
      expect stored().count(row => not before.has(row)) == 1
    }
  })
}
