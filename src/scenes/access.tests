// These tests find each route by themselves, including any that's added later.
import keys
import sql
import time
import server/access_test { Customer }
import server/request_search
import server/scenarios { move_clock }
import server/test_db
import ./helpers {
  add_piano, add_tuner, assign, book, cancel, check_in, dispatcher, march, open_hall, record,
  with_server,
}

with scenarios
with Keys, keys.KeyChecks = helpers.fake_keys()

// A venue with visits at every stage, and a tuner who works only there.
fn set_up_venue(name: Str) -> Customer {
  (hall, tuner) = (open_hall(name, ordinary: 6), add_tuner("{name} tuner"))
  _ = add_piano(hall.foyer, "{name} spare", :ordinary)
  _ = dispatcher().delete("/pianos/{add_piano(hall.foyer, "{name} mistake", :concert)}")
  _ = dispatcher().post("/accounts", `{"name":"Deputy","role":"dispatcher"}`)
  var visits = List<Int>()
  for _ in 0..3 {
    id = book(hall.manager, hall.upright, time.format(Clock.now() + 1m)).int_at("id")
    _ = assign(id, tuner.id)
    move_clock(2h)
    visits.push(id)
  }

  for id in visits[..2] { _ = check_in(tuner.client, id) }
  _ = record(tuner.client, visits[0])
  _ = cancel(hall.manager, book(hall.manager, hall.grand, march(3, "09:00")).int_at("id"))
  _ = book(hall.manager, hall.grand, march(4, "09:00"))
  _ = helpers.promise(hall.manager, hall.foyer, march(5, "09:00"), march(5, "12:00"))

  readings: Sql = "select id, pitch_before, pitch_after from visit where status = 'completed'"
  Customer {
    people: [hall.manager, tuner.client],
    staff: [dispatcher()],
    staff_only: [
      "/accounts/*",
      "/reports/*",
      "/visits/:id/tuner",
      "POST /venues",
      "POST /rooms",
      "POST DELETE /pianos/*",
      "POST DELETE /contracts/*",
    ],
    never_changes: [([hall.manager, dispatcher()], readings)],
    refused: [(tuner.client, "/contracts/*"), (tuner.client, "/quiet-windows/*")],
  }
}

test "each route keeps venues apart" {
  set_time_limit(5m)
  access_test.run(with_server, set_up_venue, read_rows: test_db.rows)
}

// Each search takes several seconds.
type Seed = request_search.Seed where it < 24

test "no request breaks a rule or gets a 500" (seed: Seed) {
  set_time_limit(5m)
  request_search.run(with_server, seed, set_up_venue, requests: 150)
}
