import keys
import server/scenarios { TestClient, kill, start }
import server/test_db
import ./helpers {
  add_contract, add_entry, add_tuner_working, assign, book, cancel, check_in, dispatcher, march,
  move, open_hall, promise, record, refusal, set_clock, set_hours, stored, weekdays_without_lunch,
  with_london_server,
}

with scenarios
with Keys, keys.KeyChecks = helpers.fake_keys()

// The code of a move that's refused, which mustn't change any row.
fn refused_move(client: TestClient, visit: Int, starts_at: Str) -> Text {
  before = stored()
  code = refusal(move(client, visit, starts_at))
  expect stored() == before
  code
}

test "a venue that has booked its last tuning can move it, and it stays the same visit" {
  with_london_server(() => {
    oak = open_hall(ordinary: 1)
    id = oak.booked(oak.upright, march(1, "10:00"))
    moved = move(oak.manager, id, march(2, "14:00"))
    expect moved.status() == 200 and moved.int_at("id") == id
    expect moved.int_at("piano_id") == oak.upright and moved.text_at("day") == "2027-03-02"
    expect moved.text_at("ends_at") == "2027-03-02T15:30:00.000Z"
    expect oak.manager.get("/visits/{id}").body == moved.body and not moved.contains("utc_offset")
    expect oak.manager.get("/visits").int_at("items.size") == 1 and oak.used() == (1, 0)
  })
}

test "another visit in the room stops a move, but its own old time doesn't, and is then free" {
  with_london_server(() => {
    oak = open_hall()
    id = oak.booked(oak.upright, march(1, "09:00"))
    _ = book(oak.manager, oak.upright, march(1, "13:00"))
    expect move(oak.manager, id, march(1, "09:30")).status() == 200
    expect refused_move(oak.manager, id, march(1, "11:31")) == "room_taken"
    for past in ["2027-01-31T09:00:00Z", "0001-01-01T00:00:00Z"] {
      expect refused_move(oak.manager, id, past) == "in_the_past"
    }

    expect oak.manager.get("/visits/{id}").text_at("starts_at") == "2027-03-01T09:30:00.000Z"
    expect move(oak.manager, id, march(1, "11:30")).status() == 200
    expect book(oak.manager, oak.upright, march(1, "09:30")).status() == 201
  })
}

test "a concert visit moves only into a quiet window, and then needs that one" {
  with_london_server(() => {
    (oak, tom) = (open_hall(), add_tuner_working("tom", weekdays_without_lunch))
    morning = promise(oak.manager, oak.stage, march(1, "09:00"), march(1, "12:00")).int_at("id")
    afternoon = promise(oak.manager, oak.stage, march(1, "14:00"), march(1, "16:00")).int_at("id")
    id = oak.booked(oak.grand, march(1, "09:00"))
    as_assigned = assign(id, tom.id).body
    for client in [oak.manager, dispatcher()] {
      expect refused_move(client, id, march(1, "10:01")) == "not_quiet"
    }

    expect tom.client.get("/visits/{id}").body == as_assigned
    expect move(oak.manager, id, march(1, "14:00")).text_at("ends_at") == "2027-03-01T16:00:00.000Z"
    expect oak.manager.delete("/quiet-windows/{morning}").status() == 204
    expect refusal(oak.manager.delete("/quiet-windows/{afternoon}")) == "window_needed"
  })
}

test "a manager's move takes the tuner away, unless it names the time that the visit has" {
  // It's still ahead, under way or over.
  (now, new_day) = each(("2027-02-01T09:01:00Z", 1), (march(1, "09:00"), 1), (march(2, "09:00"), 2))
  with_london_server(() => {
    (oak, tom) = (open_hall(), add_tuner_working("tom", weekdays_without_lunch))
    id = oak.visit_at("09:00")
    as_assigned = assign(id, tom.id).body
    set_clock(now)
    before = stored()
    for same in [march(1, "09:00"), "2027-03-01T10:00:00+01:00"] {
      expect move(oak.manager, id, same).body == as_assigned and stored() == before
    }

    moved = move(oak.manager, id, march(new_day, "10:00"))
    expect moved.text_at("status") == "requested" and not moved.contains("tuner_id")
    expect tom.client.get("/visits/{id}").status() == 404
  })
}

test "the dispatcher's move keeps the tuner just if they could be assigned the new time" {
  (clock, is_kept) =
    each(("09:30", true), ("12:00", true), ("08:00", false), ("12:01", false), ("14:00", false))
  with_london_server(() => {
    (oak, elm, tom) =
      (open_hall(), open_hall("Elm"), add_tuner_working("tom", weekdays_without_lunch))
    _ = add_tuner_working("una", weekdays_without_lunch)
    (id, other) = (oak.visit_at("09:00"), elm.visit_at("14:00"))
    _ = assign(id, tom.id)
    elms = assign(other, tom.id).body

    moved = move(dispatcher(), id, march(1, clock))
    expect moved.status() == 200 and moved.text_at("starts_at") == "2027-03-01T{clock}:00.000Z"
    if is_kept {
      expect moved.text_at("status") == "assigned" and moved.int_at("tuner_id") == tom.id
      expect tom.client.get("/visits/{id}").body == moved.body
    } else {
      expect moved.text_at("status") == "requested" and not moved.contains("tuner_id")
      expect tom.client.get("/visits/{id}").status() == 404
    }

    expect elm.manager.get("/visits/{other}").body == elms
  })
}

test "leave and overtime count at the new time, and a revoked token doesn't" {
  with_london_server(() => {
    (oak, tom) = (open_hall(), add_tuner_working("tom", weekdays_without_lunch).id)
    id = oak.visit_at("09:00")
    expect move(dispatcher(), id, march(1, "10:00")).text_at("status") == "requested"
    _ = assign(id, tom)
    _ = add_entry(tom, "overtime", march(6, "09:00"), march(6, "12:00"))
    _ = add_entry(tom, "leave", march(2, "10:29"), march(2, "12:00"))
    _ = dispatcher().delete("/accounts/{tom}/token")
    expect move(dispatcher(), id, march(6, "09:00")).int_at("tuner_id") == tom
    expect move(dispatcher(), id, march(2, "09:00")).text_at("status") == "requested"
  })
}

test "naming a visit's time keeps even a tuner who could no longer be assigned it" {
  with_london_server(() => {
    (oak, tom) = (open_hall(), add_tuner_working("tom", weekdays_without_lunch).id)
    id = oak.visit_at("09:00")
    as_assigned = assign(id, tom).body
    set_clock(march(1, "09:10"))
    _ = set_hours(tom, [])
    expect move(dispatcher(), id, march(1, "09:00")).body == as_assigned
  })
}

test "a visit that its tuner is late for can be put off, and is then worked at its new time" {
  with_london_server(() => {
    (oak, tom) = (open_hall(), add_tuner_working("tom", weekdays_without_lunch))
    _ = add_tuner_working("una", weekdays_without_lunch)
    id = oak.assigned(oak.upright, march(1, "09:00"), tom.id)
    set_clock(march(1, "09:10"))
    free_times = "/pianos/{oak.upright}/free-times?from=2027-03-01&to=2027-03-01"
    expect oak.manager.get(free_times).text_at("items.0.starts_at") == "2027-03-01T10:30:00.000Z"

    expect move(dispatcher(), id, march(1, "15:00")).int_at("tuner_id") == tom.id
    expect oak.manager.get(free_times).text_at("items.0.starts_at") == "2027-03-01T09:30:00.000Z"
    expect refusal(check_in(tom.client, id)) == "not_started"
    set_clock(march(1, "14:59"))
    expect refusal(check_in(tom.client, id)) == "not_started"
    set_clock(march(1, "15:00"))
    expect check_in(tom.client, id).status() == 200
    expect refused_move(dispatcher(), id, march(2, "09:00")) == "already_attended"
    _ = record(tom.client, id)
    expect refused_move(dispatcher(), id, march(2, "09:00")) == "already_completed"
  })
}

test "a visit that was attended or canceled says so first, even of the time that it has" {
  with_london_server(() => {
    (oak, tom) = (open_hall(), add_tuner_working("tom", weekdays_without_lunch))
    attended = oak.attended(oak.upright, march(1, "09:00"), tom)
    completed = oak.completed(oak.upright, march(1, "11:00"), tom)
    canceled = oak.booked(oak.upright, march(1, "13:00"))
    _ = cancel(oak.manager, canceled)
    set_clock(march(2, "09:00"))
    for (id, clock, code) in [
      (attended, "09:00", "already_attended"),
      (completed, "11:00", "already_completed"),
      (canceled, "13:00", "already_canceled"),
    ] {
      for starts_at in [march(1, clock), march(1, "08:00"), march(3, "09:00")] {
        for client in [oak.manager, dispatcher()] {
          expect refused_move(client, id, starts_at) == code
        }
      }
    }
  })
}

test "only its venue's manager or the dispatcher moves a visit, and to a real time" {
  with_london_server(() => {
    (oak, elm) = (open_hall(), open_hall("Elm"))
    (tom, una) = (
      add_tuner_working("tom", weekdays_without_lunch),
      add_tuner_working("una", weekdays_without_lunch),
    )
    id = oak.visit_at("09:00")
    _ = assign(id, tom.id)
    before = stored()
    for starts_at in [march(1, "09:00"), march(1, "10:00"), "2027-01-31T09:00:00Z"] {
      for (client, status) in [(elm.manager, 404), (una.client, 404), (tom.client, 403)] {
        expect move(client, id, starts_at).status() == status
      }
    }

    expect move(dispatcher(), id + 1, march(1, "10:00")).status() == 404
    expect move(oak.manager, id, "tomorrow").status() == 400
    expect oak.manager.put("/visits/{id}/time", `{}`).status() == 400
    expect stored() == before
  })
}

test "a move to another contract's year takes its tuning from that one, if it has one to spare" {
  with_london_server(() => {
    oak = open_hall(ordinary: 1)
    (id, next_year) = (oak.visit_at("09:00"), "2028-01-01T00:00:00Z")
    for client in [oak.manager, dispatcher()] {
      expect refused_move(client, id, next_year) == "no_contract"
    }

    renewal = add_contract(oak.venue, "2028-01-01", 1, 9).int_at("id")
    rival = oak.booked(oak.upright, "2028-06-01T09:00:00Z")
    for client in [oak.manager, dispatcher()] {
      expect refused_move(client, id, next_year) == "allowance_spent"
    }

    expect move(oak.manager, id, "2027-12-31T23:59:00Z").int_at("contract_id") == oak.contract
    _ = cancel(oak.manager, rival)
    expect move(oak.manager, id, next_year).int_at("contract_id") == renewal
    expect oak.used() == (0, 0)
    expect oak.manager.get("/contracts").int_at("items.1.ordinary_used") == 1
    expect dispatcher().get("/reports/untuned").json_at("items.0.pianos.2.is_booked") == "false"

    expect dispatcher().delete("/contracts/{oak.contract}").status() == 204
    _ = cancel(oak.manager, id)
    expect oak.manager.get("/contracts").int_at("items.0.ordinary_used") == 0
  })
}

test "a moved visit's day is that of its new start, by the clocks and the zone as they then are" {
  with_london_server(() => {
    oak = open_hall()
    id = oak.visit_at("09:00")

    // The clocks go forward on March 28.
    expect move(oak.manager, id, march(29, "23:30")).text_at("day") == "2027-03-30"
    expect test_db.rows("select utc_offset::text from visit") == [[some("01:00:00")]]

    kill()
    start(["TIME_ZONE=America/New_York"])
    expect move(oak.manager, id, march(29, "23:30")).text_at("day") == "2027-03-30"
    expect move(oak.manager, id, march(29, "23:31")).text_at("day") == "2027-03-29"
    expect move(oak.manager, id, march(2, "04:30")).text_at("day") == "2027-03-01"
  })
}

test "a visit's start as it's shown names the time that it has, however exactly it was booked" {
  fraction = each("5", "123", "123456", "123456789")
  with_london_server(() => {
    (oak, tom) = (open_hall(), add_tuner_working("tom", weekdays_without_lunch))
    sent = "2027-03-01T09:00:00.{fraction}Z"
    assigned = assign(oak.booked(oak.upright, sent), tom.id)
    for same in [sent, assigned.text_at("starts_at")] {
      expect move(oak.manager, assigned.int_at("id"), same).body == assigned.body
    }
  })
}

test "a move that's sent again under its key isn't made twice" {
  with_london_server(() => {
    oak = open_hall()
    (id, ann) = (oak.visit_at("09:00"), oak.manager.with_header("idempotency-key", "k"))
    first = move(ann, id, march(1, "10:00"))
    _ = move(oak.manager, id, march(1, "11:00"))
    before = stored()
    expect move(ann, id, march(1, "10:00")).body == first.body and stored() == before
  })
}
