// Each of these sends a move and another request at once, at each offset from one another.
import keys
import server/scenarios { Reply }
import ./helpers {
  add_contract, add_entry, add_tuner_working, assign, book, cancel, check_in, dispatcher, march,
  move, open_hall, promise, race, refusal, released, set_clock, weekdays_without_lunch,
  with_london_server,
}

with scenarios
with Keys, keys.KeyChecks = helpers.fake_keys()

fn shown(visit: Int) -> Reply { dispatcher().get("/visits/{visit}") }

test "of two visits that move to one time, one is refused and keeps its time and its tuner" {
  delay = each(0..=12)
  with_london_server(() => {
    (oak, tom) = (open_hall(), add_tuner_working("tom", weekdays_without_lunch).id)
    ids = ["09:00", "11:00"].map(clock => oak.booked(oak.upright, march(1, clock)))
    before = ids.map(id => assign(id, tom).body)
    (first, second) = race(
      delay,
      () => move(oak.manager, ids[0], march(1, "15:00")),
      () => move(oak.manager, ids[1], march(1, "15:00")),
    )

    (won, lost, loser) = if first.status() == 200 { (first, second, 1) } else { (second, first, 0) }
    expect won.status() == 200 and refusal(lost) == "room_taken"
    expect shown(ids[loser]).body == before[loser]
  })
}

test "of a move and a booking for one room, or for next year's last tuning, one is refused" {
  (starts_at, code) =
    each((march(2, "09:00"), "room_taken"), ("2028-03-02T09:00:00Z", "allowance_spent"))
  delay = each(-12..=12)
  with_london_server(() => {
    oak = open_hall()
    _ = add_contract(oak.venue, "2028-01-01", 1, 0)
    waiting = book(oak.manager, oak.upright, march(1, "09:00"))
    id = waiting.int_at("id")
    wanted = if code == "room_taken" { starts_at } else { "2028-06-01T09:00:00Z" }
    (moved, booked) = race(
      delay,
      () => move(dispatcher(), id, starts_at),
      () => book(oak.manager, oak.upright, wanted),
    )

    if moved.status() == 200 {
      expect refusal(booked) == code
    } else {
      expect refusal(moved) == code and booked.status() == 201 and shown(id).body == waiting.body
    }
  })
}

test "of a move and the withdrawal of the window that it needs, one is refused" {
  delay = each(-12..=12)
  with_london_server(() => {
    oak = open_hall()
    id = oak.booked(oak.grand, march(2, "09:00"))
    window = promise(oak.manager, oak.stage, march(1, "14:00"), march(1, "16:00")).int_at("id")
    (moved, withdrawn) = race(
      delay,
      () => move(dispatcher(), id, march(1, "14:00")),
      () => oak.manager.delete("/quiet-windows/{window}"),
    )

    if moved.status() == 200 {
      expect refusal(withdrawn) == "window_needed"
    } else {
      expect refusal(moved) == "not_quiet" and withdrawn.status() == 204
    }
  })
}

test "a visit is moved or checked in to, but not both" {
  delay = each(-14..=8)
  with_london_server(() => {
    (oak, tom) = (open_hall(), add_tuner_working("tom", weekdays_without_lunch))
    id = oak.visit_at("09:00")
    _ = assign(id, tom.id)
    set_clock(march(1, "09:10"))
    (moved, attended) =
      race(delay, () => move(dispatcher(), id, march(1, "15:00")), () => check_in(tom.client, id))
    if moved.status() == 200 {
      expect refusal(attended) == "not_started" and shown(id).body == moved.body
    } else {
      expect refusal(moved) == "already_attended" and shown(id).body == attended.body
      expect attended.text_at("starts_at") == "2027-03-01T09:00:00.000Z"
    }
  })
}

test "a visit stays at the time at which it was canceled" {
  delay = each(-12..=8)
  with_london_server(() => {
    oak = open_hall()
    id = oak.visit_at("09:00")
    (moved, canceled) =
      race(delay, () => move(dispatcher(), id, march(2, "09:00")), () => cancel(oak.manager, id))
    expect shown(id).body == canceled.body and oak.used() == (0, 0)
    if moved.status() == 200 {
      expect canceled.text_at("day") == "2027-03-02"
    } else {
      expect refusal(moved) == "already_canceled" and canceled.text_at("day") == "2027-03-01"
    }
  })
}

test "a visit that moves into new leave loses its tuner, whichever comes first" {
  delay = each(-14..=8)
  with_london_server(() => {
    (oak, tom) = (open_hall(), add_tuner_working("tom", weekdays_without_lunch).id)
    id = oak.visit_at("09:00")
    _ = assign(id, tom)
    (moved, leave) = race(
      delay,
      () => move(dispatcher(), id, march(2, "09:00")),
      () => add_entry(tom, "leave", march(2, "00:00"), march(3, "00:00")),
    )

    expect released(leave) == if moved.text_at("status") == "assigned" { [id] } else { [] }
    expect shown(id).text_at("status") == "requested" and shown(id).text_at("day") == "2027-03-02"
  })
}

test "a move and an assignment don't both take a tuner's time, or their time to travel" {
  (clock, code) = each(("14:00", "tuner_busy"), ("12:30", "no_travel_time"))
  delay = each(-14..=12)
  with_london_server(() => {
    (oak, elm, tom) =
      (open_hall(), open_hall("Elm"), add_tuner_working("tom", weekdays_without_lunch).id)
    (id, other) = (oak.visit_at("09:00"), elm.visit_at("14:00"))
    _ = assign(id, tom)
    (moved, assigned) =
      race(delay, () => move(dispatcher(), id, march(1, clock)), () => assign(other, tom))
    if assigned.status() == 200 {
      expect moved.text_at("status") == "requested"
    } else {
      expect refusal(assigned) == code and moved.int_at("tuner_id") == tom
    }
  })
}

test "a visit that moves out of hours isn't left with a tuner who was assigned it meanwhile" {
  delay = each(-12..=12)
  with_london_server(() => {
    (oak, tom) = (open_hall(), add_tuner_working("tom", weekdays_without_lunch).id)
    id = oak.visit_at("09:00")
    (moved, assigned) =
      race(delay, () => move(dispatcher(), id, march(1, "18:00")), () => assign(id, tom))
    expect assigned.status() == 200 or refusal(assigned) == "off_duty"
    expect moved.text_at("status") == "requested" and shown(id).body == moved.body
  })
}

test "whatever fails, a move to next year is made whole or not at all" {
  set_time_limit(5m)
  with_london_server(() => {
    (oak, tom) = (open_hall(), add_tuner_working("tom", weekdays_without_lunch).id)
    renewal = add_contract(oak.venue, "2028-01-01", 1, 0).int_at("id")
    id = oak.visit_at("09:00")
    as_assigned = assign(id, tom).body
    reply = simulate(only: [:lost_request, :lost_reply, :crash], () => {
      move(oak.manager, id, "2028-03-01T09:00:00Z")
    })

    now = shown(id)
    if now.body == as_assigned {
      expect reply.end is not :status(200) and oak.used() == (1, 0)
    } else {
      expect now.text_at("day") == "2028-03-01" and now.int_at("contract_id") == renewal
      expect now.text_at("status") == "requested" and oak.used() == (0, 0)
    }
  })
}
