import keys
import server/scenarios
import ./helpers {
  add_manager, add_room, add_tuner, add_venue, book, cancel, dispatcher, march, open_hall, promise,
  race, record, refusal, with_server,
}

with scenarios
with Keys, keys.KeyChecks = helpers.fake_keys()

test "only a room's own manager promises or withdraws a quiet window" {
  with_server(() => {
    hall = add_venue("Oak Hall")
    (stage, foyer) = (add_room(hall, "Stage"), add_room(hall, "Foyer"))
    (ann, bo) = (add_manager("ann", hall).client, add_manager("bo", add_venue("Elm")).client)
    tom = add_tuner("tom").client
    (from, until) = (march(2, "08:00"), march(2, "12:00"))
    expect promise(bo, stage, from, until).status() == 404
    expect promise(tom, stage, from, until).status() == 403
    expect promise(dispatcher(), stage, from, until).status() == 403

    id = promise(ann, stage, from, until).int_at("id")
    expect dispatcher().get("/quiet-windows?room_id={stage}").int_at("items.0.id") == id
    expect ann.get("/quiet-windows?room_id={foyer}").int_at("items.size") == 0
    expect bo.get("/quiet-windows").int_at("items.size") == 0
    expect tom.get("/quiet-windows").status() == 403

    expect bo.delete("/quiet-windows/{id}").status() == 404
    expect ann.delete("/quiet-windows/{id}").status() == 204
    expect ann.get("/quiet-windows").int_at("items.size") == 0
  })
}

test "a window's times are checked, and may have any offset" {
  with_server(() => {
    hall = add_venue("Oak Hall")
    (ann, stage, noon) =
      (add_manager("ann", hall).client, add_room(hall, "Stage"), march(2, "12:00"))
    for (from, until) in [
      (noon, noon),
      (noon, march(2, "11:00")),
      ("2027-03-02T08:00:00", noon),
      ("0000-01-01T00:00:00+01:00", noon),
      (noon, "9999-12-31T23:59:59-01:00"),
    ] {
      expect promise(ann, stage, from, until).status() == 400
    }

    window = promise(ann, stage, "2027-03-02T12:30:00+01:00", noon)
    expect window.text_at("starts_at") == "2027-03-02T11:30:00.000Z"
  })
}

test "a window can't be withdrawn while a concert tuning needs it" {
  with_server(() => {
    hall = open_hall()
    visit = hall.booked(hall.grand, march(2, "09:00"))
    refused = hall.manager.delete("/quiet-windows/{hall.window}")
    expect refusal(refused) == "window_needed" and refused.contains("A concert tuning is booked")

    shorter = promise(hall.manager, hall.stage, march(2, "09:00"), march(2, "11:00")).int_at("id")
    expect hall.manager.delete("/quiet-windows/{hall.window}").status() == 204
    expect refusal(hall.manager.delete("/quiet-windows/{shorter}")) == "window_needed"
    _ = cancel(hall.manager, visit)
    expect hall.manager.delete("/quiet-windows/{shorter}").status() == 204
  })
}

test "a window is kept while the tuner is at work, and not once they've finished" {
  with_server(() => {
    (hall, tom) = (open_hall(), add_tuner("tom"))
    visit = hall.attended(hall.grand, march(2, "09:00"), tom)
    expect refusal(hall.manager.delete("/quiet-windows/{hall.window}")) == "window_needed"

    _ = record(tom.client, visit)
    expect hall.manager.delete("/quiet-windows/{hall.window}").status() == 204
  })
}

test "when a booking races its window's withdrawal, just one succeeds" {
  delay = each(-8..=8)
  with_server(() => {
    hall = open_hall()
    (booked, withdrawn) = race(
      delay,
      () => book(hall.manager, hall.grand, march(2, "09:00")),
      () => hall.manager.delete("/quiet-windows/{hall.window}"),
    )

    if booked.status() == 201 {
      expect refusal(withdrawn) == "window_needed"
    } else {
      expect refusal(booked) == "not_quiet" and withdrawn.status() == 204
    }
  })
}
