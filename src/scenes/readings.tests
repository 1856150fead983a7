import keys
import tasks
import server/scenarios { kill, start }
import ./helpers {
  add_tuner, assign, cancel, check_in, dispatcher, march, open_hall, record, refusal, set_clock,
  with_server,
}

with scenarios
with Keys, keys.KeyChecks = helpers.fake_keys()

test "only the tuner who attended records the readings" {
  with_server(() => {
    (hall, tom, una) = (open_hall(), add_tuner("tom"), add_tuner("una"))
    id = hall.assigned(hall.grand, march(2, "09:00"), tom.id)
    expect refusal(check_in(tom.client, id)) == "not_started"

    set_clock(march(2, "09:00"))
    expect refusal(record(tom.client, id)) == "not_attended"

    // Una stands in for Tom.
    _ = assign(id, una.id)
    others = [(tom.client, 404), (hall.manager, 403), (dispatcher(), 403)]
    for (client, status) in others { expect check_in(client, id).status() == status }
    expect check_in(una.client, id).text_at("status") == "attended"
    expect refusal(assign(id, tom.id)) == "already_attended"
    for (client, status) in others { expect record(client, id).status() == status }
    expect record(una.client, id, "436.25", "440").text_at("status") == "completed"

    kill()
    start([])
    shown = hall.manager.get("/visits/{id}")
    expect shown.json_at("pitch_before") == "436.25" and shown.json_at("pitch_after") == "440.00"
    expect shown.int_at("tuner_id") == una.id and hall.used() == (0, 1)
  })
}

test "readings are checked, and only their tuner can correct them" {
  with_server(() => {
    (hall, tom, una) = (open_hall(), add_tuner("tom"), add_tuner("una"))
    id = hall.attended(hall.upright, march(2, "09:00"), tom)
    for bad in ["-440", "19.99", "20000.01", "440.001", "null"] {
      expect record(tom.client, id, bad, "440").status() == 400
      expect record(tom.client, id, "440", bad).status() == 400
    }

    expect record(tom.client, id, "20", "20000").status() == 200
    expect record(tom.client, id, "415", "442").json_at("pitch_before") == "415.00"
    expect record(una.client, id).status() == 404
    expect refusal(assign(id, una.id)) == "already_completed"
    expect refusal(cancel(hall.manager, id)) == "already_completed"
    expect refusal(cancel(dispatcher(), id)) == "already_completed"
  })
}

test "once the tuner is there, only the dispatcher can cancel" {
  with_server(() => {
    (hall, tom) = (open_hall(), add_tuner("tom"))
    id = hall.attended(hall.upright, march(2, "09:00"), tom)
    expect refusal(cancel(hall.manager, id)) == "already_attended"
    expect cancel(dispatcher(), id).status() == 200 and hall.used() == (0, 0)
    expect refusal(record(tom.client, id)) == "already_canceled"
  })
}

test "when a cancellation races the readings, the tuning is either paid for or not recorded" {
  with_server(() => {
    (hall, tom) = (open_hall(), add_tuner("tom"))
    id = hall.attended(hall.upright, march(2, "09:00"), tom)
    statuses = tasks.map_index(2, i => {
      (if i == 0 { record(tom.client, id) } else { cancel(dispatcher(), id) }).status()
    })

    expect statuses.sorted() == [200, 409]
    expect hall.used() == (if statuses[0] == 200 { 1 } else { 0 }, 0)
  })
}
